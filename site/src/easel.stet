// The state of the drawing sheet, and everything that changes it.
import router
import storage
import extra/undo
import ./collection { Entry }
import ./design { Tint }
import ./draft { Draft, Electrode, SavedDraft }
import ./drawing { Flaw, sheet_size }
import ./drawn { Drawn, Unplayable }
import ./geometry { Direction, Line, Point, line, point }
import ./input { Key }
import ./my_signs
import ./sign
import ./spot { Spot }

// How far an arrow key moves the aim, in centimeters. That's one of the paper's large squares.
pub const stride = 5

// A press that strays this many centimeters is a drag. It's under 1, so that a drag can nudge.
const wobble = 0.8

pub table Tool | label: Str | electrode: Electrode? {
  pen          | "Pen"      | none
  eraser       | "Erase"    | none
  move         | "Move"     | none
  place_a      | "Place A"  | :a
  place_b      | "Place B"  | :b
}

pub data Rejected { attempts: List<Line>, flaw: Flaw }

data Press { at: Spot, is_dragging: Bool = false }

pub live is_open = router.query("sheet") is not none

live kept = storage.slot("draft", SavedDraft {}, on.outside_change: load())

pub var sheet = @kept.value.restore()
pub var history = undo.History<Draft>.new()
pub var tool = Tool.pen
pub var tint = Tint.pink
pub var rejected: Rejected? = none
pub var unplayable: Unplayable? = none

// The corner that Move has picked up. The sheet doesn't change until it's put down.
pub var held: Point? = none

var pressed: Press? = none

pub live next_step = match @tool {
  :pen if @sheet.pen is none => "Click to put the pen down."
  :pen => "Click to draw a stroke from the pen. Lift it to start somewhere else."
  :eraser => "Click a stroke to erase it."
  :move if @held is none => "Click a corner to pick it up, or drag it."
  :move if @pressed?.is_dragging == true => "Let go where the corner should be."
  :move => "Click where the corner should go."
  :place_a => "Click the corner where the tube should start."
  :place_b => "Click the corner where the tube should end."
}

// Where the mouse is, or where the arrow keys have aimed.
pub var pointer: Spot? = none

task start_afresh_on_opening {
  restart on @is_open

  take_tool(:pen)
  lift_pen()
  clear_marks()
  @pointer = none
}

// Takes up another tab's save. If that changed the drawing, Undo would erase its work.
fn load() {
  before = replace(edit @sheet, @kept.value.restore())
  if not @sheet.looks_like(before) { @history.clear() }
  let_go()
  clear_marks()
}

pub fn take_tool(tool: Tool) {
  let_go()
  @tool = tool
  if tool != :pen { lift_pen() }
}

pub fn take_tint(tint: Tint) {
  @tint = tint
  take_tool(:pen)
}

pub fn lift_pen() {
  @sheet.lift_pen()
  @rejected = none
}

// Leaves the corner that's held where it was. A press that's under way does nothing more.
pub fn let_go() {
  if @tool != :move { return }
  @held = none
  @pressed = none
  @rejected = none
}

pub fn press(at: Spot) { @pressed = Press { at } }

// A drag picks up the corner that it began on, unless one is held already.
pub fn slide(to: Spot) {
  start = @pressed?.at else return
  if @tool != :move or @held is not none or start.distance(to) < wobble { return }
  pick_up(start)
  @pressed = @held.map(_ => Press { at: start, is_dragging: true })
}

pub fn release(at: Spot) {
  if @pressed is none { return }
  click(at)
  drop_press()
}

// A drag holds its corner only for as long as it lasts.
pub fn drop_press() {
  if @pressed.take()?.is_dragging == true { @held = none }
}

pub fn aim_at(spot: Spot?) { @pointer = spot }

pub fn obey(key: Key) {
  match key {
    :steer(direction, is_fine) => steer(direction, is_fine)
    :confirm => confirm()
    :escape => lift_pen()
  }
}

// An arrow key moves the aim by a large square, or by one centimeter if `is_fine`.
fn steer(direction: Direction, is_fine: Bool) {
  middle = point(sheet_size / 2, sheet_size / 2)
  from = @pointer.map(it => draft.nearest_point(it)) else @sheet.pen else @held else middle
  step = if is_fine { 1 } else { stride }
  to = Spot { x: F64(from.x + step * direction.dx), y: F64(from.y + step * direction.dy) }
  @pointer = Spot(draft.nearest_point(to))
}

// Enter clicks at the aim. If that picks up a corner, the arrows then count from the corner.
fn confirm() {
  at = @pointer else return
  was_holding = @held is not none
  click(at)
  if not was_holding and @held is some(corner) { @pointer = Spot(corner) }
}

// Uses the tool that's in hand.
pub fn click(at: Spot) {
  if @held is some(corner) { return put_down(corner, draft.nearest_point(at)) }
  if @tool == :move { return pick_up(at) }

  var next = @sheet
  target = next.aim(at)
  if @tool.electrode is some(which) {
    if next.place(which, target) { @tool = :pen }
  } else if @tool == :eraser {
    if next.stroke_near(at) is some(index) { next.erase(index) }
  } else {
    next.draw_to(target, @tint) catch flaw {
      @rejected = Rejected { attempts: [line(next.pen else target, target)], flaw }
      return
    }
  }

  change_to(next)
}

fn pick_up(at: Spot) {
  @held = at.corner_near(@sheet.drawing.strokes)
  clear_marks()
}

fn put_down(corner: Point, target: Point) {
  var next = @sheet
  next.move_corner(corner, target) catch flaw {
    attempts = next.drawing.carried_along(corner, target).map(it => it.line)
    @rejected = Rejected { attempts, flaw }
    return
  }

  change_to(next)
}

// This ends an Edit too, as emptying the sheet always does.
pub fn clear() {
  change_to(Draft(name: @sheet.name))
  @tool = :pen
}

pub fn edit_sign(entry: Entry) {
  var next = entry.sign.to_sheet()
  next.begin_edit(entry.id)
  change_to(next)
  @tool = :pen

  // On a phone, the sign's Edit button is below the sheet.
  if @is_open { Window.scroll_into_view("sheet") } else { router.push("/?sheet") }
}

pub fn rename(name: Str) {
  @sheet.name = name
  after_change()
}

// Opens the drawing as a sign, or else says why it can't be one.
pub fn play() {
  {
    drawn = Drawn.from_sheet(@sheet)
    _ = sign.of_drawn(drawn)
    my_signs.keep(drawn, replacing: @sheet.end_edit())
    after_change()
    router.push(sign.address_of(drawn))
  } catch reason {
    @unplayable = reason
  }
}

pub fn step_back() {
  let_go()
  before = copy @sheet
  if @history.undo(edit @sheet) { after_step(before) }
}

pub fn step_forward() {
  let_go()
  before = copy @sheet
  if @history.redo(edit @sheet) { after_step(before) }
}

// Typing isn't a step, so Undo leaves the name alone, unless it belongs to a sign that was edited.
fn after_step(before: Draft) {
  if @sheet.editing == before.editing { @sheet.name = before.name }
  after_change()
}

// Just moving the pen isn't a step of Undo.
fn change_to(take next: Draft) {
  let_go()
  before = replace(edit @sheet, next)
  if before.saved() != @sheet.saved() { @history.record(before) }
  after_change()
}

fn after_change() {
  if @tool != :pen { lift_pen() }
  clear_marks()
  @kept.set(@sheet.saved())
}

fn clear_marks() {
  @rejected = none
  @unplayable = none
}
