// The state of the drawing sheet, and everything that changes it.
import router
import storage
import extra/undo
import ./collection { Entry }
import ./design { Tint }
import ./draft { Draft, Electrode, SavedDraft }
import ./drawing { Flaw, sheet_size }
import ./drawn { Drawn, Unplayable }
import ./geometry { Line, line, point }
import ./moves { Direction }
import ./my_signs
import ./sign
import ./spot { Spot }

// How far an arrow key moves the aim, in centimeters. That's one of the paper's large squares.
pub const stride = 5

pub table Tool | label: Str | electrode: Electrode? {
  pen          | "Pen"      | none
  eraser       | "Erase"    | none
  place_a      | "Place A"  | :a
  place_b      | "Place B"  | :b
}

pub data Rejected { attempt: Line, flaw: Flaw }

pub live is_open = router.query("sheet") is not none

live kept = storage.slot("draft", SavedDraft {}, on.outside_change: load())

pub var sheet = @kept.value.restore()
pub var history = undo.History<Draft>.new()
pub var tool = Tool.pen
pub var tint = Tint.pink
pub var rejected: Rejected? = none
pub var unplayable: Unplayable? = none

pub live next_step = match @tool {
  :pen if @sheet.pen is none => "Click to put the pen down."
  :pen => "Click to draw a stroke from the pen. Lift it to start somewhere else."
  :eraser => "Click a stroke to erase it."
  :place_a => "Click the corner where the tube should start."
  :place_b => "Click the corner where the tube should end."
}

// Where the mouse is, or where the arrow keys have aimed.
pub var pointer: Spot? = none

task start_afresh_on_opening {
  restart on @is_open

  take_tool(:pen)
  lift_pen()
  clear_marks()
  @pointer = none
}

fn load() {
  @sheet = @kept.value.restore()
  @history.clear()
  clear_marks()
}

pub fn take_tool(tool: Tool) {
  @tool = tool
  if tool != :pen { lift_pen() }
}

pub fn take_tint(tint: Tint) {
  @tint = tint
  @tool = :pen
}

pub fn lift_pen() {
  @sheet.lift_pen()
  @rejected = none
}

pub fn aim_at(spot: Spot?) { @pointer = spot }

// An arrow key moves the aim by a large square, or by one centimeter if `is_fine`.
pub fn steer(direction: Direction, is_fine: Bool) {
  middle = point(sheet_size / 2, sheet_size / 2)
  from = @pointer.map(it => draft.nearest_point(it)) else @sheet.pen else middle
  step = if is_fine { 1 } else { stride }
  to = Spot { x: F64(from.x + step * direction.dx), y: F64(from.y + step * direction.dy) }
  @pointer = Spot(draft.nearest_point(to))
}

// Uses the tool that's in hand.
pub fn click(at: Spot) {
  var next = @sheet
  target = next.aim(at)
  if @tool.electrode is some(which) {
    if next.place(which, target) { @tool = :pen }
  } else if @tool == :eraser {
    if next.stroke_near(at) is some(index) { next.erase(index) }
  } else {
    next.draw_to(target, @tint) catch flaw {
      @rejected = Rejected { attempt: line(next.pen else target, target), flaw }
      return
    }
  }

  change_to(next)
}

// This ends an Edit too, so that a fresh drawing never replaces a sign.
pub fn clear() {
  change_to(Draft(name: @sheet.name))
  @tool = :pen
}

pub fn edit_sign(entry: Entry) {
  var next = entry.sign.to_sheet()
  next.editing = entry.id
  change_to(next)
  @tool = :pen
  if not @is_open { router.push("/?sheet") }
}

pub fn rename(name: Str) {
  @sheet.name = name
  after_change()
}

// Opens the drawing as a sign, or else says why it can't be one.
pub fn play() {
  {
    drawn = Drawn.from_sheet(@sheet)
    _ = sign.of_drawn(drawn)
    my_signs.keep(drawn, replacing: @sheet.editing.take())
    after_change()
    router.push(sign.address_of(drawn))
  } catch reason {
    @unplayable = reason
  }
}

pub fn step_back() {
  before = copy @sheet
  if @history.undo(edit @sheet) { after_step(before) }
}

pub fn step_forward() {
  before = copy @sheet
  if @history.redo(edit @sheet) { after_step(before) }
}

// Typing isn't a step, so Undo leaves the name alone, unless it belongs to a sign that was edited.
fn after_step(before: Draft) {
  if @sheet.editing == before.editing { @sheet.name = before.name }
  after_change()
}

// Just moving the pen isn't a step of Undo.
fn change_to(take next: Draft) {
  before = replace(edit @sheet, next)
  if before.saved() != @sheet.saved() { @history.record(before) }
  after_change()
}

fn after_change() {
  if @tool != :pen { lift_pen() }
  clear_marks()
  @kept.set(@sheet.saved())
}

fn clear_marks() {
  @rejected = none
  @unplayable = none
}
