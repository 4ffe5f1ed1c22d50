// The drawing on the sheet, with its tools, its Undo and its save. The player's gestures come from
// sheet_hand.stet, which is told to let go of any corner whenever the drawing or the tool changes.
import router
import storage
import extra/undo
import ./advice { RefusedOnSheet }
import ./design { Tint }
import ./draft { Draft, Electrode, SavedDraft }
import ./drawn { Unplayable }
import ./geometry { Point, line }
import ./sheet_hand
import ./spot { Spot }

pub table Tool | label: Str | electrode: Electrode? {
  pen          | "Pen"      | none
  eraser       | "Erase"    | none
  move         | "Move"     | none
  place_a      | "Place A"  | :a
  place_b      | "Place B"  | :b
}

pub live is_open = router.query("sheet") is not none

live kept = storage.slot("draft", SavedDraft {}, on.outside_change: load())

pub var sheet = @kept.value.restore()
pub var history = undo.History<Draft>.new()
pub var tool = Tool.pen
pub var tint = Tint.pink
pub var refused: RefusedOnSheet? = none
pub var unplayable: Unplayable? = none

task start_afresh_on_opening {
  restart on @is_open

  take_tool(:pen)
  lift_pen()
  clear_marks()
}

// Takes up another tab's save. If that changed the drawing, Undo would erase its work.
fn load() {
  before = replace(edit @sheet, @kept.value.restore())
  if not @sheet.looks_like(before) { @history.clear() }
  sheet_hand.let_go_of_corner()
  clear_marks()
}

pub fn take_tool(tool: Tool) {
  sheet_hand.let_go_of_corner()
  @tool = tool
  if tool != :pen { lift_pen() }
}

pub fn take_tint(tint: Tint) {
  @tint = tint
  take_tool(:pen)
}

pub fn lift_pen() {
  @sheet.lift_pen()
  clear_refusal()
}

// Draws, erases or places an electrode. Move takes two clicks, and ends in `move_corner`.
pub fn use_tool(at: Spot) {
  var next = @sheet
  target = next.aim(at)
  if @tool.electrode is some(which) {
    if next.place(which, target) { @tool = :pen }
  } else if @tool == :eraser {
    if next.stroke_near(at) is some(index) { next.erase(index) }
  } else {
    next.draw_to(target, @tint) catch reason {
      @refused = RefusedOnSheet { attempts: [line(next.pen else target, target)], reason }
      return
    }
  }

  change_to(next)
}

pub fn move_corner(corner: Point, target: Point) {
  var next = @sheet
  next.move_corner(corner, target) catch reason {
    attempts = next.drawing.carried_along(corner, target).map(it => it.line)
    @refused = RefusedOnSheet { attempts, reason }
    return
  }

  change_to(next)
}

// Puts another drawing on the sheet, as one step of Undo, and takes up the pen.
pub fn start_from(take next: Draft) {
  change_to(next)
  @tool = :pen
}

// This ends an Edit too, as emptying the sheet always does.
pub fn clear() { start_from(Draft(name: @sheet.name)) }

pub fn end_edit() {
  @sheet.end_edit()
  after_change()
}

pub fn rename(name: Str) {
  @sheet.name = name
  after_change()
}

pub fn step_back() {
  sheet_hand.let_go_of_corner()
  before = copy @sheet
  if @history.undo(edit @sheet) { after_step(before) }
}

pub fn step_forward() {
  sheet_hand.let_go_of_corner()
  before = copy @sheet
  if @history.redo(edit @sheet) { after_step(before) }
}

// Typing isn't a step, so Undo leaves the name alone, unless it belongs to a sign that was edited.
fn after_step(before: Draft) {
  if @sheet.editing == before.editing { @sheet.name = before.name }
  after_change()
}

// Just moving the pen isn't a step of Undo.
fn change_to(take next: Draft) {
  sheet_hand.let_go_of_corner()
  before = replace(edit @sheet, next)
  if before.saved() != @sheet.saved() { @history.record(before) }
  after_change()
}

fn after_change() {
  if @tool != :pen { lift_pen() }
  clear_marks()
  @kept.set(@sheet.saved())
}

pub fn mark_unplayable(reason: Unplayable) { @unplayable = reason }

pub fn clear_refusal() { @refused = none }

pub fn clear_marks() {
  clear_refusal()
  @unplayable = none
}
