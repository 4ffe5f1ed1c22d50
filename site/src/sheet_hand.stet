// The player's hand on the drawing sheet: what it's aiming at, the press that's under way, and the
// corner that Move has picked up. The drawing doesn't change until a gesture ends in a click.
import ./draft
import ./drawing { sheet_size }
import ./easel
import ./geometry { Direction, Point, point }
import ./input { Key, is_inside, on_paper }
import ./spot { Spot }

// How far an arrow key moves the aim, in centimeters. That's one of the paper's large squares.
pub const arrow_step = 5

// A press that strays this many centimeters is a drag. It's under 1, so that a drag can nudge.
const wobble = 0.8

// A corner that's dragged to the sheet's edge may go this many centimeters past it, and still land.
const overshoot = 2.2

data Press { at: Spot, is_dragging: Bool = false }

// Where the mouse is, or where the arrow keys have aimed.
pub var aim: Spot? = none

// The corner that Move has picked up.
pub var held: Point? = none

var pressed: Press? = none
pub live is_dragging = @pressed?.is_dragging == true

// This includes the pointers whose presses have been dropped.
var pointers_down = Set<Int>()

task start_afresh_on_opening {
  restart on easel.is_open

  @pointers_down.clear()
  @aim = none
}

pub fn press(event: PointerEvent) {
  @pointers_down.add(event.id)

  // Several fingers are more likely a pinch or a palm than a click.
  if event.button != 0 or @pointers_down.size > 1 { return drop_press() }
  @pressed = Press { at: on_sheet(event) }
}

pub fn move(event: PointerEvent) {
  if @pointers_down.has(event.id) { slide(on_sheet(event)) }
  @aim = if @held is none or is_in_reach(event) { on_sheet(event) } else { none }
}

pub fn release(event: PointerEvent) {
  if not @pointers_down.swap_remove(event.id) { return }
  if @pressed is not none and is_in_reach(event) { click(on_sheet(event)) }
  drop_press()
}

// An interrupted touch ends here too.
pub fn leave(event: PointerEvent) {
  if @pointers_down.swap_remove(event.id) { drop_press() }
  @aim = none
}

fn on_sheet(event: PointerEvent) -> Spot { on_paper(sheet_size, sheet_size, event) }

// Whether letting go here would count as a click.
fn is_in_reach(event: PointerEvent) -> Bool {
  at = on_sheet(event)
  is_near = [at.x, at.y].all(it => -overshoot <= it <= F64(sheet_size) + overshoot)
  is_inside(event) or (@held is not none and is_near)
}

// A drag picks up the corner that it began on, unless one is held already.
fn slide(to: Spot) {
  start = @pressed?.at else return
  if easel.tool != :move or @held is not none or start.distance(to) < wobble { return }
  pick_up(start)
  @pressed = @held.map(_ => Press { at: start, is_dragging: true })
}

// A drag holds its corner only for as long as it lasts.
fn drop_press() {
  if @pressed.take()?.is_dragging == true { @held = none }
}

// Takes a key that was pressed with the focus on the sheet.
pub fn obey(key: Key) {
  match key {
    :steer(direction, is_fine) => steer(direction, is_fine)
    :confirm => confirm()
    :escape => easel.lift_pen()
  }
}

// Hears every key on the page, including those that `obey` has had. A corner is still held once the
// focus has gone to a button or to Name, so Escape has to let go of it from there too.
pub fn overhear(event: KeyEvent) {
  if event.key == "Escape" { let_go_of_corner() }
}

// An arrow key moves the aim by a large square, or by one centimeter if `is_fine`.
fn steer(direction: Direction, is_fine: Bool) {
  middle = point(sheet_size / 2, sheet_size / 2)
  from = @aim.map(it => draft.nearest_point(it)) else easel.sheet.pen else @held else middle
  step = if is_fine { 1 } else { arrow_step }
  to = Spot { x: F64(from.x + step * direction.dx), y: F64(from.y + step * direction.dy) }
  @aim = Spot(draft.nearest_point(to))
}

// Enter clicks at the aim. If that picks up a corner, the arrows then count from the corner.
fn confirm() {
  at = @aim else return
  was_holding = @held is not none
  click(at)
  if not was_holding and @held is some(corner) { @aim = Spot(corner) }
}

fn click(at: Spot) {
  if @held is some(corner) { return easel.move_corner(corner, draft.nearest_point(at)) }
  if easel.tool == :move { pick_up(at) } else { easel.use_tool(at) }
}

fn pick_up(at: Spot) {
  @held = at.corner_near(easel.sheet.drawing.strokes)
  easel.clear_marks()
}

// Calls off a move: the corner stays where it was, its marks go, and a press that's under way does
// nothing more. The other tools hold nothing, so their presses and marks are left alone.
pub fn let_go_of_corner() {
  if easel.tool != :move { return }
  @held = none
  @pressed = none
  easel.clear_refusal()
}
