// The player's hand on the board: what it's aiming at, and the press that's under way.
import ./aiming
import ./bench
import ./geometry { Direction, Point }
import ./input { Key }
import ./spot { Spot }

// A press that strays less than this many centimeters is still a click.
const wobble = 1.2

// A fast drag arrives as a few long moves, so each is followed in steps of about this length.
const drag_step = 0.5

// A drag is `aiming` until it changes the tube. Letting go then makes no further move, so a hand
// that has slipped off the line doesn't waste any glass.
type Stage = clicking | aiming | tracing | spent

data Press { pointer: Int, at: Spot, stage: Stage = :clicking }

pub var target: Point? = none
var pressed: Press? = none

// This includes the pointers whose presses have been dropped.
var pointers_down = Set<Int>()

pub fn press(pointer: Int, at: Spot) {
  @pointers_down.add(pointer)

  // Several fingers are more likely a pinch or a palm than a move.
  if @pointers_down.size > 1 { return let_go() }
  @pressed = Press { pointer, at }
  @target = aiming.aim(bench.work, at)
}

pub fn move(pointer: Int, to: Spot) {
  if @pressed is some(pressed) {
    if pressed.pointer != pointer { return }
    if pressed.stage == :clicking and pressed.at.distance(to) < wobble { return }
    stage = if pressed.stage == :clicking { begin_drag(pressed.at) } else { pressed.stage }
    @pressed = Press { pointer, at: to, stage: follow(stage, pressed.at, to) }
  }

  is_aiming = @pressed?.stage is none | some(:aiming)
  @target = if is_aiming { aiming.aim(bench.work, to) } else { none }
}

pub fn release(pointer: Int, is_on_board: Bool) {
  @pointers_down.swap_remove(pointer)
  if @pressed?.pointer != pointer { return }
  if is_on_board and @target is some(target) { bench.go_to(target) }
  let_go()
}

// An interrupted touch ends here too.
pub fn leave(pointer: Int) {
  @pointers_down.swap_remove(pointer)
  @target = none
}

pub fn forget_pointers() {
  @pointers_down.clear()
  let_go()
}

// Drops the press, if there is one, without making its move.
pub fn let_go() {
  @pressed = none
  @target = none
}

// Dragging from another corner is like lifting a pen, so the tube first goes there.
fn begin_drag(origin: Spot) -> Stage {
  corner = origin.corner_near(bench.work.design.strokes) else return :aiming
  if corner == bench.work.tip() { return :aiming }
  bench.go_to(corner)
  if bench.refused is none { :tracing } else { :spent }
}

fn follow(stage: Stage, from: Spot, to: Spot) -> Stage {
  if stage == :spent or bench.stays_behind { return stage }

  var next_stage = stage
  steps = (from.distance(to) / drag_step).to_int_clamped(1, 400)
  for step in 1..=steps {
    corner = aiming.dragged_to(bench.work, from.toward(to, F64(step) / F64(steps))) else continue
    bench.go_to(corner)
    next_stage = :tracing
  }

  next_stage
}

pub fn obey(key: Key) {
  match key {
    :steer(direction, is_fine) => steer(direction, is_fine)
    :confirm => confirm()
    :escape => let_go()
  }
}

// An arrow key moves the aim to the next corner, or by one centimeter if `is_fine`.
fn steer(direction: Direction, is_fine: Bool) {
  design = bench.work.design
  from = @target else bench.work.tip()
  @target = if is_fine {
    design.on_sheet(from.x + direction.dx, from.y + direction.dy)
  } else {
    aiming.corner_toward(design, from, direction) else from
  }
}

fn confirm() {
  if @target is some(target) { bench.go_to(target) }
  let_go()
}
