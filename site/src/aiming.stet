// Which point a click, a drag or an arrow key on the board is aiming at.
import ./design { Design }
import ./geometry { Direction, Point }
import ./spot { Spot }
import ./tube { Tube }

// How near a stroke the pointer has to be, in centimeters, for a click and for a drag.
const stroke_snap = 0.9
const drag_slack = 2.8

// The point that a click stands for: a corner, an end of an unlit stroke, or else bare paper.
pub fn aim(tube: Tube, pointer: Spot) -> Point {
  design = tube.design
  if pointer.corner_near(design.strokes) is some(corner) { return corner }

  for stroke in design.strokes.map(it => it.line).sorted_by(it => pointer.distance_to_line(it)) {
    if pointer.distance_to_line(stroke) > stroke_snap or tube.is_lit(stroke) { continue }
    ends = [stroke.from, stroke.to].filter(end => end != tube.tip())
    if ends.min_by(end => pointer.distance(Spot(end))) is some(end) { return end }
  }

  pointer.nearest_inside(design.width, design.height)
}

// The corner that a drag has come to, if it has followed an unlit stroke nearly to its end.
pub fn dragged_to(tube: Tube, pointer: Spot) -> Point? {
  stroke = try tube.design.strokes_from(tube.tip()).min_by(it => pointer.distance_to_line(it))
  if tube.is_lit(stroke) or pointer.distance_to_line(stroke) > drag_slack { return none }

  end = Spot(stroke.to)
  near_enough = min(drag_slack, 0.4 * Spot(stroke.from).distance(end))
  if pointer.nearest_on(stroke).distance(end) <= near_enough { stroke.to } else { none }
}

// The corner that an arrow key goes to. One that's straight ahead beats a nearer one to the side.
pub fn corner_toward(design: Design, from: Point, direction: Direction) -> Point? {
  ranked = design.corners().filter_map(corner => {
    (dx, dy) = (corner.x - from.x, corner.y - from.y)
    ahead = dx * direction.dx + dy * direction.dy
    aside = dx * direction.dy - dy * direction.dx
    if ahead > 0 { some((ahead * ahead + 3 * aside * aside, corner)) } else { none }
  })

  ranked.min_by(it => it.0).map(it => it.1)
}
