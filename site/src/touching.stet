// The tube's claims rely on `collide`, so this file proves that it never misses a touch, and never
// makes one up.
import ./geometry { Line, Point, collide, cross }

// If the spot i/steps of the way along `a` is also j/steps of the way along `b`, and it isn't an
// end of both, then the two collide.
pub proof fn shared_spot_collides(a: Line, b: Line, i: Int, j: Int, steps: Int) {
  require a.from != a.to and b.from != b.to
  require 0 <= i <= steps and 0 <= j <= steps and (0 < i < steps or 0 < j < steps)
  require meet(a, b, i, j, steps)
  claim collide(a, b)

  sides(a, b, i, j, steps)
  sides(b, a, j, i, steps)

  spans_overlap(a.from.x, a.to.x, b.from.x, b.to.x, i, j, steps)
  spans_overlap(a.from.y, a.to.y, b.from.y, b.to.y, i, j, steps)
  one_axis_decides(a, b.from)
  one_axis_decides(a, b.to)
  one_axis_decides(b, a.from)
  one_axis_decides(b, a.to)
}

// If two lines collide, there's a spot on both that isn't an end of both.
pub proof fn collision_has_a_spot(a: Line, b: Line) {
  require collide(a, b)

  spec spot = collision_spot(a, b)
  claim 0 <= spot.i <= spot.steps and 0 <= spot.j <= spot.steps
  claim 0 < spot.i < spot.steps or 0 < spot.j < spot.steps
  claim meet(a, b, spot.i, spot.j, spot.steps)

  // The spot is one of the four ends, or else where the lines cross.
  lies_along(a, b.from)
  lies_along(a, b.to)
  lies_along(b, a.from)
  lies_along(b, a.to)
  crossing_point(a, b)
}

// A spot on the rest of a line is on the whole of it.
pub proof fn stays_on_the_way(from: Point, at: Point, next: Point, to: Point) {
  spec whole = Line { from, to }
  spec rest = Line { from: at, to }
  claim if whole.passes_through(at) and rest.passes_through(next) { whole.passes_through(next) }

  if not whole.passes_through(at) or not rest.passes_through(next) { return }

  // On an axis that the line moves along, `at` is between its ends.
  lies_between(whole, at)

  // So is `next`, which lies beyond `at`.
  lies_between(rest, next)

  // That's enough, since all four are in line.
  one_axis_decides(whole, next)
}

// So is a spot on its first part.
pub proof fn falls_short_on_the_way(from: Point, nearer: Point, at: Point, to: Point) {
  spec whole = Line { from, to }
  spec part = Line { from, to: at }
  claim if whole.passes_through(at) and part.passes_through(nearer) { whole.passes_through(nearer) }

  stays_on_the_way(to, at, nearer, from)
}

// On each axis that a line moves along, a spot that it passes through is between its ends.
proof fn lies_between(line: Line, spot: Point) {
  require line.passes_through(spot)

  spec from = line.from
  spec to = line.to
  claim from != to
  claim is_between(spot.x, from.x, to.x) or (spot.x == from.x and spot.x == to.x)
  claim is_between(spot.y, from.y, to.y) or (spot.y == from.y and spot.y == to.y)

  lies_along(line, spot)
}

// A spot that's i/steps of the way along one line, and j/steps of the way along another.
spec data Meeting { i: Int, j: Int, steps: Int }

spec fn collision_spot(a: Line, b: Line) -> Meeting {
  (all_a, all_b) = (progress(a, a.to), progress(b, b.to))
  if a.passes_through(b.from) {
    return Meeting { i: progress(a, b.from), j: 0, steps: all_a }
  }

  if a.passes_through(b.to) {
    return Meeting { i: progress(a, b.to), j: all_a, steps: all_a }
  }

  if b.passes_through(a.from) {
    return Meeting { i: 0, j: progress(b, a.from), steps: all_b }
  }

  if b.passes_through(a.to) {
    return Meeting { i: all_b, j: progress(b, a.to), steps: all_b }
  }

  if a.matches(b) { return Meeting { i: 1, j: 1, steps: 2 } }

  (i, j, steps) = (cross(b.from, b.to, a.from), -cross(a.from, a.to, b.from), turn(a, b))
  if steps > 0 { Meeting { i, j, steps } } else { Meeting { i: -i, j: -j, steps: -steps } }
}

// How far `spot` is along the line, multiplied by the line's length.
spec fn progress(line: Line, spot: Point) -> Int {
  (from, to) = (line.from, line.to)
  (spot.x - from.x) * (to.x - from.x) + (spot.y - from.y) * (to.y - from.y)
}

proof fn lies_along(line: Line, spot: Point) {
  spec i = progress(line, spot)
  spec steps = progress(line, line.to)
  claim if line.passes_through(spot) {
    0 < i < steps
      and along(line.from.x, line.to.x, i, steps) == spot.x * steps
      and along(line.from.y, line.to.y, i, steps) == spot.y * steps
  }
}

// Where two lines would meet if they went on forever.
proof fn crossing_point(a: Line, b: Line) {
  spec i = cross(b.from, b.to, a.from)
  spec j = -cross(a.from, a.to, b.from)
  claim meet(a, b, i, j, turn(a, b)) and meet(a, b, -i, -j, -turn(a, b))
  claim turn(a, b) == i - cross(b.from, b.to, a.to) and turn(a, b) == j + cross(a.from, a.to, b.to)
}

// Whether the spot i/steps of the way along `a` is the one j/steps of the way along `b`.
pub spec fn meet(a: Line, b: Line, i: Int, j: Int, steps: Int) -> Bool {
  along(a.from.x, a.to.x, i, steps) == along(b.from.x, b.to.x, j, steps)
    and along(a.from.y, a.to.y, i, steps) == along(b.from.y, b.to.y, j, steps)
}

// The number i/steps of the way between two others, multiplied by `steps` to keep it whole.
spec fn along(from: Int, to: Int, i: Int, steps: Int) -> Int { from * (steps - i) + to * i }

// This is zero if the lines are parallel.
spec fn turn(a: Line, b: Line) -> Int {
  (a.to.x - a.from.x) * (b.to.y - b.from.y) - (a.to.y - a.from.y) * (b.to.x - b.from.x)
}

spec fn is_between(middle: Int, a: Int, b: Int) -> Bool { a < middle < b or b < middle < a }

// Where the ends of `b` lie, if it meets `a`.
proof fn sides(a: Line, b: Line, i: Int, j: Int, steps: Int) {
  require steps > 0 and meet(a, b, i, j, steps)

  spec first = cross(a.from, a.to, b.from)
  spec second = cross(a.from, a.to, b.to)
  claim if turn(a, b) == 0 or j == 0 { first == 0 }
  claim if turn(a, b) == 0 or j == steps { second == 0 }
  claim if turn(a, b) != 0 and 0 < j < steps { is_between(0, first, second) }

  // Each end lies off `a` in proportion to how far along `b` it is from the shared spot.
  prove steps * first == -j * turn(a, b)
  prove steps * second == (steps - j) * turn(a, b)
}

// What it means on one axis for the span from `a` to `b` to meet the one from `c` to `d`.
proof fn spans_overlap(a: Int, b: Int, c: Int, d: Int, i: Int, j: Int, steps: Int) {
  require along(a, b, i, steps) == along(c, d, j, steps)
  claim if 0 < i < steps and a != b and j == 0 { is_between(c, a, b) }
  claim if 0 < i < steps and a != b and j == steps { is_between(d, a, b) }
  claim if 0 < j < steps and c != d and i == 0 { is_between(a, c, d) }
  claim if 0 < j < steps and c != d and i == steps { is_between(b, c, d) }
  claim if 0 < i < steps and 0 < j < steps {
    is_between(a, c, d)
      or is_between(b, c, d)
      or is_between(c, a, b)
      or is_between(d, a, b)
      or (a == c and b == d)
      or (a == d and b == c)
  }
}

// For a spot that's in line with `line`, one coordinate tells where along it the spot is.
proof fn one_axis_decides(line: Line, spot: Point) {
  spec from = line.from
  spec to = line.to
  spec is_in_line = cross(from, to, spot) == 0
  claim if is_in_line and is_between(spot.x, from.x, to.x) { line.passes_through(spot) }
  claim if is_in_line and is_between(spot.y, from.y, to.y) { line.passes_through(spot) }
  claim if is_in_line and from.x != to.x and spot.x == from.x { spot.y == from.y }
  claim if is_in_line and from.x != to.x and spot.x == to.x { spot.y == to.y }
  claim if is_in_line and from.y != to.y and spot.y == from.y { spot.x == from.x }
  claim if is_in_line and from.y != to.y and spot.y == to.y { spot.x == to.x }

  point_apart(from.x - spot.x, from.y - spot.y, to.x - spot.x, to.y - spot.y)
  point_apart(from.y - spot.y, from.x - spot.x, to.y - spot.y, to.x - spot.x)
}

// Parallel vectors that point apart on one axis have a negative dot product.
proof fn point_apart(x1: Int, y1: Int, x2: Int, y2: Int) {
  claim if x1 * y2 == y1 * x2 and is_between(0, x1, x2) { x1 * x2 + y1 * y2 < 0 }
}
