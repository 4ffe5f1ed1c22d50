// The tube's claims rely on `collide`, so this file proves that it never misses a touch.
import ./geometry { Line, Point, collide, cross }

// If the spot i/steps of the way along `a` is also j/steps of the way along `b`, and it isn't an
// end of both, then the two collide.
pub proof fn shared_spot_collides(a: Line, b: Line, i: Int, j: Int, steps: Int) {
  require a.from != a.to and b.from != b.to
  require 0 <= i <= steps and 0 <= j <= steps and (0 < i < steps or 0 < j < steps)
  require meet(a, b, i, j, steps)
  claim collide(a, b)

  sides(a, b, i, j, steps)
  sides(b, a, j, i, steps)

  spans_overlap(a.from.x, a.to.x, b.from.x, b.to.x, i, j, steps)
  spans_overlap(a.from.y, a.to.y, b.from.y, b.to.y, i, j, steps)
  one_axis_decides(a, b.from)
  one_axis_decides(a, b.to)
  one_axis_decides(b, a.from)
  one_axis_decides(b, a.to)
}

spec fn meet(a: Line, b: Line, i: Int, j: Int, steps: Int) -> Bool {
  along(a.from.x, a.to.x, i, steps) == along(b.from.x, b.to.x, j, steps)
    and along(a.from.y, a.to.y, i, steps) == along(b.from.y, b.to.y, j, steps)
}

// The number i/steps of the way between two others, multiplied by `steps` to keep it whole.
spec fn along(from: Int, to: Int, i: Int, steps: Int) -> Int { from * (steps - i) + to * i }

// This is zero if the lines are parallel.
spec fn turn(a: Line, b: Line) -> Int {
  (a.to.x - a.from.x) * (b.to.y - b.from.y) - (a.to.y - a.from.y) * (b.to.x - b.from.x)
}

spec fn is_between(middle: Int, a: Int, b: Int) -> Bool { a < middle < b or b < middle < a }

// Where the ends of `b` lie, if it meets `a`.
proof fn sides(a: Line, b: Line, i: Int, j: Int, steps: Int) {
  require steps > 0 and meet(a, b, i, j, steps)

  spec first = cross(a.from, a.to, b.from)
  spec second = cross(a.from, a.to, b.to)
  claim if turn(a, b) == 0 or j == 0 { first == 0 }
  claim if turn(a, b) == 0 or j == steps { second == 0 }
  claim if turn(a, b) != 0 and 0 < j < steps { is_between(0, first, second) }

  // Each end lies off `a` in proportion to how far along `b` it is from the shared spot.
  prove steps * first == -j * turn(a, b)
  prove steps * second == (steps - j) * turn(a, b)
}

// What it means on one axis for the span from `a` to `b` to meet the one from `c` to `d`.
proof fn spans_overlap(a: Int, b: Int, c: Int, d: Int, i: Int, j: Int, steps: Int) {
  require along(a, b, i, steps) == along(c, d, j, steps)
  claim if 0 < i < steps and a != b and j == 0 { is_between(c, a, b) }
  claim if 0 < i < steps and a != b and j == steps { is_between(d, a, b) }
  claim if 0 < j < steps and c != d and i == 0 { is_between(a, c, d) }
  claim if 0 < j < steps and c != d and i == steps { is_between(b, c, d) }
  claim if 0 < i < steps and 0 < j < steps {
    is_between(a, c, d)
      or is_between(b, c, d)
      or is_between(c, a, b)
      or is_between(d, a, b)
      or (a == c and b == d)
      or (a == d and b == c)
  }
}

// For a spot that's in line with `line`, one coordinate tells where along it the spot is.
proof fn one_axis_decides(line: Line, spot: Point) {
  spec from = line.from
  spec to = line.to
  spec is_in_line = cross(from, to, spot) == 0
  claim if is_in_line and is_between(spot.x, from.x, to.x) { line.passes_through(spot) }
  claim if is_in_line and is_between(spot.y, from.y, to.y) { line.passes_through(spot) }
  claim if is_in_line and from.x != to.x and spot.x == from.x { spot.y == from.y }
  claim if is_in_line and from.x != to.x and spot.x == to.x { spot.y == to.y }
  claim if is_in_line and from.y != to.y and spot.y == from.y { spot.x == from.x }
  claim if is_in_line and from.y != to.y and spot.y == to.y { spot.x == to.x }

  point_apart(from.x - spot.x, from.y - spot.y, to.x - spot.x, to.y - spot.y)
  point_apart(from.y - spot.y, from.x - spot.x, to.y - spot.y, to.x - spot.x)
}

// Parallel vectors that point apart on one axis have a negative dot product.
proof fn point_apart(x1: Int, y1: Int, x2: Int, y2: Int) {
  claim if x1 * y2 == y1 * x2 and is_between(0, x1, x2) { x1 * x2 + y1 * y2 < 0 }
}
