// The tube's claims rely on `Pass.is_crossed_by`, so this file proves it for arms at any angle.
import ./geometry { Line, Pass, Point, collide }

// Two passes through a point cross just when their four arms alternate round it.
pub proof fn passes_cross_when_arms_alternate(first: Pass, second: Pass) {
  require first.at == second.at and have_four_headings(first, second)
  claim first.is_crossed_by(second) == arms_alternate(first, second)

  sweep_follows_the_clock(first, second.before)
  sweep_follows_the_clock(first, second.after)
}

// The same holds wherever `a` joins `b` and `c` joins `d`, if no two of those collide.
pub proof fn joints_cross_when_arms_alternate(a: Line, b: Line, c: Line, d: Line) {
  spec first = Pass { before: a.from, at: a.to, after: b.to }
  spec second = Pass { before: c.from, at: c.to, after: d.to }

  require b.from == a.to and c.to == a.to and d.from == a.to
  require a.from != a.to and b.from != b.to and c.from != c.to and d.from != d.to
  require not (collide(a, b) or collide(a, c) or collide(a, d))
  require not (collide(b, c) or collide(b, d) or collide(c, d))

  claim first.is_crossed_by(second) == arms_alternate(first, second)

  separate_lines_diverge(a.to, a, b)
  separate_lines_diverge(a.to, a, c)
  separate_lines_diverge(a.to, a, d)
  separate_lines_diverge(a.to, b, c)
  separate_lines_diverge(a.to, b, d)
  separate_lines_diverge(a.to, c, d)
  passes_cross_when_arms_alternate(first, second)
}

// Two lines from one junction have different headings, unless they collide.
proof fn separate_lines_diverge(at: Point, a: Line, b: Line) {
  require a.ends_at(at) and b.ends_at(at) and a.from != a.to and b.from != b.to
  require not collide(a, b)
  claim diverge(arm(at, far_end(a, at)), arm(at, far_end(b, at)))

  same_heading_overlaps(arm(at, far_end(a, at)), arm(at, far_end(b, at)))
  ending_along_touches(at, a, far_end(b, at))
  ending_along_touches(at, b, far_end(a, at))
}

spec fn far_end(line: Line, near: Point) -> Point {
  if line.from == near { line.to } else { line.from }
}

// The way from a junction to a neighboring point.
spec data Arm { x: Int, y: Int }

spec fn arm(at: Point, to: Point) -> Arm { Arm { x: to.x - at.x, y: to.y - at.y } }

// Whether a clock's hand that sets out from three o'clock passes the arm before it gets to nine.
spec fn Arm.is_in_first_half(self) -> Bool { @y > 0 or (@y == 0 and @x > 0) }

// Whether that hand comes to this arm sooner than to the other.
spec fn Arm.precedes(self, other: Arm) -> Bool {
  if @is_in_first_half() != other.is_in_first_half() { return @is_in_first_half() }
  turn(self, other) > 0
}

spec fn turn(a: Arm, b: Arm) -> Int { a.x * b.y - a.y * b.x }

// Whether both arms have a heading, and it isn't the same one.
spec fn diverge(a: Arm, b: Arm) -> Bool {
  (a.x != 0 or a.y != 0) and (b.x != 0 or b.y != 0) and (a.precedes(b) or b.precedes(a))
}

spec fn have_four_headings(first: Pass, second: Pass) -> Bool {
  (a, b) = (arm(first.at, first.before), arm(first.at, first.after))
  (c, d) = (arm(first.at, second.before), arm(first.at, second.after))
  diverge(a, b)
    and diverge(a, c)
    and diverge(a, d)
    and diverge(b, c)
    and diverge(b, d)
    and diverge(c, d)
}

// Whether just one arm of the second pass lies between those of the first.
pub spec fn arms_alternate(first: Pass, second: Pass) -> Bool {
  (a, b) = (arm(first.at, first.before), arm(first.at, first.after))
  (c, d) = (arm(first.at, second.before), arm(first.at, second.after))
  is_between(c, a, b) != is_between(d, a, b)
}

spec fn is_between(middle: Arm, a: Arm, b: Arm) -> Bool {
  (a.precedes(middle) and middle.precedes(b)) or (b.precedes(middle) and middle.precedes(a))
}

// The sweep from `a` to `b` covers what's between them, or all else if it goes past three o'clock.
proof fn sweep_follows_the_clock(pass: Pass, spot: Point) {
  spec a = arm(pass.at, pass.before)
  spec b = arm(pass.at, pass.after)
  spec c = arm(pass.at, spot)

  require diverge(a, b) and diverge(a, c) and diverge(b, c)

  claim pass.sweeps(spot) == (is_between(c, a, b) == a.precedes(b))

  turns_follow_the_clock(a, b, c)
}

proof fn turns_follow_the_clock(a: Arm, b: Arm, c: Arm) {
  require diverge(a, b) and diverge(a, c) and diverge(b, c)

  spec is_swept = is_between(c, a, b) == a.precedes(b)
  claim if turn(a, b) > 0 { is_swept == (turn(a, c) > 0 and turn(c, b) > 0) }
  claim if turn(a, b) <= 0 { is_swept == (turn(a, c) > 0 or turn(c, b) > 0) }

  // This rules out three arms in one half that are each clockwise of the last.
  prove turn(a, b) * c.y + turn(b, c) * a.y + turn(c, a) * b.y == 0
}

// Of two arms with one heading, either they're the same or one ends partway along the other.
proof fn same_heading_overlaps(a: Arm, b: Arm) {
  require (a.x != 0 or a.y != 0) and (b.x != 0 or b.y != 0)
  claim diverge(a, b) or a == b or ends_along(a, b) or ends_along(b, a)
}

proof fn ending_along_touches(at: Point, line: Line, spot: Point) {
  require line.ends_at(at)
  claim ends_along(arm(at, spot), arm(at, far_end(line, at))) == line.passes_through(spot)
}

spec fn ends_along(a: Arm, b: Arm) -> Bool {
  turn(a, b) == 0 and a.x * (b.x - a.x) + a.y * (b.y - a.y) > 0
}
