expect line(point(0, 0), point(3, 4)).millimeters() == 50
expect line(point(2, 2), point(0, 0)).millimeters() == 28
expect line(point(0, 0), point(4, 4)).millimeters() == 57
expect line(point(0, 0), point(200, 200)).millimeters() == 2828

fn small_lines() -> List<Line> {
  var lines = List<Line>()
  for from in 0..12 {
    for to in 0..12 {
      if from != to {
        lines.push(line(point(from % 4, from / 4), point(to % 4, to / 4)))
      }
    }
  }

  lines
}

// Walks along both lines in equal steps, and looks for a shared spot that isn't an end of both. On
// a grid this small, any such spot is found with 12 steps or fewer.
fn share_a_spot(a: Line, b: Line) -> Bool {
  for steps in 7..=12 {
    for i in 0..=steps {
      x = a.from.x * (steps - i) + a.to.x * i
      y = a.from.y * (steps - i) + a.to.y * i
      for j in 0..=steps {
        if x != b.from.x * (steps - j) + b.to.x * j { continue }
        if y != b.from.y * (steps - j) + b.to.y * j { continue }
        if 0 < i < steps or 0 < j < steps { return true }
      }
    }
  }

  false
}

test "lines collide just when they share a spot that isn't an end of both" {
  lines = small_lines()
  for a in lines {
    for b in lines { expect collide(a, b) == share_a_spot(a, b) }
  }
}

// The eight neighbors of (1, 1), in order round it.
const compass = [
  point(1, 0), point(2, 0), point(2, 1), point(2, 2),
  point(1, 2), point(0, 2), point(0, 1), point(0, 0),
]

fn pass_between(before: Int, after: Int) -> Pass {
  Pass { before: compass[before], at: point(1, 1), after: compass[after] }
}

test "two passes through a point cross just when their arms alternate round it" {
  for arms in 0..4096 {
    (a, b, c, d) = (arms % 8, arms / 8 % 8, arms / 64 % 8, arms / 512)
    if Set.of([a, b, c, d]).size < 4 { continue }
    alternate = (min(a, b) < c < max(a, b)) != (min(a, b) < d < max(a, b))
    expect pass_between(a, b).is_crossed_by(pass_between(c, d)) == alternate
  }
}

// crossing.stet proves this with whole numbers. Here the order comes from a protractor instead.
test "passes cross just when their arms alternate, at any angles" (at: Point, ends: [Point; 4]) {
  angles = ends.map(end => F64(end.y - at.y).atan2(F64(end.x - at.x)))
  for i in 0..4 {
    // A tube has no arm of no length, and no two that overlap.
    if ends[i] == at or angles[..i].any(it => (it - angles[i]).abs() < 1e-9) { return }
  }

  (low, high) = (min(angles[0], angles[1]), max(angles[0], angles[1]))
  first = Pass { before: ends[0], at, after: ends[1] }
  second = Pass { before: ends[2], at, after: ends[3] }
  expect first.is_crossed_by(second) == ((low < angles[2] < high) != (low < angles[3] < high))
}
