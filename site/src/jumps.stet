// How the player and the master both send the tube behind the sign.
import ./design { Design }
import ./geometry { Point, distance_squared, line }
import ./touching { falls_short_on_the_way, stays_on_the_way }
import ./tube { Tube, are_close, joint }

// Takes the tube straight to `target` on the rear layer. It stops at each corner on the way, which
// leaves a join where the tube can later change layer.
pub fn jump(take tube: Tube, target: Point) -> Tube {
  claim if succeeds { adds_a_jump(old tube, result, target) }
  claim if succeeds { result.buries_no_corner(old tube) }
  claim if succeeds { not are_close(old tube.tip(), target) }

  claim if fails :too_close(bend, other) {
    is_on_the_way(old tube.tip(), bend, target)
      and is_taken(old tube, other)
      and are_close(bend, other)
  }

  claim never fails :off_the_drawing
  claim never fails :already_lit

  loop {
    invariant tube.tip() == old tube.tip() or not are_close(old tube.tip(), target)
    invariant tube.tip() == old tube.tip()
      or line(old tube.tip(), target).passes_through(tube.tip())
    invariant every i in old tube.stretches.size..tube.stretches.size {
      piece = tube.stretches[i]
      piece.layer == :rear
        and is_on_the_way(old tube.tip(), piece.line.to, target)
        and tube.design.has_no_corner_along(piece.line)
        and tube.design.has_corner(piece.line.to)
    }

    stop = first_stop(tube.design, tube.tip(), target)
    proof stays_on_the_way(old tube.tip(), tube.tip(), stop, target)
    prove distance_squared(tube.tip(), stop) <= distance_squared(tube.tip(), target)
    tube.extend(stop, :rear)
    if stop == target { return tube }
  }
}

// The nearest corner on the way, or else the target.
fn first_stop(design: Design, from: Point, target: Point) -> Point {
  claim is_on_the_way(from, result, target) and (result == target or design.has_corner(result))
  claim design.has_no_corner_along(line(from, result))

  var stop = target
  while design.corner_along(line(from, stop)) is some(corner) {
    invariant is_on_the_way(from, stop, target) and (stop == target or design.has_corner(stop))

    proof falls_short_on_the_way(from, corner, stop, target)
    stop = corner
  }

  stop
}

// Whether the first `count` stretches end partway along one straight run of black glass.
pub fn is_mid_jump(tube: Tube, count: Int) -> Bool {
  (some(before), some(after)) =
    (tube.stretches.get(count - 1), tube.stretches.get(count)) else return false
  before.layer == :rear and after.layer == :rear and joint(before, after).is_straight()
}

// All the new glass is black, and goes straight to `target`. It has a join at each corner on the
// way, and nowhere else.
pub spec fn adds_a_jump(before: Tube, after: Tube, target: Point) -> Bool {
  after.continues(before)
    and after.stretches.size > before.stretches.size
    and after.tip() == target
    and every i in before.stretches.size..after.stretches.size {
      piece = after.stretches[i]
      piece.layer == :rear
        and is_on_the_way(before.tip(), piece.line.to, target)
        and after.design.has_no_corner_along(piece.line)
        and (i == after.stretches.size - 1 or after.design.has_corner(piece.line.to))
    }
}

pub spec fn is_on_the_way(from: Point, spot: Point, target: Point) -> Bool {
  spot == target or line(from, target).passes_through(spot)
}

// Whether a stretch ends at `spot`, or one will have to.
pub spec fn is_taken(tube: Tube, spot: Point) -> Bool {
  spot == tube.design.start
    or tube.design.has_corner(spot)
    or tube.stretches.any(it => it.line.to == spot)
}
