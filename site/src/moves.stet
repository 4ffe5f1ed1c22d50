// How the tube gets to the point that the player has chosen: lit, or behind the sign. Whether
// that's allowed is for the tube to say.
import ./geometry { Line, Point, distance_squared, line }
import ./jumps { adds_a_jump, is_on_the_way, is_taken, jump }
import ./touching { stays_on_the_way }
import ./tube { Layer, Tube, TubeRefusal, are_close, joint }

// Takes the tube straight to `target`. It glows if unlit strokes lead all the way there, and
// otherwise it goes behind.
pub fn reach(take tube: Tube, target: Point, stays_behind: Bool = false) -> Tube {
  claim if succeeds { result.tip() == target and result.design == old tube.design }
  claim if succeeds {
    adds_a_jump(jump_origin(old tube, target), result, target)
      or (not stays_behind and lights_straight_on(old tube, result, target))
  }

  claim if succeeds { result.buries_no_corner(old tube) }

  // A move never puts out a stroke.
  claim if succeeds {
    every stroke in old tube.design.strokes {
      if old tube.is_lit(stroke.line) { result.is_lit(stroke.line) }
    }
  }

  // The two bends that get marked are one that the move needs, and one that's too near it.
  claim if fails :too_close(bend, other) {
    is_on_the_way(jump_origin(old tube, target).tip(), bend, target)
      and is_taken(old tube, other)
      and are_close(bend, other)
  }

  // A crowded bend on bare paper gets those marks, whatever else is wrong with the move.
  claim if old tube.design.covers(target) and has_no_room(old tube, target) {
    fails :too_close(bend, _) and bend == target
  }

  // These two have no marks to show.
  claim never fails :off_the_drawing
  claim never fails :already_lit

  if not stays_behind and corners_to_light(tube, target) is some(corners) {
    for done, corner in corners {
      invariant lights_straight_on(old tube, tube, target)
      invariant tube.tip() == if done == 0 { old tube.tip() } else { corners[done - 1] }
      invariant every i in old tube.stretches.size..tube.stretches.size {
        is_passed(tube.stretches[i].line, tube.tip(), target)
      }

      prove distance_squared(corner, target) < distance_squared(tube.tip(), target)
      prove not (old tube).is_lit(line(tube.tip(), corner))
      prove every i in 0..tube.stretches.size {
        not tube.stretches[i].lights(line(tube.tip(), corner))
      }

      tube.extend(corner, :front)
    }
  } else {
    if only_lengthens(tube, target) { tube.retract() }
    return jump(tube, target) catch reason { fail first_to_show(tube, target, reason) }
  }

  tube
}

// If several pieces of a jump would be refused, a crowded bend on bare paper is the one to mark.
fn first_to_show(tube: Tube, target: Point, reason: TubeRefusal) -> TubeRefusal {
  if tube.design.has_corner(target) { return reason }
  if reason is :too_close(bend, _) and bend == target { return reason }
  if tube.refusal(target, :rear) is some(:too_close(bend, other)) { return :too_close(bend, other) }
  reason
}

// The tube that a jump goes on from. One that lengthens the last stretch takes its place.
spec fn jump_origin(tube: Tube, target: Point) -> Tube {
  lengthens = goes_straight_on(tube, target) and not tube.design.has_corner(tube.tip())
  if lengthens { tube.cut_to(tube.stretches.size - 1) } else { tube }
}

// Whether the last stretch is black, and points at `spot`.
spec fn goes_straight_on(tube: Tube, spot: Point) -> Bool {
  tube.stretches.last() is some(last)
    and last.layer == :rear
    and line(last.line.from, spot).passes_through(tube.tip())
}

// All the new glass glows, and lies on the straight way to `target`.
spec fn lights_straight_on(before: Tube, after: Tube, target: Point) -> Bool {
  after.continues(before) and every i in before.stretches.size..after.stretches.size {
    after.stretches[i].layer == :front
      and is_on_the_way(before.tip(), after.stretches[i].line.to, target)
  }
}

// Whether `spot` is bare paper, and near a corner, an earlier bend, or a tip that would become one.
spec fn has_no_room(tube: Tube, spot: Point) -> Bool {
  if tube.design.has_corner(spot) or spot == tube.tip() { return false }
  is_near_a_corner = any stroke in tube.design.strokes {
    are_close(stroke.line.from, spot) or are_close(stroke.line.to, spot)
  }

  is_near_a_bend = any i in 0..tube.stretches.size - 1 {
    are_close(tube.stretches[i].line.to, spot)
  }

  is_near_the_tip = are_close(tube.tip(), spot) and not goes_straight_on(tube, spot)
  is_near_a_corner or is_near_a_bend or is_near_the_tip
}

// The layer that a move would take, or none if it would be refused.
pub fn layer_to(tube: Tube, target: Point, stays_behind: Bool) -> Layer? {
  next = reach(tube, target, stays_behind: stays_behind) catch _ { return none }
  next.stretches.last()?.layer
}

fn corners_to_light(tube: Tube, target: Point) -> List<Point>? {
  claim if result is some(corners) {
    (corners.last() else tube.tip()) == target
      and every corner in corners { is_on_the_way(tube.tip(), corner, target) }
  }

  claim if result is some(corners) { follows_unlit_strokes(tube, corners, target) }
  claim terminates

  var corners = List<Point>(), at = tube.tip()
  while at != target {
    invariant at == (corners.last() else tube.tip())
    invariant every corner in corners { is_on_the_way(tube.tip(), corner, target) }
    invariant follows_unlit_strokes(tube, corners, target)
    decreases distance_squared(at, target)

    ahead = line(at, target)
    stroke = try tube.design.strokes_from(at)
      .first_where(it => { it.to == target or ahead.passes_through(it.to) })
    if tube.is_lit(stroke) { return none }
    proof stays_on_the_way(tube.tip(), at, stroke.to, target)
    proof comes_nearer(at, stroke.to, target)
    at = stroke.to
    corners.push(at)
  }

  corners
}

// Each corner is nearer the target than all that came before it, so no stroke is followed twice.
spec fn follows_unlit_strokes(tube: Tube, corners: [Point], target: Point) -> Bool {
  every j, corner in corners {
    stroke = line(if j == 0 { tube.tip() } else { corners[j - 1] }, corner)
    tube.design.has_stroke(stroke)
      and not tube.is_lit(stroke)
      and distance_squared(corner, target) < distance_squared(tube.tip(), target)
      and every i in 0..j {
        distance_squared(corner, target) < distance_squared(corners[i], target)
      }
  }
}

// Whether neither end of `glass` is nearer the target than `tip` is.
spec fn is_passed(glass: Line, tip: Point, target: Point) -> Bool {
  distance_squared(tip, target)
    <= min(distance_squared(glass.from, target), distance_squared(glass.to, target))
}

proof fn comes_nearer(at: Point, next: Point, target: Point) {
  require at != target and is_on_the_way(at, next, target)
  claim 0 <= distance_squared(next, target) < distance_squared(at, target)
}

// Going straight on at the rear makes no bend, so the old tip mustn't be counted as one. A join at
// a corner is always kept.
fn only_lengthens(tube: Tube, target: Point) -> Bool {
  last = tube.stretches.last() else return false
  last.layer == :rear
    and joint(last, tube.stretch_to(target, :rear)).is_straight()
    and not tube.design.has_corner(tube.tip())
}

// The corners that can be reached by lighting one stroke.
pub fn next_corners(tube: Tube) -> List<Point> {
  ends = tube.design.strokes_from(tube.tip()).map(stroke => stroke.to)
  ends.filter(end => tube.refusal(end, :front) is none)
}
