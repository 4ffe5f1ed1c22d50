import random
import ./design { Design, draw }
import ./geometry { point }
import ./lettering
import ./pictures { Picture }
import ./samples { alphabet, plus_sign, traced }

test "a move lights the unlit strokes that it follows, and a jump or a repeat goes behind" {
  expect reach(plus_sign(), point(30, 20)) == traced("20,20 30,20")
  expect reach(plus_sign(), point(20, 10)) == traced("~20,10")
  expect reach(plus_sign(), point(25, 20)) == traced("~20,20 ~25,20")
  expect reach(traced("20,20"), point(10, 20)) == traced("20,20 ~10,20")
  expect reach(plus_sign(), point(20, 20), stays_behind: true) == traced("~20,20")
}

test "going a little further in a straight line isn't a bend, but turning is" {
  expect reach(traced("~10,10"), point(10, 9)) == traced("~10,9")
  expect reach(traced("~10,10"), point(11, 9)) fails TubeRefusal.too_close(_, _)
}

test "lengthening a jump adds a join at each corner, and never removes one" {
  expect reach(traced("~20,20"), point(25, 20)) == traced("~20,20 ~25,20")
  expect reach(traced("~15,20"), point(25, 20)) == traced("~20,20 ~25,20")
  expect reach(traced("~20,20 ~25,20"), point(26, 20)) == traced("~20,20 ~26,20")
  expect reach(traced("~30,20"), point(32, 20)) fails TubeRefusal.too_close(_, _)

  // An older save may have a jump with no joins.
  expect reach(traced("~25,20"), point(26, 20)) == traced("~20,20 ~26,20")
}

test "on HI, a jump to the I's left foot is the same tube with a stop on bare paper or without" {
  fresh = Tube(lettering.write("HI"))
  at_once = reach(fresh, point(20, 22))
  expect at_once.stretches.map(it => it.line.to) == [point(16, 22), point(20, 22)]
  expect reach(reach(fresh, point(11, 22)), point(20, 22)) == at_once
}

test "a jump under two corners that are 2 cm apart blames them, unless its own end is crowded" {
  corners = TubeRefusal.too_close(point(32, 20), point(30, 20))
  expect reach(plus_sign(), point(35, 20)) fails reason and reason == corners
  own_end = TubeRefusal.too_close(point(34, 20), point(32, 20))
  expect reach(plus_sign(), point(34, 20)) fails reason and reason == own_end
}

// The corners that lie under the way to `target`, nearest first.
fn corners_under(tube: Tube, target: Point) -> List<Point> {
  under = tube.design.corners().filter(it => line(tube.tip(), target).passes_through(it))
  under.sorted_by(it => distance_squared(tube.tip(), it))
}

type Outcome = made(Tube) | refused(TubeRefusal)

fn go_behind(take tube: Tube, stops: [Point]) -> Outcome {
  for stop in stops {
    tube = reach(tube, stop, stays_behind: true) catch reason { return :refused(reason) }
  }

  :made(tube)
}

test "all through random play, a jump does what stopping at each corner under it would" {
  set_time_limit(120s)
  words = ["HI", "HOTEL", "EAT 41"].map(it => lettering.write(it))
  design = (words + Picture.all.map(it => it.design()))[each(0..7)]
  var tube = Tube(design), rng = random.new(each(0..4)), joins = 0
  for _ in 0..25 {
    // These are the corners, and the spots as far again beyond them.
    tip = tube.tip()
    beyond = design.corners().map(it => design.on_sheet(2 * it.x - tip.x, 2 * it.y - tip.y))
    for target in design.corners() + beyond {
      under = corners_under(tube, target)
      at_once = go_behind(tube, [target])
      if at_once is :made(_) { joins += under.size }

      // A crowded bend on bare paper is marked first, whatever else is wrong.
      if at_once is :refused(:too_close(bend, _))
          and bend == target
          and not design.has_corner(bend) {
        if go_behind(tube, under) is :refused(_) { continue }
      }

      expect at_once == go_behind(tube, under + [target])
    }

    // Going halfway to a corner leaves a jump that can be lengthened.
    corner = rng.choice(design.corners()) else design.end
    halfway = point((tip.x + corner.x) / 2, (tip.y + corner.y) / 2)
    next = [corner, halfway, rng.choice(next_corners(tube)) else corner][rng.below(3)]
    tube = reach(tube, next) catch _ { continue }
  }

  expect joins > 0
}

fn blocks_long(way: Line) -> Int {
  (way.to.x - way.from.x).abs() + (way.to.y - way.from.y).abs()
}

// Strokes never overlap, so those that lie along the way cover it if their lengths add up to it.
fn is_covered_by_unlit_strokes(tube: Tube, way: Line) -> Bool {
  along = tube.unlit().filter(it => {
    [it.line.from, it.line.to].all(end => way.ends_at(end) or way.passes_through(end))
  })

  along.sum(it => blocks_long(it.line)) == blocks_long(way)
}

test "between any two corners, a move glows just when unlit strokes cover the way" {
  design = Picture.all[each(0..4)].design()
  for stroke in design.corners().flat_map(corner => design.strokes_from(corner)) {
    tube = reach(Tube(Design { ..design, start: stroke.from }), stroke.to)
    for target in design.corners() {
      if are_close(tube.tip(), target) { continue }
      glows = is_covered_by_unlit_strokes(tube, line(tube.tip(), target))
      expect layer_to(tube, target, false) == if glows { Layer.front } else { Layer.rear }
      expect layer_to(tube, target, true) == Layer.rear
    }
  }
}

test "a move goes behind all the way if only a later stroke on it is lit" {
  tube = traced("20,20 ~30,20")
  expect reach(traced("20,20 20,10 ~30,20"), point(10, 20))
    == traced("20,20 20,10 ~30,20 ~20,20 ~10,20")
  expect reach(tube, point(10, 20)) fails TubeRefusal.runs_into(_)
}

test "a move along several strokes blames the bend that's too close, and not its target" {
  tube = Tube(Design { ..plus_sign().design, strokes: draw(:pink, "10,20 20,20 22,20 30,20") })
  too_close = TubeRefusal.too_close(point(22, 20), point(20, 20))
  expect reach(tube, point(30, 20)) fails reason and reason == too_close
}

test "a corner isn't offered if the tube would cross itself to get there" {
  expect next_corners(traced("20,20")).size == 3
  expect next_corners(traced("20,20 30,20 ~20,10 20,20")).is_empty()
}
