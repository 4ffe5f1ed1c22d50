import random
import ./design { Tint, draw, points }
import ./geometry { line, point }
import ./samples { dashes, sketched, star_path, zed_path }
import ./spot { Spot }

// Whether drawing `path` leaves just the strokes of `pieces`, in any order and direction.
fn gives(path: Str, pieces: Str) -> Bool {
  (strokes, wanted) = (sketched(path).strokes, draw(:pink, pieces))
  strokes.size == wanted.size and wanted.all(a => strokes.any(b => a.line.matches(b.line)))
}

test "where two strokes cross, both are bent to meet, and halves round up" {
  expect gives("10,10 30,15; 20,5 20,30", "10,10 20,13 30,15; 20,5 20,13 20,30")
  expect gives("20,30 20,5; 30,15 10,10", "10,10 20,13 30,15; 20,5 20,13 20,30")
  expect gives("10,10 21,21; 21,10 10,21", "10,10 16,16 21,21; 21,10 16,16 10,21")
  expect gives("10,10 35,16; 20,5 20,30", "10,10 20,12 35,16; 20,5 20,12 20,30")
}

test "a stroke under 1 cm from a new corner is bent to meet it, from either side or end" {
  expect gives("10,10 40,21; 25,30 25,16", "10,10 25,16 40,21; 25,30 25,16")
  expect gives("10,10 40,21; 25,15 25,30", "10,10 25,15 40,21; 25,30 25,15")
  expect gives("10,10 40,10; 25,30 25,10", "10,10 25,10 40,10; 25,30 25,10")
}

test "a stroke stays straight if it's exactly 1 cm away, or the corner is an old one" {
  expect gives("10,10 40,10; 25,30 25,11", "10,10 40,10; 25,30 25,11")
  expect gives("10,10 50,40; 33,5 33,26", "10,10 50,40; 33,5 33,26")
  expect gives("10,10 40,10; 50,10 50,30", "10,10 40,10; 50,10 50,30")
  expect gives("25,30 25,16; 10,10 40,21; 25,16 15,30", "10,10 40,21; 25,30 25,16 15,30")
}

test "only the nearest stroke is bent to meet a corner, and the earlier in a tie" {
  expect gives("50,14 10,10 50,11; 25,1 25,10", "50,14 10,10 25,10 50,11; 25,1 25,10")
  expect gives("50,12 10,10 50,8; 20,30 20,10", "50,12 20,10 10,10 50,8; 20,30 20,10")
}

test "a stroke is split at each corner that it runs exactly through" {
  posts = "20,10 20,20; 30,10 30,20; 40,11 40,20"
  expect gives("{posts}; 50,10 10,10", "{posts}; 10,10 20,10 30,10 50,10")
}

test "a crossing that rounds to a corner meets there" {
  expect gives("15,30 20,10 25,30; 5,10 55,11", "15,30 20,10 25,30; 5,10 20,10 55,11")
}

test "a star has fifteen strokes" {
  outline = "40,10 47,31 69,31 51,44 58,64 40,51 22,64 29,43 11,31 33,31 40,10"
  expect gives(star_path, "{outline}; 33,31 47,31 51,44 40,51 29,43 33,31")
}

test "pieces keep their colors" {
  drawing = sketched("10,10 30,10", tint: :green).with_stroke(draw(:red, "20,5 20,30")[0])
  expect drawing.strokes == draw(:green, "10,10 20,10 30,10") + draw(:red, "20,5 20,10 20,30")
}

test "a stroke that would crowd a corner is refused, but 3 cm is enough" {
  expect sketched("10,10 40,10; 12,4 12,20") fails :too_close(point(10, 10), point(12, 10))
  expect sketched("10,10 12,12") fails :too_close(point(10, 10), point(12, 12))
  expect sketched("10,10 40,10; 13,4 13,20") succeeds
}

test "a stroke along another is refused, and the whole of the old one is blamed" {
  added = each("20,10 50,10", "40,10 10,10", "20,10 30,10", "5,10 50,10", "10,10 20,10")
  expect sketched("5,30 9,30; 10,10 40,10; {added}") fails :in_the_way(
    line(point(10, 10), point(40, 10))
  )
}

test "a stroke is refused if bending an old one would run that into a corner" {
  expect sketched("20,30 20,13; 10,10 50,21; 30,30 30,16") fails :in_the_way(
    line(point(20, 30), point(20, 13))
  )
}

test "each piece counts toward the 80 strokes" {
  cross_below = "10,76 40,76; 20,73 20,79"
  expect sketched("{dashes(76)}; {cross_below}").strokes.size == 80
  expect sketched("{dashes(77)}; {cross_below}") fails :too_many(81)
  expect sketched("{dashes(80)}; 78,10 78,20") fails :too_many(81)
}

test "strokes that are taken as they are must be on the sheet, and already joined" {
  for path in ["0,10 20,10", "10,10 10,80", "10,10 10,10"] {
    expect Drawing(draw(:pink, path)) fails :bad_stroke(_)
  }

  expect Drawing(draw(:pink, "1,1 79,79")) succeeds
  expect Drawing(draw(:pink, "10,10 30,10; 20,5 20,30")) fails :in_the_way(_)
}

// README.md's steps for joining a new stroke, taken one at a time on a list, in floating point.
fn model(drawing: Drawing, added: Stroke) -> List<Stroke> {
  var strokes = copy drawing.strokes
  (from, to) = (added.line.from, added.line.to)
  for end in [from, to] {
    if drawing.has_corner(end) { continue }
    nearest = drawing.strokes.min_by(it => gap(end, it.line)) else continue
    if gap(end, nearest.line) >= 1_000_000 { continue }

    // If both ends bend the same stroke, the new one lies along it.
    strokes.remove(strokes.find(nearest) else return [added, added])
    strokes += halves(nearest, end)
  }

  var stops: List<Point> = [from, to], pieces = List<Stroke>()
  for stroke in strokes {
    (a, b) = (stroke.line.from, stroke.line.to)
    stops += [a, b].filter(it => gap(it, added.line) == 0)
    turn = F64((to.x - from.x) * (b.y - a.y) - (to.y - from.y) * (b.x - a.x))
    along_new = F64((a.x - from.x) * (b.y - a.y) - (a.y - from.y) * (b.x - a.x)) / turn
    along_old = F64((a.x - from.x) * (to.y - from.y) - (a.y - from.y) * (to.x - from.x)) / turn
    if 0.0 < along_new < 1.0 and 0.0 < along_old < 1.0 {
      exact = Spot(from).toward(Spot(to), along_new)
      meeting = point(whole(exact.x), whole(exact.y))
      stops.push(meeting)
      pieces += halves(stroke, meeting)
    } else {
      pieces.push(stroke)
    }
  }

  stops.sort_by(it => it.x * (to.x - from.x) + it.y * (to.y - from.y))
  for i in 1..stops.size {
    pieces.push(Stroke { ..added, line: line(stops[i - 1], stops[i]) })
  }

  pieces.filter(it => it.line.from != it.line.to)
}

// This is in millionths of a centimeter, which hides the errors of floating point.
fn gap(spot: Point, to: Line) -> Int {
  (Spot(spot).distance_to_line(to) * 1e6).round().to_int() else panic("it's too far")
}

fn whole(n: F64) -> Int { (n + 0.5 + 1e-9).floor().to_int() else panic("it's too far") }

fn halves(stroke: Stroke, at: Point) -> List<Stroke> {
  [line(stroke.line.from, at), line(at, stroke.line.to)].map(it => Stroke { ..stroke, line: it })
}

test "random strokes are joined, or refused, as a plain model says" {
  set_time_limit(120s)
  var rng = random.new(each(0..40)), drawing = Drawing.blank(), refusals = 0
  size = 15 + rng.below(65)
  for _ in 0..150 {
    ends = List.filled_by(2, _ => {
      anywhere = point(1 + rng.below(size), 1 + rng.below(size))
      if rng.below(3) == 0 { rng.choice(drawing.strokes)?.line.to else anywhere } else { anywhere }
    })

    if ends[0] == ends[1] { continue }
    added = Stroke { line: line(ends[0], ends[1]), tint: Tint.all[rng.below(6)] }
    wanted = model(drawing, added)
    drawing = drawing.with_stroke(added) catch _ {
      expect Drawing(wanted) fails _
      refusals += 1
      continue
    }

    expect drawing.strokes.size == wanted.size and wanted.all(it => drawing.strokes.has(it))
  }

  expect refusals > 0 and drawing.strokes.size > 5
}

// Draws `path`, and then takes a corner along a `way` such as "40,10 50,14".
fn moved(path: Str, way: Str) -> List<Stroke> {
  sketched(path).with_corner_moved(points(way)[0], points(way)[1]).strokes
}

test "the strokes that end at a corner go with it, and keep their colors" {
  expect moved(zed_path, "40,10 50,14") == draw(:pink, "10,10 50,14 10,40 40,40")
  expect moved(zed_path, "40,10 40,10") == draw(:pink, zed_path)

  cross = sketched("10,10 30,15", tint: :red).with_stroke(draw(:blue, "20,5 20,30")[0])
  expect cross.with_corner_moved(point(20, 13), point(21, 13)).strokes
    == draw(:red, "10,10 21,13 30,15") + draw(:blue, "20,5 21,13 20,30")
}

test "a corner can't be moved near another, or onto one, but 3 cm is enough" {
  expect moved(zed_path, "40,10 42,38") fails :too_close(point(40, 40), point(42, 38))
  expect moved(zed_path, "40,10 40,37") succeeds

  // These would shrink a stroke to nothing, lay one on another, and close a loop.
  expect moved(zed_path, "40,10 10,10") fails :too_close(point(10, 10), point(10, 10))
  expect moved(zed_path, "10,10 10,40") fails :too_close(point(10, 40), point(10, 40))
  expect moved(zed_path, "10,10 40,40") fails :too_close(point(40, 40), point(40, 40))
}

test "a move across, onto or along a stroke is refused, and blames the one that stays put" {
  path = each("10,10 20,10; 30,5 30,30", "30,5 30,30; 10,10 20,10")
  way = each("20,10 40,10", "20,10 30,10", "20,10 50,50")
  expect moved(path, way) fails :in_the_way(line(point(30, 5), point(30, 30)))
}

test "a move that folds a corner's strokes together is refused, and so is one off the sheet" {
  expect moved("10,10 20,20 30,10", "20,20 40,10") fails :in_the_way(
    line(point(10, 10), point(40, 10))
  )
  expect moved("10,10 20,20 30,10", "20,20 20,10") succeeds
  expect moved(zed_path, "40,40 80,40") fails :bad_stroke(_)
}
