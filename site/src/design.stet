// A design is the line drawing that the player is asked to trace.
import json { Json }
import ./geometry { Coordinate, Line, Point }

// One tube can glow in several colors, since each part of it has its own phosphor coating. A drawn
// sign's address holds each color's position here, so a new one has to go last.
pub table Tint | color: Literal {
  pink         | "#ff4f9e"
  red          | "#ff4d42"
  amber        | "#ffa92e"
  green        | "#35d97a"
  blue         | "#2cb9ff"
  violet       | "#ab7bff"
}

pub Tint is Json

pub data Stroke { line: Line, tint: Tint }
pub Stroke is Json

// The tube runs from the electrode at `start` to the one at `end`.
pub data Design {
  width: Coordinate,
  height: Coordinate,
  strokes: List<Stroke>,
  start: Point,
  end: Point,
} where is_within(start, width, height) and is_within(end, width, height)

fn is_within(spot: Point, width: Int, height: Int) -> Bool {
  0 < spot.x < width and 0 < spot.y < height
}

// Whether `spot` is inside the edges of the sheet.
pub fn Design.covers(self, spot: Point) -> Bool { is_within(spot, @width, @height) }

pub fn Design.has_stroke(self, line: Line) -> Bool {
  @strokes.any(stroke => stroke.line.matches(line))
}

// A corner is any point where a stroke ends.
pub fn Design.has_corner(self, spot: Point) -> Bool {
  @strokes.any(stroke => stroke.line.ends_at(spot))
}

// The strokes that meet at `corner`, each turned to lead away from it.
pub fn Design.strokes_from(self, corner: Point) -> List<Line> {
  @strokes.filter(it => it.line.ends_at(corner)).map(stroke => {
    if stroke.line.from == corner { stroke.line } else { stroke.line.reversed() }
  })
}

// Finds a corner that `way` runs through, other than at its ends.
pub fn Design.corner_along(self, way: Line) -> Point? {
  for stroke in @strokes {
    if way.passes_through(stroke.line.from) { return stroke.line.from }
    if way.passes_through(stroke.line.to) { return stroke.line.to }
  }

  none
}

pub spec fn Design.has_no_corner_along(self, way: Line) -> Bool {
  every stroke in @strokes {
    not way.passes_through(stroke.line.from) and not way.passes_through(stroke.line.to)
  }
}

pub fn Design.corners(self) -> List<Point> { corners_of(@strokes) }

pub fn corners_of(strokes: [Stroke]) -> List<Point> {
  claim every spot: Point { result.has(spot) == strokes.any(it => it.line.ends_at(spot)) }

  var corners = List<Point>()
  for done, stroke in strokes {
    invariant every spot: Point {
      corners.has(spot) == strokes[..done].any(it => it.line.ends_at(spot))
    }

    for spot in [stroke.line.from, stroke.line.to] {
      if not corners.has(spot) { corners.push(spot) }
    }
  }

  corners
}

// The nearest point that's inside the edges of the sheet.
pub fn Design.on_sheet(self, x: Int, y: Int) -> Point {
  claim @covers(result)
  claim if 0 < x < @width and 0 < y < @height { result.x == x and result.y == y }

  geometry.point(x.clamp(1, @width - 1), y.clamp(1, @height - 1))
}

// Joins the dots of a path such as "0,0 4,0 4,3". A semicolon lifts the pen. Paths are only written
// in the source, so one that can't be read is a bug.
pub fn draw(tint: Tint, path: Str) -> List<Stroke> {
  var strokes = List<Stroke>()
  for part in path.split(';') {
    dots = points(part)
    for i in 1..dots.size {
      strokes.push(Stroke { line: geometry.line(dots[i - 1], dots[i]), tint })
    }
  }

  strokes
}

pub fn points(path: Str) -> List<Point> {
  path.words().list().map(pair => {
    (x, y) = pair.cut(',')
    geometry.point(coordinate(x), coordinate(y else ""))
  })
}

fn coordinate(text: Str) -> Coordinate { text.to_int() else panic("a path has a bad number") }
