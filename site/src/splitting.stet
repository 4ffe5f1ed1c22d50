// Where a new stroke and the old ones are split, so that they meet at corners. Whether the result
// is allowed is for the drawing to say.
import ./design { Stroke }
import ./geometry { Line, Point, cross, distance_squared, dot, line, point }

pub data Piece { stroke: Stroke, cut_from: Line }

// The pieces of each old stroke in turn, and then those of the new one.
pub fn join(strokes: [Stroke], added: Stroke) -> List<Piece> {
  way = added.line
  landings = [way.from, way.to].map(end => (end, stroke_beside(strokes, end)))
  var pieces = List<Piece>(), stops = List<Point>()
  for index, stroke in strokes {
    var bends = landings.filter(it => it.1 == index).map(it => it.0)

    // A stroke that's bent to meet an end of the new one no longer crosses it.
    if bends.is_empty() and crossing(way, stroke.line) is some(spot) { bends.push(spot) }
    pieces += bent_through(stroke, bends)
    stops += bends + [stroke.line.from, stroke.line.to].filter(end => way.passes_through(end))
  }

  pieces + bent_through(added, stops)
}

// Finds the nearest stroke that's under 1 cm from `spot`, unless there's a corner there already.
fn stroke_beside(strokes: [Stroke], spot: Point) -> Size? {
  if strokes.any(it => it.line.ends_at(spot)) { return none }
  var nearest: Size? = none, least = 1.0
  for index, stroke in strokes {
    (from, to) = (stroke.line.from, stroke.line.to)

    // Beyond a stroke's ends, a whole centimeter is at least 1 cm from it.
    if dot(from, to, spot) < 0 or dot(to, from, spot) < 0 { continue }

    // This is one division of whole numbers, so a tie or exactly 1 cm isn't lost to rounding.
    aside = cross(from, to, spot)
    gap_squared = F64(aside * aside) / F64(distance_squared(from, to))
    if gap_squared < least {
      nearest = index
      least = gap_squared
    }
  }

  nearest
}

// The whole centimeter that's nearest to where the two lines cross, if they do.
fn crossing(a: Line, b: Line) -> Point? {
  if not (a.separates(b) and b.separates(a)) { return none }
  (before, after) = (cross(b.from, b.to, a.from).abs(), cross(b.from, b.to, a.to).abs())
  point(
    rounded(a.from.x * after + a.to.x * before, before + after),
    rounded(a.from.y * after + a.to.y * before, before + after),
  )
}

// The whole number that's nearest to a fraction. Halves round up.
fn rounded(top: Int, bottom: Int) -> Int {
  require top >= 0 and bottom > 0
  claim (2 * result - 1) * bottom <= 2 * top < (2 * result + 1) * bottom

  (2 * top + bottom) / (2 * bottom)
}

// The stroke, by way of each of `stops`. One that's repeated, or is at an end, adds no piece.
fn bent_through(stroke: Stroke, stops: [Point]) -> List<Piece> {
  whole = stroke.line
  var path: List<Point> = [whole.from]
  for stop in stops.sorted_by(it => distance_squared(whole.from, it)) {
    if stop != whole.to and not path.has(stop) { path.push(stop) }
  }

  path.push(whole.to)
  List.filled_by(path.size - 1, i => {
    Piece { stroke: Stroke { ..stroke, line: line(path[i], path[i + 1]) }, cut_from: whole }
  })
}
