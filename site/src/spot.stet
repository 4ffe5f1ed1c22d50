// A place on the paper that needn't be a whole centimeter, such as where the pointer is.
import ./design { Stroke, corners_of }
import ./geometry { Coordinate, Line, Point, point }

// How near a corner the pointer has to be, in centimeters.
const corner_snap = 2.2

pub data Spot { x: F64, y: F64 }

pub fn Spot.new(point: Point) -> Spot { Spot { x: F64(point.x), y: F64(point.y) } }

pub fn Spot.distance(self, other: Spot) -> F64 { (other.x - @x).hypot(other.y - @y) }

pub fn Spot.toward(self, other: Spot, fraction: F64) -> Spot {
  Spot { x: @x + (other.x - @x) * fraction, y: @y + (other.y - @y) * fraction }
}

pub fn Spot.nearest_on(self, line: Line) -> Spot {
  (from, to) = (Spot(line.from), Spot(line.to))
  (dx, dy) = (to.x - from.x, to.y - from.y)
  fraction = ((@x - from.x) * dx + (@y - from.y) * dy) / (dx * dx + dy * dy)
  from.toward(to, fraction.clamp(0.0, 1.0))
}

pub fn Spot.distance_to_line(self, line: Line) -> F64 { @distance(@nearest_on(line)) }

// The nearest corner of these strokes, if it's near enough to be what a click means.
pub fn Spot.corner_near(self, strokes: [Stroke]) -> Point? {
  corner = try corners_of(strokes).min_by(it => @distance(Spot(it)))
  if @distance(Spot(corner)) <= corner_snap { corner } else { none }
}

// The nearest whole centimeter that's at least 1 cm inside paper of this size.
pub fn Spot.nearest_inside(self, width: Coordinate, height: Coordinate) -> Point {
  point(@x.round().to_int_clamped(1, width - 1), @y.round().to_int_clamped(1, height - 1))
}
