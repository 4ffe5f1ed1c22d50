// Points and straight lines on the pattern paper. Coordinates are whole centimeters, so every
// question about touching or crossing has an exact answer.
import json { Json }

pub const largest_coordinate = 200

pub type Coordinate = Int where 0 <= it <= largest_coordinate

pub data Point { x: Coordinate, y: Coordinate }
pub Point is Json

pub fn point(x: Coordinate, y: Coordinate) -> Point { Point { x, y } }

const coordinate_count = largest_coordinate + 1
pub const point_count = coordinate_count * coordinate_count

// Numbers the points from 0, a column at a time from the left, and each column from the top. A step
// across is worth more than a whole column, so `y` only ever breaks a tie.
pub fn Point.rank(self) -> Int { @x * coordinate_count + @y }

// Links hold their strokes in this order, so it can't change.
pub proof fn rank_goes_across_and_then_down(a: Point, b: Point) {
  claim (a.rank() < b.rank()) == (a.x < b.x or (a.x == b.x and a.y < b.y))
  claim 0 <= a.rank() < point_count
}

pub table Direction | dx: Int | dy: Int {
  left              | -1      | 0
  right             | 1       | 0
  up                | 0       | -1
  down              | 0       | 1
}

pub data Line { from: Point, to: Point }
pub Line is Json

pub fn line(from: Point, to: Point) -> Line { Line { from, to } }

// Seen from `origin`, this is positive if `b` is clockwise of `a`, and zero if they're in line.
pub fn cross(origin: Point, a: Point, b: Point) -> Int {
  (a.x - origin.x) * (b.y - origin.y) - (a.y - origin.y) * (b.x - origin.x)
}

// Seen from `origin`, this is negative if `a` and `b` are more than a right angle apart.
pub fn dot(origin: Point, a: Point, b: Point) -> Int {
  (a.x - origin.x) * (b.x - origin.x) + (a.y - origin.y) * (b.y - origin.y)
}

pub fn distance_squared(a: Point, b: Point) -> Int { dot(a, b, b) }

pub fn Line.reversed(self) -> Line { line(@to, @from) }

// Whether the two join the same points, in either direction.
pub fn Line.matches(self, other: Line) -> Bool {
  (@from == other.from and @to == other.to) or (@from == other.to and @to == other.from)
}

pub fn Line.ends_at(self, spot: Point) -> Bool { @from == spot or @to == spot }

// Whether `spot` is on the line, and isn't one of its ends.
pub fn Line.passes_through(self, spot: Point) -> Bool {
  cross(@from, @to, spot) == 0 and dot(spot, @from, @to) < 0
}

// The length, to the nearest millimeter.
pub fn Line.millimeters(self) -> Int {
  // The true length is within half a millimeter. Both sides are squared, and in half millimeters.
  spec across = 20 * (@to.x - @from.x)
  spec down = 20 * (@to.y - @from.y)
  claim across * across + down * down < (2 * result + 1) * (2 * result + 1)
  claim result == 0 or (2 * result - 1) * (2 * result - 1) <= across * across + down * down
  claim result >= 0

  ((400 * distance_squared(@from, @to)).isqrt() + 1) / 2
}

// Whether the ends of `other` are on opposite sides of this line.
pub fn Line.separates(self, other: Line) -> Bool {
  first = cross(@from, @to, other.from)
  second = cross(@from, @to, other.to)
  (first < 0 and second > 0) or (first > 0 and second < 0)
}

// Whether two lines cross, overlap or touch anywhere but at an end of both.
pub fn collide(a: Line, b: Line) -> Bool {
  (a.separates(b) and b.separates(a))
    or a.passes_through(b.from)
    or a.passes_through(b.to)
    or b.passes_through(a.from)
    or b.passes_through(a.to)
    or a.matches(b)
}

// A path that comes from `before`, goes through `at` and leaves for `after`.
pub data Pass { before: Point, at: Point, after: Point }

pub fn Pass.is_straight(self) -> Bool {
  // The way out is parallel to the way in, and doesn't double back.
  spec in_x = @at.x - @before.x
  spec in_y = @at.y - @before.y
  spec out_x = @after.x - @at.x
  spec out_y = @after.y - @at.y
  claim result == (in_x * out_y == in_y * out_x and in_x * out_x + in_y * out_y > 0)

  line(@before, @after).passes_through(@at)
}

// Whether a clockwise sweep from the way in meets `spot` before it meets the way out.
pub fn Pass.sweeps(self, spot: Point) -> Bool {
  is_past_entry = cross(@at, @before, spot) > 0
  is_short_of_exit = cross(@at, spot, @after) > 0
  if cross(@at, @before, @after) > 0 {
    is_past_entry and is_short_of_exit
  } else {
    is_past_entry or is_short_of_exit
  }
}

// Two paths through one point may touch and turn away, as in "><". They cross if the second comes
// in on one side of the first, and leaves on the other.
pub fn Pass.is_crossed_by(self, other: Pass) -> Bool {
  @at == other.at and @sweeps(other.before) != @sweeps(other.after)
}
