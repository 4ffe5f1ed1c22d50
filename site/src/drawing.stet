// A drawing of the player's own, and its three rules. They're claims on the type, and other files
// can't write its strokes, so no drawing anywhere in the page can break them.
import ./design { Stroke, corners_of }
import ./geometry { Line, Point, collide }
import ./splitting
import ./tube { are_close }

// The sheet is this many centimeters square.
pub const sheet_size = 80
pub const most_strokes = 80

pub type DrawingRefusal =
  | bad_stroke(Line)
  | too_close(Point, Point)
  | in_the_way(Line)
  | too_many(count: Int)

pub type Drawing { pub readonly strokes: List<Stroke> }
  claim every stroke in @strokes { is_drawable(stroke.line) }
  // No two corners are under 3 cm apart.
  claim every a in @strokes {
    every b in @strokes { crowded_ends(a.line, b.line) is none }
  }
  // Strokes meet only where both end.
  claim every j in 0..@strokes.size {
    every i in 0..j { not collide(@strokes[i].line, @strokes[j].line) }
  }
  claim @strokes.size <= most_strokes

// Whether the line has some length, and is at least 1 cm inside the sheet.
fn is_drawable(line: Line) -> Bool {
  line.from != line.to and is_on_sheet(line.from) and is_on_sheet(line.to)
}

fn is_on_sheet(spot: Point) -> Bool { 0 < spot.x < sheet_size and 0 < spot.y < sheet_size }

fn are_crowded(a: Point, b: Point) -> Bool { a != b and are_close(a, b) }

// Finds an end of `a` and an end of `b` that are too near each other.
fn crowded_ends(a: Line, b: Line) -> (Point, Point)? {
  if are_crowded(a.from, b.from) { return (a.from, b.from) }
  if are_crowded(a.from, b.to) { return (a.from, b.to) }
  if are_crowded(a.to, b.from) { return (a.to, b.from) }
  if are_crowded(a.to, b.to) { return (a.to, b.to) }
  none
}

pub fn Drawing.blank() -> Drawing { Drawing { strokes: [] } }

// Takes the strokes just as they are, or fails with the first rule that they break.
pub fn Drawing.new(take strokes: List<Stroke>) -> Drawing {
  claim if succeeds { result.strokes == old strokes }
  claim every drawing: Drawing {
    if drawing.strokes == old strokes { succeeds }
  }

  claim if fails reason { is_to_blame(reason, old strokes) }

  if strokes.first_where(it => not is_drawable(it.line)) is some(stroke) {
    fail DrawingRefusal.bad_stroke(stroke.line)
  }

  for done, a in strokes {
    invariant every i in 0..done {
      every b in strokes { crowded_ends(strokes[i].line, b.line) is none }
    }

    for b in strokes {
      if crowded_ends(a.line, b.line) is some((one, other)) {
        fail DrawingRefusal.too_close(one, other)
      }
    }
  }

  for j in 0..strokes.size {
    invariant every n in 0..j {
      every m in 0..n { not collide(strokes[m].line, strokes[n].line) }
    }

    for i in 0..j {
      invariant every m in 0..i { not collide(strokes[m].line, strokes[j].line) }

      if collide(strokes[i].line, strokes[j].line) {
        fail DrawingRefusal.in_the_way(strokes[i].line)
      }
    }
  }

  if strokes.size > most_strokes { fail DrawingRefusal.too_many(strokes.size) }
  Drawing { strokes }
}

// Strokes that keep the rules are never refused, and what's marked really breaks one.
spec fn is_to_blame(reason: DrawingRefusal, strokes: [Stroke]) -> Bool {
  match reason {
    :bad_stroke(line) => strokes.any(it => it.line == line) and not is_drawable(line)
    :too_close(one, other) => one != other
      and are_close(one, other)
      and strokes.any(it => it.line.ends_at(one))
      and strokes.any(it => it.line.ends_at(other))
    :in_the_way(line) => any j in 0..strokes.size {
      any i in 0..j { strokes[i].line == line and collide(line, strokes[j].line) }
    }
    :too_many(count) => count == strokes.size and count > 80
  }
}

pub fn Drawing.has_corner(self, spot: Point) -> Bool { @strokes.any(it => it.line.ends_at(spot)) }

// Whether it has each of the other's strokes, in the same color, whichever way it was drawn.
pub fn Drawing.includes(self, other: Drawing) -> Bool {
  claim result == every stroke in other.strokes { @has_stroke_in_color(stroke) }

  other.strokes.all(theirs => {
    @strokes.any(ours => ours.line.matches(theirs.line) and ours.tint == theirs.tint)
  })
}

pub spec fn Drawing.has_stroke_in_color(self, stroke: Stroke) -> Bool {
  any it in @strokes {
    it.tint == stroke.tint and it.line.ends_at(stroke.line.from) and it.line.ends_at(stroke.line.to)
  }
}

// The drawing with one more stroke, which is joined to those that it meets.
pub fn Drawing.with_stroke(self, stroke: Stroke) -> Drawing {
  if not is_drawable(stroke.line) { fail DrawingRefusal.bad_stroke(stroke.line) }
  pieces = splitting.join(@strokes, stroke)
  Drawing(pieces.map(it => it.stroke)) catch reason {
    :in_the_way(line) = reason else fail reason

    // Nothing is split after all, so it's the whole stroke that has to be marked.
    piece = pieces.first_where(it => it.stroke.line == line) else panic("a piece was lost")
    fail DrawingRefusal.in_the_way(piece.cut_from)
  }
}

// The drawing with its corner at `from` taken to `to`. Nothing is split or joined.
pub fn Drawing.with_corner_moved(self, from: Point, to: Point) -> Drawing {
  require @has_corner(from)
  claim if succeeds { is_move(@strokes, result.strokes, from, to) }

  // No stroke is lost, no color changes, and no two corners become one.
  claim if succeeds {
    result.strokes.size == @strokes.size
      and every i in 0..@strokes.size { result.strokes[i].tint == @strokes[i].tint }
  }

  spec is_taken = to != from and @has_corner(to)
  claim if is_taken { fails }

  // Any other move that leaves a fair drawing is made.
  claim every drawing: Drawing {
    if is_move(@strokes, drawing.strokes, from, to) and not is_taken { succeeds }
  }

  // The corners that are marked are the one that was moved, and another that's too near it.
  claim if fails :too_close(other, moved) {
    moved == to and other != from and @has_corner(other) and are_close(other, to)
  }

  // This also refuses a spot that's right on another corner, where a stroke could vanish.
  if corners_of(@strokes).first_where(it => it != from and are_close(it, to)) is some(other) {
    fail DrawingRefusal.too_close(other, to)
  }

  prove every spot: Point {
    if @has_corner(spot) and spot != from { not are_close(spot, to) }
  }

  Drawing(@strokes.map(it => carried(it, from, to))) catch reason {
    // That was the only way for two corners to be too near.
    if reason is :too_close(one, other) {
      prove one == to or (one != from and @has_corner(one))
      prove other == to or (other != from and @has_corner(other))
      prove false
    }

    :in_the_way(blamed) = reason else fail reason

    // Of two strokes that would meet, it's the one that stays put that's in the way.
    staying = @strokes.first_where(it => not it.line.ends_at(from) and collide(blamed, it.line))
    fail DrawingRefusal.in_the_way(staying?.line else blamed)
  }
}

// Each end that was at `from` is now at `to`, and all else is as it was.
pub spec fn is_move(before: [Stroke], after: [Stroke], from: Point, to: Point) -> Bool {
  after.size == before.size and every i in 0..before.size {
    (was, now) = (before[i].line, after[i].line)
    after[i].tint == before[i].tint
      and now.from == (if was.from == from { to } else { was.from })
      and now.to == (if was.to == from { to } else { was.to })
  }
}

// The strokes that end at `from`, as they'd lie if it went to `to`, whether or not it may.
pub fn Drawing.carried_along(self, from: Point, to: Point) -> List<Stroke> {
  @strokes.filter(it => it.line.ends_at(from)).map(it => carried(it, from, to))
}

fn carried(stroke: Stroke, from: Point, to: Point) -> Stroke {
  var moved = stroke
  if stroke.line.from == from { moved.line.from = to }
  if stroke.line.to == from { moved.line.to = to }
  moved
}

pub fn Drawing.without(take self, index: Size) -> Drawing {
  require index < @strokes.size
  claim result.strokes == (old @strokes).without(index)

  @strokes.remove(index)
  self
}
