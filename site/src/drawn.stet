// A drawing with a name and its electrodes, which is all that a drawn sign's address holds.
import unicode
import ./design { Design, Stroke }
import ./draft { Draft }
import ./drawing { Drawing, most_strokes, sheet_size }
import ./geometry { Line, Point, point_count }
import ./tube { bend_gap }

pub const longest_name = 20

pub type Unplayable =
  | unreadable
  | breaks_a_rule(drawing.DrawingRefusal)
  | no_strokes
  | bad_name
  | electrode_adrift
  | electrodes_together
  | master_stumped

pub fn Unplayable.explanation(self) -> Text {
  match self {
    :unreadable => "It's cut short, or can't be read."
    :breaks_a_rule(:too_close(_, _)) => "Two of its corners are under {bend_gap} cm apart."
    :breaks_a_rule(:in_the_way(_)) => "Two of its strokes cross or touch without a corner."
    :breaks_a_rule(:too_many(_)) => "It has more than {most_strokes} strokes."
    :breaks_a_rule(:bad_stroke(_)) => "One of its strokes is off the sheet, or has no length."
    :no_strokes => "A sign needs at least one stroke."
    :bad_name => "A sign needs a name of 1 to {longest_name} characters."
    :electrode_adrift => "A and B have to be on corners."
    :electrodes_together => "A and B have to be on different corners."
    :master_stumped => "The master can't finish this drawing with one tube."
  }
}

pub type Drawn {
  pub readonly name: Text,
  pub readonly drawing: Drawing,
  pub readonly start: Point,
  pub readonly end: Point,
}
  claim is_name(@name)
  claim @drawing.has_corner(@start) and @drawing.has_corner(@end) and @start != @end
  // The master's search depends on the order of the strokes, so a sign has just one.
  claim is_in_order(@drawing.strokes)

// No field can hold a line break, but an address could.
fn is_name(name: Str) -> Bool {
  unicode.trim(name) == name
    and 1 <= unicode.grapheme_count(name) <= longest_name
    and not name.has('\n')
    and not name.has('\r')
}

// Each stroke runs from left to right, or else downward, and they're sorted by their ends.
fn is_in_order(strokes: [Stroke]) -> Bool {
  strokes.all(it => runs_forward(it.line)) and every j in 0..strokes.size {
    every i in 0..j { rank(strokes[i].line) < rank(strokes[j].line) }
  }
}

fn runs_forward(line: Line) -> Bool { line.from.rank() < line.to.rank() }

// Every point's rank is under `point_count`, so a line's second end only ever breaks a tie.
fn rank(line: Line) -> Int { line.from.rank() * point_count + line.to.rank() }

// Takes the parts just as they are, or fails with what's wrong.
pub fn Drawn.new(take name: Text, take drawing: Drawing, start: Point, end: Point) -> Drawn {
  claim if succeeds {
    result.name == old name
      and result.drawing == old drawing
      and (result.start, result.end) == (start, end)
  }

  if drawing.strokes.is_empty() { fail Unplayable.no_strokes }
  if not is_name(name) { fail Unplayable.bad_name }
  if not drawing.has_corner(start) or not drawing.has_corner(end) {
    fail Unplayable.electrode_adrift
  }

  if start == end { fail Unplayable.electrodes_together }
  if not is_in_order(drawing.strokes) { fail Unplayable.unreadable }
  Drawn { name, drawing, start, end }
}

pub fn Drawn.from_sheet(sheet: Draft) -> Drawn {
  claim if succeeds {
    sheet.electrode(:a) == result.start and sheet.electrode(:b) == result.end
  }

  claim if succeeds {
    result.drawing.strokes.size == sheet.drawing.strokes.size
      and every drawn in sheet.drawing.strokes {
        any it in result.drawing.strokes { it.line.matches(drawn.line) and it.tint == drawn.tint }
      }
  }

  (some(start), some(end)) =
    (sheet.electrode(:a), sheet.electrode(:b)) else fail Unplayable.no_strokes
  forward = sheet.drawing.strokes.map(it => {
    if runs_forward(it.line) { it } else { Stroke { ..it, line: it.line.reversed() } }
  })

  drawing = Drawing(forward.sorted_by(it => rank(it.line))) catch _ {
    panic("the rules depend on the order of the strokes")
  }

  Drawn(unicode.trim(sheet.name), drawing, start, end)
}

// An electrode that's at its usual corner comes back as one that hasn't been placed.
pub fn Drawn.to_sheet(self) -> Draft {
  claim result.drawing == @drawing and result.name == @name
  claim result.electrode(:a) == @start and result.electrode(:b) == @end

  var sheet = Draft(@drawing, name: @name)
  if sheet.electrode(:a) != @start { sheet.place(:a, @start) }
  if sheet.electrode(:b) != @end { sheet.place(:b, @end) }
  sheet
}

pub fn Drawn.design(self) -> Design {
  Design {
    width: sheet_size,
    height: sheet_size,
    strokes: @drawing.strokes,
    start: @start,
    end: @end,
  }
}

pub spec fn has_the_strokes_of(sign: Drawn, other: Drawn) -> Bool {
  every theirs in other.drawing.strokes {
    any ours in sign.drawing.strokes { ours.line.matches(theirs.line) }
  }
}

pub proof fn same_strokes_come_in_one_order(a: Drawn, b: Drawn) {
  require has_the_strokes_of(a, b) and has_the_strokes_of(b, a)

  spec ours = a.drawing.strokes
  spec theirs = b.drawing.strokes
  claim ours.size == theirs.size and every i in 0..ours.size { ours[i].line == theirs[i].line }

  agree_up_to(a, b, min(ours.size, theirs.size))
  if ours.size < theirs.size { next_is_no_later(a, b, ours.size) }
  if theirs.size < ours.size { next_is_no_later(b, a, theirs.size) }
}

proof fn agree_up_to(a: Drawn, b: Drawn, count: Size) {
  require has_the_strokes_of(a, b) and has_the_strokes_of(b, a)
  require count <= a.drawing.strokes.size and count <= b.drawing.strokes.size
  claim every i in 0..count { a.drawing.strokes[i].line == b.drawing.strokes[i].line }

  if count == 0 { return }
  agree_up_to(a, b, count - 1)
  next_is_no_later(a, b, count - 1)
  next_is_no_later(b, a, count - 1)
}

// The next stroke of `b` is somewhere in `a`, and can't be among those that they agree on.
proof fn next_is_no_later(a: Drawn, b: Drawn, at: Size) {
  spec ours = a.drawing.strokes
  spec theirs = b.drawing.strokes

  require has_the_strokes_of(a, b) and at <= ours.size and at < theirs.size
  require every i in 0..at { ours[i].line == theirs[i].line }

  claim at < ours.size and rank(ours[at].line) <= rank(theirs[at].line)

  prove any i in 0..ours.size { ours[i].line == theirs[at].line }
  prove every i in 0..at { ours[i].line != theirs[at].line }
  prove every i in at + 1..ours.size { rank(ours[at].line) < rank(ours[i].line) }
}
