// What's on the drawing sheet, and what a click there means.
import json { Json }
import ./design { Stroke, Tint }
import ./drawing { Drawing, is_move, sheet_size }
import ./geometry { Point, largest_coordinate, line, point }
import ./spot { Spot }

// How near a stroke the eraser has to be, in centimeters.
const eraser_reach = 2.2

pub type Electrode = a | b

// An electrode that hasn't been placed is at its usual corner.
pub type Draft {
  pub readonly drawing: Drawing = Drawing.blank(),
  pub readonly pen: Point? = none,
  pub readonly placed_a: Point? = none,
  pub readonly placed_b: Point? = none,
  pub name: Text = "",
  // The key of the sign on the shelf that this one is to replace.
  pub readonly editing: Text? = none,
}
  claim if @placed_a is some(spot) { @drawing.has_corner(spot) }
  claim if @placed_b is some(spot) { @drawing.has_corner(spot) }
  // An empty sheet is to replace no sign, however it came to be empty.
  claim if @drawing.strokes.is_empty() { @editing is none }

pub fn Draft.new(take drawing: Drawing = Drawing.blank(), take name: Text = "") -> Draft {
  Draft { drawing, name }
}

pub fn Draft.begin_edit(edit self, take id: Text) {
  require not @drawing.strokes.is_empty()

  @editing = id
}

pub fn Draft.end_edit(edit self) { @editing = none }

pub fn Draft.electrode(self, which: Electrode) -> Point? {
  claim (result is none) == @drawing.strokes.is_empty()
  claim if result is some(spot) { @drawing.has_corner(spot) }
  claim if @placed(which) is not none { result == @placed(which) }
  claim if @placed(which) is none and result is some(spot) {
    every stroke in @drawing.strokes {
      is_as_far_out(which, spot, stroke.line.from) and is_as_far_out(which, spot, stroke.line.to)
    }
  }

  if @placed(which) is some(spot) { return spot }
  var outermost = try @drawing.strokes.first()?.line.from
  for stroke in @drawing.strokes {
    if rank(which, stroke.line.from) < rank(which, outermost) { outermost = stroke.line.from }
    if rank(which, stroke.line.to) < rank(which, outermost) { outermost = stroke.line.to }
  }

  outermost
}

// The corner with the least rank gets the electrode. Points rank from the top left and A goes to
// the bottom left, so the paper is turned over, top to bottom. B's order is the reverse of A's.
fn rank(which: Electrode, spot: Point) -> Int {
  from_the_left = point(spot.x, largest_coordinate - spot.y).rank()
  if which == :a { from_the_left } else { -from_the_left }
}

// A is at the leftmost corner, the lowest in a tie. B is at the rightmost, the highest in a tie.
spec fn is_as_far_out(which: Electrode, spot: Point, other: Point) -> Bool {
  match which {
    :a => spot.x < other.x or (spot.x == other.x and spot.y >= other.y)
    :b => spot.x > other.x or (spot.x == other.x and spot.y <= other.y)
  }
}

// Whether the two show the same strokes, colors and electrodes, however they came by them.
pub fn Draft.looks_like(self, other: Draft) -> Bool {
  @drawing.includes(other.drawing)
    and other.drawing.includes(@drawing)
    and @electrode(:a) == other.electrode(:a)
    and @electrode(:b) == other.electrode(:b)
}

fn Draft.placed(self, which: Electrode) -> Point? {
  if which == :a { @placed_a } else { @placed_b }
}

// Returns false, and does nothing, if there's no corner at `spot`.
pub fn Draft.place(edit self, which: Electrode, spot: Point) -> ignorable Bool {
  claim result == @drawing.has_corner(spot) and @drawing == old @drawing
  claim if result { @placed(which) == spot } else { identical(self, old self) }

  if not @drawing.has_corner(spot) { return false }
  if which == :a { @placed_a = spot } else { @placed_b = spot }
  true
}

// Takes the pen to `spot`, which draws a stroke if it's already down somewhere else.
pub fn Draft.draw_to(edit self, spot: Point, tint: Tint) {
  claim if fails { identical(self, old self) } else { @pen == spot }
  claim if old @editing is none { @editing is none }

  if @pen is some(from) and from != spot {
    @replace_drawing(@drawing.with_stroke(Stroke { line: line(from, spot), tint }))
  }

  @pen = spot
}

pub fn Draft.lift_pen(edit self) { @pen = none }

pub fn Draft.erase(edit self, index: Size) {
  require index < @drawing.strokes.size
  claim if not @drawing.strokes.is_empty() { @editing == old @editing }

  @replace_drawing(@drawing.without(index))
}

pub fn Draft.move_corner(edit self, from: Point, to: Point) {
  require @drawing.has_corner(from)
  claim if fails { identical(self, old self) }
  claim if succeeds { is_move(old @drawing.strokes, @drawing.strokes, from, to) }
  claim if succeeds {
    every which: Electrode {
      @placed(which) == if old @placed(which) == from { some(to) } else { old @placed(which) }
    }
  }

  // A corner can always be put back, and that changes nothing.
  claim if to == from { succeeds and self == old self }

  @drawing = @drawing.with_corner_moved(from, to)
  if @placed_a == from { @placed_a = to }
  if @placed_b == from { @placed_b = to }
}

// A placed electrode stays for just as long as its corner does, and an Edit as long as any stroke.
fn Draft.replace_drawing(edit self, take drawing: Drawing) {
  claim every which: Electrode {
    stays = old @placed(which) is some(spot) and @drawing.has_corner(spot)
    @placed(which) == if stays { old @placed(which) } else { none }
  }

  if @placed_a is some(spot) and not drawing.has_corner(spot) { @placed_a = none }
  if @placed_b is some(spot) and not drawing.has_corner(spot) { @placed_b = none }
  if drawing.strokes.is_empty() { @editing = none }
  @drawing = drawing
}

// The point that a click stands for: a corner that's near, or else a whole centimeter.
pub fn Draft.aim(self, pointer: Spot) -> Point {
  pointer.corner_near(@drawing.strokes) else nearest_point(pointer)
}

pub fn nearest_point(pointer: Spot) -> Point { pointer.nearest_inside(sheet_size, sheet_size) }

// The index of the stroke that the eraser would take.
pub fn Draft.stroke_near(self, pointer: Spot) -> Size? {
  nearest = try @drawing.strokes.min_by(it => pointer.distance_to_line(it.line))
  if pointer.distance_to_line(nearest.line) > eraser_reach { return none }
  @drawing.strokes.find(nearest)
}

// What the browser keeps of a draft.
pub data SavedDraft {
  strokes: List<Stroke> = [],
  placed_a: Point? = none,
  placed_b: Point? = none,
  name: Text = "",
  editing: Text? = none,
}

pub SavedDraft is Json

pub fn Draft.saved(self) -> SavedDraft {
  SavedDraft {
    strokes: @drawing.strokes,
    placed_a: @placed_a,
    placed_b: @placed_b,
    name: @name,
    editing: @editing,
  }
}

// A save may have been edited, so it has to pass the rules again.
pub fn SavedDraft.restore(self) -> Draft {
  var draft = Draft(Drawing(@strokes) catch _ { return Draft() }, name: @name)
  if not @strokes.is_empty() { draft.editing = @editing }
  if @placed_a is some(spot) { draft.place(:a, spot) }
  if @placed_b is some(spot) { draft.place(:b, spot) }
  draft
}
