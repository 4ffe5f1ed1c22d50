// What the page says about the work in hand.
import ./drawing { DrawingRefusal, most_strokes }
import ./geometry { Line, Point, line }
import ./moves
import ./tube { Tube, TubeRefusal, bend_gap }

// A move that the tube couldn't make.
pub data RefusedOnBoard { attempt: Line, reason: TubeRefusal }

// A stroke that couldn't be drawn, or the strokes of a corner that couldn't be moved.
pub data RefusedOnSheet { attempts: List<Line>, reason: DrawingRefusal }

pub fn centimeters(millimeters: Int) -> Text { "{millimeters / 10}.{millimeters % 10} cm" }

pub fn RefusedOnBoard.explanation(self) -> Text {
  match @reason {
    :too_close(bend, other) => {
      gap = centimeters(line(other, bend).millimeters())
      "Too tight: the two marked bends would be {gap} apart, and they need {bend_gap} cm."
    }
    :runs_into(_) =>
      "That would run into the marked glass, on the same layer. Go round it, or undo."
    :crosses_at(_) =>
      "The tube would cross itself at the marked corner. Turn away, or change layer."
    :already_lit => "That stroke is already lit."
    :off_the_drawing => "Only the drawing's own strokes can glow."
    :off_the_sheet => "The tube has to stay on the sheet."
  }
}

pub fn RefusedOnSheet.explanation(self) -> Text {
  match @reason {
    :too_close(one, other) if one == other =>
      "There's already a corner there, and corners need {bend_gap} cm between them."
    :too_close(one, other) => {
      gap = centimeters(line(one, other).millimeters())
      "Too tight: the two marked corners would be {gap} apart, and they need {bend_gap} cm."
    }
    :in_the_way(_) => "The marked stroke is in the way. Strokes can only meet where both end."
    :too_many(count) => "That would make {count} strokes, and a sign can have {most_strokes}."
    :bad_stroke(_) => "A stroke has to join two points on the sheet."
  }
}

pub fn next_step(tube: Tube) -> Str {
  if tube.is_finished() { return "One tube, from A to B, with every stroke lit once." }
  if tube.stretches.is_empty() {
    return "Start at electrode A. Drag along the dashed lines, or click from corner to corner."
  }

  if tube.unlit().is_empty() {
    return "Every stroke is lit. Bring the tube to electrode B to switch on."
  }

  if moves.next_corners(tube).is_empty() {
    return "Nothing more can be lit from here. Click another corner to jump there behind the sign."
  }

  "Light every stroke once, and finish at B. Jumps and repeats go behind, and waste glass."
}

// This tells a screen reader what the preview shows.
pub fn describe_aim(tube: Tube, target: Point, stays_behind: Bool) -> Text {
  place = "{target.x} across, {target.y} down"
  if target == tube.tip() { return "{place}: the tip." }
  match moves.layer_to(tube, target, stays_behind) {
    some(:front) => "{place}: lit."
    some(:rear) => "{place}: behind."
    none => "{place}: refused."
  }
}
