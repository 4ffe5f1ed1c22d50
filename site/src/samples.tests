// Small designs and tubes that several tests use.
import codec
import ./design { Design, Tint, draw, points }
import ./draft { Draft }
import ./drawing { Drawing }
import ./drawn { Drawn }
import ./geometry { collide, point }
import ./tube { Layer, Tube, are_close }

// A plus sign centered on (20, 20), which runs from its left arm to its right one. A separate bar
// stands 2 cm beyond the right arm.
pub fn plus_sign() -> Tube {
  Tube(Design {
    width: 50,
    height: 40,
    strokes: draw(:pink, "10,20 20,20 30,20; 20,10 20,20 20,30") + draw(:blue, "32,20 32,30"),
    start: point(10, 20),
    end: point(30, 20),
  })
}

// Follows a path such as "20,20 ~20,10" on the plus sign, where ~ marks a move on the rear layer.
pub fn traced(path: Str) -> Tube {
  var tube = plus_sign()
  for word in path.words() {
    layer: Layer = if word.starts_with("~") { :rear } else { :front }
    tube.extend(points(word.replace("~", ""))[0], layer)
  }

  tube
}

pub const whole_plus_sign = "20,20 20,30 ~32,30 32,20 ~20,10 20,20 30,20"

// A design can only be traced if each stroke is long enough, and meets others just at its ends.
pub fn expect_traceable(design: Design) {
  expect design.has_corner(design.start) and design.has_corner(design.end)
  expect design.start != design.end
  expect design.corners().all(it => 3 < it.x < design.width - 3 and 3 < it.y < design.height - 3)
  for i, stroke in design.strokes {
    expect not are_close(stroke.line.from, stroke.line.to)
    for other in design.strokes[..i] { expect not collide(stroke.line, other.line) }
  }
}

pub const alphabet = "ABCDEFGHIJKLMNOPQRSTUVWXYZ0123456789"

// Draws a path such as "10,10 30,15; 20,5 20,30" a stroke at a time, as the pen would.
pub fn sketched(path: Str, tint: Tint = :pink) -> Drawing {
  var drawing = Drawing.blank()
  for stroke in draw(tint, path) { drawing = drawing.with_stroke(stroke) }
  drawing
}

pub const zed_path = "10,10 40,10 10,40 40,40"
pub const ell_path = "5,5 20,5 20,20"
pub const star_path = "40,10 58,64 11,31 69,31 22,64 40,10"

// Short strokes that don't touch, eight to a row. The first is from 4,4 to 8,6.
pub fn dashes(count: Int) -> Text {
  List
    .filled_by(count, i => {
      (x, y) = (4 + 9 * (i % 8), 4 + 7 * (i / 8))
      "{x},{y} {x + 4},{y + 2}"
    })
    .join("; ")
}

// A drawn sign with its electrodes in their usual places.
pub fn drawn_sign(path: Str, name: Str, tint: Tint = :pink) -> Drawn {
  Drawn.from_sheet(Draft(sketched(path, tint: tint), name: name))
}

// The code for any strokes, written by hand. The electrodes are a path too.
pub fn forged(path: Str, electrodes: Str, name: Str = "Fake") -> Text {
  strokes = draw(:pink, path)
  ends = points(electrodes) + strokes.flat_map(it => [it.line.from, it.line.to].list())
  numbers = [strokes.size].list() + ends.flat_map(it => [it.x, it.y].list()) + strokes.map(_ => 0)
  codec.base64_url(concat([numbers.map(it => u8(it)), name])) + ".end"
}

// Evenly spaced spokes of about 30 cm, from the middle of the sheet.
pub fn sun(spokes: Int) -> Text {
  List
    .filled_by(spokes, i => {
      angle = 6.2832 * F64(i) / F64(spokes)
      "40,40 {(40.0 + 30.0 * angle.cos()).to_fixed(0)},{(40.0 + 30.0 * angle.sin()).to_fixed(0)}"
    })
    .join("; ")
}
