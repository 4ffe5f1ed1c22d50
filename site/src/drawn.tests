import ./design { draw, points }
import ./geometry { point }
import ./samples { sketched, zed_path }

fn named(name: Str) -> Text { Drawn.from_sheet(Draft(sketched(zed_path), name: name)).name }

test "a name is trimmed, and has from 1 to 20 characters of any size" {
  expect named("\u{a0} Zed\u{3000}") == "Zed"
  for character in ["x", "ë", "e\u{308}", "🇳🇿"] {
    expect named(" {character.repeat(20)} ") == character.repeat(20)
    expect named(character.repeat(21)) fails :bad_name
  }

  for name in ["", "   ", "\u{a0}", "a\nb"] { expect named(name) fails :bad_name }
}

test "a sign needs a stroke, and its electrodes on different corners" {
  expect Drawn.from_sheet(Draft(name: "Zed")) fails :no_strokes
  var sheet = Draft(sketched(zed_path), name: "Zed")
  sheet.place(:a, point(40, 10))
  expect Drawn.from_sheet(sheet) fails :electrodes_together
}

test "the order and direction of drawing are forgotten, and the colors aren't" {
  drawing = sketched("40,40 10,40 40,10").with_stroke(draw(:blue, "40,10 10,10")[0])
  sign = Drawn.from_sheet(Draft(drawing, name: "Zed"))
  expect sign.drawing.strokes
    == draw(:blue, "10,10 40,10") + draw(:pink, "10,40 40,10; 10,40 40,40")
  expect [sign.start, sign.end] == points("10,40 40,10")
}
