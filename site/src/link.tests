import ./design { draw }
import ./draft { Draft }
import ./samples { dashes, drawn_sign, forged, sketched, star_path, zed_path }

test "a link that has been sent still opens its sign, in each color" {
  strokes = Tint.all.flat_map(it => draw(it, "{10 + 5 * Int(it)},10 {10 + 5 * Int(it)},20"))
  sign = Drawn.from_sheet(Draft(Drawing(strokes), name: "Zoë"))
  code = "BgoUIwoKCgoUDwoPFBQKFBQZChkUHgoeFCMKIxQAAQIDBAVab8Or.end"
  expect write(sign) == code and read(code) == sign
  expect Tint.all.map(it => it.name).join(" ") == "pink red amber green blue violet"
}

test "a sign reads back, and is unreadable if it's cut short anywhere" {
  sign = drawn_sign(each(zed_path, star_path, dashes(80)), each("a", "<b>Jo & Zoë?</b>", "x.end"))
  code = write(sign)
  expect read(code) == sign
  for size in 0..code.size { expect read(code[..size]) fails :unreadable }
}

test "a sign that couldn't have been played from the sheet is refused, and not repaired" {
  expect read(forged("10,10 40,10", "10,10 40,10")) == drawn_sign("10,10 40,10", "Fake")
  expect read(forged("10,10 40,10; 10,12 40,20", "10,10 40,10")) fails :breaks_a_rule(
    :too_close(_, _)
  )
  expect read(forged("10,10 40,10; 20,5 20,30", "10,10 40,10")) fails :breaks_a_rule(:in_the_way(_))
  expect read(forged("{dashes(80)}; 78,10 78,20", "4,4 8,6")) fails :breaks_a_rule(:too_many(81))
  expect read(forged("10,10 80,10", "10,10 80,10")) fails :breaks_a_rule(:bad_stroke(_))
  expect read(forged("", "10,10 40,10")) fails :no_strokes
  expect read(forged("10,10 40,10", "10,10 20,10")) fails :electrode_adrift
  expect read(forged("10,10 40,10", "10,10 10,10")) fails :electrodes_together
  expect read(forged("40,10 10,10", "10,10 40,10")) fails :unreadable
  for name in ["", " Zed", "x".repeat(21)] {
    expect read(forged("10,10 40,10", "10,10 40,10", name: name)) fails :bad_name
  }
}

test "a code with any byte changed is refused, or is just the code of the sign that it opens" {
  good = bytes_of(drawn_sign(zed_path, "Zoë"))
  for at in 0..good.size {
    for byte in [u8(0), 2, 6, 11, 79, 80, 201, 255] {
      var bytes = copy good
      bytes[at] = byte
      expect bytes_of(from_bytes(bytes) catch _ { continue }) == bytes
    }
  }
}

test "a sign's key is its strokes and electrodes, and nothing else" {
  zed = key(drawn_sign(zed_path, "Zed"))
  expect key(drawn_sign("40,40 10,40; 10,10 40,10 10,40", "Flamingo", tint: :blue)) == zed
  expect key(drawn_sign("{zed_path} 40,60", "Zed")) != zed

  var swapped = Draft(sketched(zed_path), name: "Zed")
  swapped.place(:a, point(40, 10))
  swapped.place(:b, point(10, 40))
  expect key(Drawn.from_sheet(swapped)) != zed
}
