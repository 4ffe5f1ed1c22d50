import test_tabs { BrowserTab, css, open_tab, wait }
import ./playing {
  advice_text, amounts, attributes, award, click_along, draw_along, electrodes, is_lit, layers,
  nearly_a_flamingo, play_as, point_along, total,
}

with test_tabs

test "the page opens on the flamingo's pattern, with the tip at electrode A" {
  tab = open_tab("/")
  expect tab.count(css(".unlit")) == 44 and tab.count(css(".corner")) == 45
  expect tab.attribute(css(".electrode", text: "A"), "transform") == "translate(11 22)"
  expect tab.attribute(css(".electrode", text: "B"), "transform") == "translate(56 69)"
  expect attributes(tab, ".tip") == "11,22" and tab.count(css(".offer")) == 2
  expect tab.is_disabled("Undo") and tab.is_disabled("Start over")
}

test "the first sign in README.md goes as it says" {
  tab = open_tab("/")
  tab.type("Your own words", "L")
  tab.click("Draw it")
  expect electrodes(tab) == "6 22, 14 22"
  click_along(tab, "6,6")
  expect layers(tab) == (1, 0)
  click_along(tab, "6,22")
  expect layers(tab) == (1, 1)
  click_along(tab, "14,22")
  expect is_lit(tab) and award(tab) == "3 of 3 stars"
  expect amounts(tab) == ["$16.00", "$4.00", "$20.00", "$20.00", "$20.00"]
}

test "clicks light strokes, and send jumps and repeats behind, as the preview says" {
  tab = open_tab("/")
  point_along(tab, "10,14")
  expect tab.count(css(".to-front")) == 1
  click_along(tab, "10,14 15,9 15,9")
  expect layers(tab) == (2, 0) and tab.count(css(".unlit")) == 42

  point_along(tab, "21,8")
  expect tab.count(css(".to-rear")) == 1
  click_along(tab, "21,8")
  expect attributes(tab, "#board .rear", names: "d") == "M15.00,9.00 L21.00,8.00"
  click_along(tab, "24,8")
  expect advice_text(tab).starts_with("Nothing more can be lit from here.")
  click_along(tab, "21,8")
  expect layers(tab) == (3, 2)
}

test "a bend that's too close is refused, and both bends are marked until the next move" {
  tab = open_tab("/")
  click_along(tab, "45,38 51,31")
  point_along(tab, "53,29")
  expect tab.count(css(".to-nowhere")) == 1
  click_along(tab, "53,29")
  expect advice_text(tab).ends_with("bends would be 2.8 cm apart, and they need 3 cm.")
  expect attributes(tab, ".other-bend") == "51,31" and attributes(tab, ".new-bend") == "53,29"
  expect layers(tab) == (1, 1)

  click_along(tab, "57,31 53,29")
  expect layers(tab) == (1, 3) and tab.count(css(".fault")) == 0
}

test "the tube can change layer at a join, which isn't charged as a bend" {
  tab = open_tab("/?words=HI")
  click_along(tab, "20,22 23,22 23,6 16,22 16,14")
  expect tab.texts(css("#lit")) == ["3 of 10 strokes lit"] and layers(tab) == (3, 3)
  expect amounts(tab)[..3] == ["$31.50", "$8.00", "$39.50"]
}

test "a jump whose last piece is too short is refused whole, with that piece's marks" {
  tab = open_tab("/")
  click_along(tab, "42,40 53,29")
  expect advice_text(tab).starts_with("Too tight: the two marked bends would be 2.8 cm apart")
  expect attributes(tab, ".other-bend") == "51,31" and attributes(tab, ".new-bend") == "53,29"
  expect attributes(tab, ".tip") == "42,40" and layers(tab) == (0, 1)
}

test "a jump across another is refused, and the glass in the way is marked" {
  tab = open_tab("/")
  click_along(tab, "31,17 32,10 25,25")
  expect advice_text(tab).starts_with("That would run into the marked glass")
  expect attributes(tab, ".obstacle", names: "x1 y1 x2 y2") == "11,22,31,17"
  expect attributes(tab, ".tip") == "32,10"
}

test "one leg can't cross the other at the knee, but it can go behind" {
  tab = open_tab("/")
  click_along(tab, "31,67 36,69 36,45 42,45 50,54 36,57 30,58")
  expect advice_text(tab).starts_with("The tube would cross itself")
  expect attributes(tab, ".room") == "36,57" and layers(tab) == (6, 1)

  tab.click("Go behind")
  click_along(tab, "30,58 36,57")
  expect layers(tab) == (7, 2)
}

test "moves can be undone and redone, and so can starting over" {
  tab = open_tab("/")
  click_along(tab, "10,14 15,9")
  tab.click("Undo")
  expect attributes(tab, ".tip") == "10,14"
  tab.click("Redo")
  tab.click("Start over")
  expect layers(tab) == (0, 0)
  tab.press("ctrl+z")
  expect layers(tab) == (2, 0)
  click_along(tab, "19,4")
  expect tab.is_disabled("Redo")
}

test "the bill follows the tube, and goes back down with Undo" {
  tab = open_tab("/")

  // The jump to the eye is the root of 37, or 6.1 cm, and the way back behind it is 3 cm.
  click_along(tab, "10,14 15,9 21,8 24,8 21,8")
  expect tab.texts(css("#lit")) == ["3 of 44 strokes lit"]
  expect tab.texts(css("#bill small")) == ["9.1 cm at $1.00", "4 at $2.00"]
  expect amounts(tab) == ["$9.10", "$8.00", "$17.10", "$191.70"]
  tab.click("Undo")
  expect amounts(tab) == ["$6.10", "$6.00", "$12.10", "$191.70"]
}

test "the sign lights up at electrode B, and is scored against the master's" {
  set_time_limit(120s)
  tab = open_tab("/")
  click_along(tab, nearly_a_flamingo)
  expect tab.count(css("#neon")) == 0
  click_along(tab, "56,69")
  expect tab.count(css("#neon .gas path")) == 44 and tab.count(css("#neon .blacked-out")) == 8

  // The jumps are 13.6, 6.3, 29.1, 7.1, 12.2, 21.4 and 20 cm. The last has a join at 26,69,
  // and the other 50 joints are bends.
  expect amounts(tab) == ["$109.70", "$100.00", "$209.70", "$191.70", "$209.70"]
  expect tab.is_visible("That's $18.00 over the master's price.")
  expect award(tab) == "2 of 3 stars"
}

test "the guide opens and closes, and keys pressed in it don't reach the tube" {
  tab = open_tab("/")
  tab.click("How to play")
  expect tab.is_visible("Scoring")
  tab.press("h")
  tab.click("Close")
  expect not tab.is_visible("Scoring") and layers(tab) == (0, 0)
}

test "the page fits a phone, where clicks still land on their corners" {
  tab = open_tab("/")
  tab.resize(360, 740)
  click_along(tab, "10,14 15,9 56,69")
  expect layers(tab) == (2, 1) and attributes(tab, ".tip") == "56,69"
  expect not tab.overflows_horizontally(css("html"))
}

test "on a phone, a long word slides so that its far end can be reached" {
  tab = open_tab("/?words=LLLLLLLL")
  expect not tab.is_visible("Slide the pattern")
  tab.resize(360, 740)
  expect tab.is_visible("Slide the pattern")
  tab.type("Slide the pattern", "100")
  click_along(tab, "98,22")
  expect attributes(tab, ".tip") == "98,22"
  expect not tab.overflows_horizontally(css("html"))
}

test "on a small phone that's on its side, the foot of a long sign can be clicked" {
  tab = open_tab("/?words=LLLLLLLL+LLLLLLLL")
  tab.resize(568, 320)
  tab.focus("Slide the pattern")
  click_along(tab, "30,44")
  expect attributes(tab, ".tip") == "30,44" and tab.value("Slide the pattern") == "0"
}

test "in a window of any shape, the board has room, and no control lies over it" {
  set_time_limit(120s)
  tab = open_tab(each("/", "/?words=WWWWWWWW+WWWWWWWW"))
  for width in [320, 390, 568, 667, 1024, 1280] {
    for height in [320, 480, 800] {
      tab.resize(width, height)
      board = tab.bounding_box(css("#board"))
      expect board.height >= 200.0
      for control in tab.bounding_boxes(css("a, button, input")) {
        expect not control.overlaps(board)
      }
    }
  }
}

test "the bend that's marked may be an earlier one, far from the tip" {
  tab = open_tab("/")
  click_along(tab, "5,40 15,50 6,42")
  expect attributes(tab, ".other-bend") == "5,40" and attributes(tab, ".new-bend") == "6,42"
  expect advice_text(tab).contains("2.2 cm apart")
}

test "glass takes the color of its stroke" {
  tab = open_tab("/")
  click_along(tab, "10,14")
  expect attributes(tab, "#board .front", names: "stroke") == "#ffa92e"
}

// Which coat of the black glass is on top at a spot, once Escape has cleared the preview away.
fn coat_at(tab: BrowserTab, x: F64, y: F64) -> Text {
  tab.point_at(css("#board"), x, y)
  tab.press("escape")
  wait(200ms)
  ["rear", "gap", "casing"].filter(it => tab.count(css(".{it}:hover")) == 1).join(" ")
}

test "black stretches 1 cm apart have a gap between them, and one behind lit glass still shows" {
  tab = open_tab("/")
  click_along(tab, "5,50 64,50 60,51 8,51")
  expect [50.0, 50.5, 51.0].map(y => coat_at(tab, 30.0, y)) == ["rear", "gap", "rear"]

  click_along(tab, "36,69 36,57 36,69")
  expect coat_at(tab, 36.63, 62.0) == "casing"
}

test "a sign with every stroke lit stays dark until the tube is brought to electrode B" {
  tab = open_tab("/?words=L")
  click_along(tab, "14,22 6,22 6,6")
  expect advice_text(tab).starts_with("Every stroke is lit.") and tab.count(css("#neon")) == 0
  click_along(tab, "14,22")
  expect is_lit(tab)
  expect award(tab) == "1 of 3 stars"
}

test "a jump that runs on under B doesn't stop there, even with every stroke lit" {
  set_time_limit(120s)
  tab = open_tab("/?sheet")
  draw_along(tab, "10,10 30,10 30,30")
  play_as(tab, "Hook")
  expect electrodes(tab) == "10 10, 30 10"
  click_along(tab, "30,10 30,30 30,4")
  expect not is_lit(tab) and total(tab) == "$30.00"
  expect advice_text(tab) == "Every stroke is lit. Bring the tube to electrode B to switch on."
  tab.click("Undo")
  expect total(tab) == "$2.00"
  click_along(tab, "30,10")
  expect is_lit(tab) and total(tab) == "$24.00"
}
