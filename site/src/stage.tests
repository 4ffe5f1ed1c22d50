// The moment when a sign is finished, and the board gives way to the neon.
import test_tabs { BrowserTab, css, open_blank_tab, wait }
import ./design { points }
import ./draft { Draft }
import ./drawn { Drawn }
import ./geometry { Point, point }
import ./link
import ./playing { click_along, lay_out, open_phone, play_as, total }
import ./samples { sketched }

with test_tabs

fn is_switched_on(tab: BrowserTab) -> Bool {
  tab.count(css("#neon")) == 1 and tab.texts(css(".power")) == ["Switch off"]
}

test "a tap that finishes a sign where its switch appears leaves it on, and the next turns it off" {
  set_time_limit(120s)
  end = each("70,5", "60,5")
  tab = open_phone("/?sheet")
  lay_out(tab, "10,40 40,60 {end}")
  play_as(tab, "Tick")
  click_along(tab, "40,60 {end}", with_a: :finger)
  wait(1s)
  expect is_switched_on(tab) and total(tab) == "$2.00"
  tab.tap("Switch off")
  expect tab.count(css("#neon")) == 0 and tab.is_visible("Switch on")
}

// The address of a sign with one stroke, from A in the middle to B at `end`.
fn spoke_to(end: Point) -> Text {
  var sheet = Draft(sketched("40,40 {end.x},{end.y}"), name: "Spoke")
  sheet.place(:a, point(40, 40))
  sheet.place(:b, end)
  "/?drawn={link.write(Drawn.from_sheet(sheet))}"
}

// A browser also gives a tap to a button that's only near it, such as those under the board. A
// shaky tap finishes the sign before the finger lifts.
test "wherever B is, finishing by a steady or shaky tap leaves the page just as a hint would" {
  set_time_limit(240s)
  (width, height) = each((390, 800), (320, 700), (844, 390))
  slip = each(0.0, 2.0)
  tab = open_phone("/", width: width, height: height)
  for end in points("1,1 40,1 62,3 70,6 79,1 79,40 79,79 55,79 30,79 8,79 1,40") {
    tab.visit(spoke_to(end))
    tab.press("h")
    wanted = tab.screen()
    expect is_switched_on(tab)
    tab.press("ctrl+z")

    (x, y) = (F64(end.x), F64(end.y))
    tab.finger_down(css("#board"), x, y)
    if slip > 0.0 { tab.finger_move(css("#board"), x - slip, y) }
    tab.finger_up()
    expect is_switched_on(tab) and tab.screen() == wanted
  }
}

test "a tap on the board takes the focus from a field, and shows no ring" {
  tab = open_phone("/?sign=heart")
  tab.type("Your own words", "HI")
  click_along(tab, "30,5", with_a: :finger)
  expect tab.is_focused(css("#board")) and tab.count(css(":focus-visible")) == 0
}
