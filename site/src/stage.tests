// The moment when a sign is finished, and the board gives way to the neon.
import test_tabs { BrowserTab, css, open_blank_tab, wait }
import ./design { points }
import ./playing { lay_out, play_as, prices }

with test_tabs

fn open_phone(width: Int, height: Int) -> BrowserTab {
  tab = open_blank_tab()
  tab.add_touch_screen()
  tab.resize(width, height)
  tab
}

fn tap_along(tab: BrowserTab, path: Str) {
  for spot in points(path) {
    tab.finger_down(css("#board"), F64(spot.x), F64(spot.y))
    tab.finger_up()
  }
}

fn is_switched_on(tab: BrowserTab) -> Bool {
  tab.count(css("#neon")) == 1 and tab.texts(css(".power")) == ["Switch off"]
}

test "a tap that finishes a sign where its switch appears leaves it on, and the next turns it off" {
  set_time_limit(120s)
  end = each("70,5", "60,5")
  tab = open_phone(390, 800)
  tab.visit("/?sheet")
  lay_out(tab, "10,40 40,60 {end}")
  play_as(tab, "Tick")
  tap_along(tab, "40,60 {end}")
  wait(1s)
  expect is_switched_on(tab) and prices(tab)[0] == "$2.00"
  tab.tap("Switch off")
  expect tab.count(css("#neon")) == 0 and tab.is_visible("Switch on")
}
