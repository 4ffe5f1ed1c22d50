// Steps and questions that the page tests share.
import test_tabs { BrowserTab, css }
import ./design { points }

// Moves the pointer through each point of a path such as "10,14 15,9".
pub fn point_along(tab: BrowserTab, path: Str) {
  for spot in points(path) { tab.point_at(css("#board"), F64(spot.x), F64(spot.y)) }
}

pub fn click_along(tab: BrowserTab, path: Str) {
  for pair in path.words() {
    point_along(tab, pair)
    tab.pointer_down()
    tab.pointer_up()
  }
}

// Some attributes of one element, joined by commas.
pub fn drawn(tab: BrowserTab, selector: Str, names: Str = "cx cy") -> Text {
  names.words().list().map(name => tab.attribute(css(selector), name) else "?").join(",")
}

// How many stretches are drawn on the front, and how many on the rear.
pub fn layers(tab: BrowserTab) -> (Int, Int) {
  (tab.count(css("#board .front")), tab.count(css("#board .rear")))
}

pub fn advice_text(tab: BrowserTab) -> Text { tab.texts(css("#advice")).join("") }
