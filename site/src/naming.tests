import test_tabs { css, open_tab, role }
import ./playing {
  award, click_along, draw_along, draw_zed, electrodes, is_lit, lay_out, play_as, prices,
  strokes_drawn,
}
import ./samples { dashes, star_path, sun, zed_path }

with test_tabs

test "a drawn sign plays as a picture does, and keeps its tube" {
  set_time_limit(120s)
  tab = open_tab("/")
  draw_zed(tab)
  expect prices(tab) == ["$0.00", "$4.00"] and electrodes(tab) == "10 10, 40 40"
  click_along(tab, "40,10 10,40 40,40")
  expect is_lit(tab) and award(tab) == "3 of 3 stars"
  tab.click("Start over")
  tab.reload()
  tab.click("My best")
  expect prices(tab) == ["$4.00", "$4.00", "$4.00"] and tab.title() == "Zed · One Tube Flamingo"
}

test "hints alone light a star, at the master's price" {
  set_time_limit(120s)
  tab = open_tab("/?sheet")
  draw_along(tab, star_path)
  expect tab.texts(css("#count")) == ["15 of 80 strokes"] and electrodes(tab) == "11 31, 69 31"
  play_as(tab, "Star")
  for _ in 0..25 { tab.press("h") }
  expect tab.is_visible("You matched the master's price.")
}

test "Play it says what's wrong, and leaves the drawing" {
  set_time_limit(120s)
  tab = open_tab("/?sheet")
  play_as(tab, "Nothing")
  expect tab.texts(role(:alert)) == ["A sign needs at least one stroke."]
  draw_along(tab, zed_path)
  expect tab.count(role(:alert)) == 0
  play_as(tab, "   ")
  expect tab.texts(role(:alert)) == ["A sign needs a name of 1 to 20 characters."]
  tab.click("Place A")
  draw_along(tab, "40,10")
  play_as(tab, "Zed")
  expect tab.texts(role(:alert)) == ["A and B have to be on different corners."]
  expect strokes_drawn(tab) == 3

  lay_out(tab, sun(24))
  play_as(tab, "Sun")
  expect tab.texts(role(:alert)) == ["The master can't finish this drawing with one tube."]
  expect strokes_drawn(tab) == 24
}

test "the name survives Undo, Clear and a reload" {
  tab = open_tab("/?sheet")
  lay_out(tab, zed_path)
  tab.type("Name", "Ze")
  tab.click("Clear")
  expect tab.value("Name") == "Ze"
  tab.type("Name", "Zed")
  tab.click("Undo")
  tab.reload()
  expect strokes_drawn(tab) == 3 and tab.value("Name") == "Zed"
}

test "the largest drawing opens, and a phone shows all of it" {
  set_time_limit(120s)
  tab = open_tab("/?sheet")
  tab.resize(390, 800)
  lay_out(tab, dashes(80))
  play_as(tab, "W".repeat(20))
  expect tab.texts(css("#lit")) == ["0 of 80 strokes lit"] and tab.is_visible("The master's price")
  expect tab.bounding_box(css("#board")).width <= 390.0 and not tab.is_visible("Slide the pattern")
  expect not tab.overflows_horizontally(css("html"))
}
