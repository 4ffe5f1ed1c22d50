import json
import test_tabs { BrowserTab, css, open_tab }
import ./link
import ./playing {
  click_along, draw_along, draw_zed, lay_out, layers, place_on_zed, play_as, prices, shelved,
}
import ./samples { drawn_sign, star_path, sun, zed_path }

with test_tabs

fn finish_zed() -> BrowserTab {
  tab = open_tab("/")
  tab.click("Hint")
  draw_zed(tab)
  click_along(tab, "40,10 10,40 40,40")
  tab
}

fn stock(tab: BrowserTab, signs: [Drawn]) {
  tab.store(:local, "my_signs", json.encode(SavedSigns { codes: signs.map(it => link.write(it)) }))
}

test "a sign that's played goes on the shelf, and has its stars after a reload" {
  set_time_limit(120s)
  tab = finish_zed()
  tab.reload()
  expect shelved(tab) == ["Zed 3"] and tab.count(css("nav li line")) == 3
  tab.visit("/?sign=heart")
  expect shelved(tab) == ["Zed 3"] and tab.is_visible("My signs")
  tab.click(css(".name", text: "Zed"))
  expect tab.is_visible("It's lit!") and tab.texts(css("[aria-current] .name")) == ["Zed"]
}

test "the same strokes and electrodes are the same sign, and a picture's name isn't the picture" {
  set_time_limit(120s)
  tab = finish_zed()
  tab.click("Draw your own")
  tab.click("Clear")
  tab.click("blue")
  draw_along(tab, "40,40 10,40 40,10 10,10")
  place_on_zed(tab)
  play_as(tab, "Flamingo")
  expect prices(tab) == ["$4.00", "$4.00", "$4.00"] and shelved(tab) == ["Flamingo 3"]
  expect tab.count(css("#neon .gas [stroke='#2cb9ff']")) == 3
  expect tab.count(css("[aria-current]")) == 1 and tab.count(css("nav .earned")) == 3

  tab.visit("/")
  expect layers(tab).0 + layers(tab).1 == 1 and not tab.is_visible("Your best")
}

test "a sign with other electrodes shares no progress, even under the same name" {
  set_time_limit(120s)
  tab = finish_zed()
  tab.click("Draw your own")
  lay_out(tab, zed_path)
  play_as(tab, "Zed")
  expect layers(tab) == (0, 0) and not tab.is_visible("Your best")
  expect shelved(tab) == ["Zed 3", "Zed 0"]
}

test "a saved sign that the master can't finish is left out" {
  set_time_limit(120s)
  tab = open_tab("/")
  stock(tab, [
    drawn_sign(zed_path, "Zed"),
    drawn_sign(sun(24), "Sun"),
    drawn_sign(star_path, "Star"),
  ])
  tab.reload()
  expect shelved(tab) == ["Zed 0", "Star 0"]
}

test "a tab that hasn't heard of another's sign doesn't lose it" {
  (first, second) = (open_tab("/?sheet"), open_tab("/?sheet"))
  lay_out(first, zed_path)
  star = SavedSigns { codes: [link.write(drawn_sign(star_path, "Star"))] }
  first.store(:local, "my_signs", json.encode(star), is_heard: false)
  play_as(first, "Zed")
  expect shelved(first) == ["Star 0", "Zed 0"] and shelved(second) == ["Star 0", "Zed 0"]
}
