// Edit, and what it may do to the sheet and the shelf.
import json
import test_tabs { BrowserTab, css, open_tab }
import ./draft { SavedDraft }
import ./playing { draw_along, draw_zed, electrodes, lines_shown, play_as, prices, shelved }
import ./samples { ell_path }

with test_tabs

fn shelve_zed() -> BrowserTab {
  tab = open_tab("/")
  draw_zed(tab)
  tab
}

fn erase_zed(tab: BrowserTab) {
  tab.click("Erase")
  draw_along(tab, "25,10 25,25 25,40")
}

fn will_replace_zed(tab: BrowserTab) -> Bool {
  tab.texts(css("#replaces")) == ["This will replace Zed on your shelf."]
}

test "erasing every stroke ends an Edit, so the next drawing leaves the sign on the shelf" {
  set_time_limit(120s)
  tab = shelve_zed()
  tab.click("Edit Zed")
  expect will_replace_zed(tab)
  erase_zed(tab)
  expect tab.count(css("#replaces")) == 0

  tab.click(css(".name", text: "Heart"))
  tab.reload()
  tab.click("Draw your own")
  draw_along(tab, ell_path)
  play_as(tab, "Ell")
  expect prices(tab) == ["$0.00", "$19.00"] and shelved(tab) == ["Zed 0", "Ell 0"]
}

test "undoing the last erase brings back the stroke and the Edit" {
  set_time_limit(120s)
  tab = shelve_zed()
  tab.click("Edit Zed")
  erase_zed(tab)
  tab.click("Undo")
  expect lines_shown(tab) == "10,40 40,40" and will_replace_zed(tab)

  tab.click("Pen")
  draw_along(tab, "10,40 10,10")
  tab.click("Play it")
  expect electrodes(tab) == "10 40, 40 40" and prices(tab) == ["$0.00", "$34.00"]
  expect shelved(tab) == ["Zed 0"]
}

test "a blank sheet that was saved in the middle of an Edit opens with none" {
  set_time_limit(120s)
  tab = shelve_zed()
  tab.click("Edit Zed")
  var saved = json.decode<SavedDraft>(tab.stored(:local, "draft") else "")
  saved.strokes = []
  tab.store(:local, "draft", json.encode(saved))
  tab.reload()
  draw_along(tab, ell_path)
  play_as(tab, "Ell")
  expect shelved(tab) == ["Zed 0", "Ell 0"]
}
