// Edit, and what it may do to the sheet and the shelf.
import json
import test_tabs { BrowserTab, css, open_tab }
import ./draft { SavedDraft }
import ./playing {
  click_along, draw_along, draw_zed, electrodes, finish_zed, lay_out, lines_shown, play_as, prices,
  shelved, stock, strokes_drawn,
}
import ./samples { drawn_sign, ell_path, star_path, zed_path }

with test_tabs

fn shelve_zed() -> BrowserTab {
  tab = open_tab("/")
  draw_zed(tab)
  tab
}

fn erase_zed(tab: BrowserTab) {
  tab.click("Erase")
  draw_along(tab, "25,10 25,25 25,40")
}

fn will_replace_zed(tab: BrowserTab) -> Bool {
  tab.texts(css("#replaces")) == ["This will replace Zed on your shelf."]
}

fn on_the_sheet(tab: BrowserTab) -> (Int, Text, Bool) {
  (strokes_drawn(tab), tab.value("Name"), tab.count(css("#replaces")) == 1)
}

test "Edit is one step of Undo, which brings back the drawing and its name" {
  tab = open_tab("/?sheet")
  stock(tab, [drawn_sign(star_path, "Star")])
  lay_out(tab, zed_path)
  tab.type("Name", "Zed")
  tab.click("Edit Star")
  tab.click("Replace")
  expect on_the_sheet(tab) == (15, "Star", true)
  tab.click("Undo")
  expect on_the_sheet(tab) == (3, "Zed", false)
  tab.click("Redo")
  tab.reload()
  expect on_the_sheet(tab) == (15, "Star", true)
}

test "an Edit replaces its sign in place, but not once the sheet has been cleared or played" {
  set_time_limit(120s)
  tab = open_tab("/")
  stock(tab, [drawn_sign(zed_path, "Zed"), drawn_sign(star_path, "Star")])
  tab.click("Edit Zed")
  draw_along(tab, "40,40 60,40")
  play_as(tab, "Longer")
  expect shelved(tab) == ["Longer 0", "Star 0"] and electrodes(tab) == "10 40, 60 40"

  tab.back()
  draw_along(tab, "60,40 70,50")
  play_as(tab, "Longest")
  tab.click("Edit Star")
  tab.click("Clear")
  draw_along(tab, "10,10 20,20")
  play_as(tab, "Dash")
  expect shelved(tab) == ["Longer 0", "Star 0", "Longest 0", "Dash 0"]
}

test "an Edit that turns one sign into another of mine leaves one, in the earlier place" {
  set_time_limit(120s)
  tab = open_tab("/?sheet")
  draw_along(tab, "10,10 40,10")
  play_as(tab, "Bar")
  click_along(tab, "40,10")
  for (path, name) in [(ell_path, "Ell"), ("10,10 40,10 40,40", "Hook")] {
    for label in ["Draw your own", "Clear"] { tab.click(label) }
    draw_along(tab, path)
    play_as(tab, name)
  }

  for label in ["Edit Hook", "Erase"] { tab.click(label) }
  draw_along(tab, "40,25")
  tab.click("Play it")
  expect shelved(tab) == ["Hook 3", "Ell 0"]
}

test "Edit forgets that an electrode was placed, if it's at its usual corner" {
  set_time_limit(120s)
  tab = open_tab("/?sheet")
  draw_along(tab, zed_path)
  tab.click("Place A")
  draw_along(tab, "10,40")
  play_as(tab, "Zed")
  for label in ["Draw your own", "Move"] { tab.click(label) }
  draw_along(tab, "10,40 15,40")
  expect electrodes(tab) == "15 40, 40 10"

  for label in ["Undo", "Edit Zed", "Move"] { tab.click(label) }
  draw_along(tab, "10,40 15,40")
  expect electrodes(tab) == "10 10, 40 10"
}

test "a sign that's renamed shows its name as typed, and keeps its best" {
  set_time_limit(120s)
  tab = finish_zed()
  tab.click("Edit Zed")
  play_as(tab, "<b>Jo & Zoë?</b>")
  expect shelved(tab) == ["<b>Jo & Zoë?</b> 3"] and prices(tab) == ["$4.00", "$4.00", "$4.00"]
}

test "erasing every stroke ends an Edit, so the next drawing leaves the sign on the shelf" {
  set_time_limit(120s)
  tab = shelve_zed()
  tab.click("Edit Zed")
  expect will_replace_zed(tab)
  erase_zed(tab)
  expect tab.count(css("#replaces")) == 0

  tab.click(css(".name", text: "Heart"))
  tab.reload()
  tab.click("Draw your own")
  draw_along(tab, ell_path)
  play_as(tab, "Ell")
  expect prices(tab) == ["$0.00", "$19.00"] and shelved(tab) == ["Zed 0", "Ell 0"]
}

test "undoing the last erase brings back the stroke and the Edit" {
  set_time_limit(120s)
  tab = shelve_zed()
  tab.click("Edit Zed")
  erase_zed(tab)
  tab.click("Undo")
  expect lines_shown(tab) == "10,40 40,40" and will_replace_zed(tab)

  tab.click("Pen")
  draw_along(tab, "10,40 10,10")
  tab.click("Play it")
  expect electrodes(tab) == "10 40, 40 40" and prices(tab) == ["$0.00", "$34.00"]
  expect shelved(tab) == ["Zed 0"]
}

test "a blank sheet that was saved in the middle of an Edit opens with none" {
  set_time_limit(120s)
  tab = shelve_zed()
  tab.click("Edit Zed")
  var saved = json.decode<SavedDraft>(tab.stored(:local, "draft") else "")
  saved.strokes = []
  tab.store(:local, "draft", json.encode(saved))
  tab.reload()
  draw_along(tab, ell_path)
  play_as(tab, "Ell")
  expect shelved(tab) == ["Zed 0", "Ell 0"]
}

fn is_asking(tab: BrowserTab) -> Bool { tab.is_visible("Replace your drawing?") }

fn draw_the_ell(tab: BrowserTab) {
  tab.click("Draw your own")
  tab.click("Clear")
  draw_along(tab, ell_path)
  tab.type("Name", "Ell")
}

fn has_the_ell(tab: BrowserTab) -> Bool {
  lines_shown(tab) == "5,5 20,5; 20,5 20,20" and tab.value("Name") == "Ell"
}

test "Edit asks before it replaces a drawing that isn't on the shelf" {
  set_time_limit(120s)
  tab = shelve_zed()
  draw_the_ell(tab)
  tab.click("Edit Zed")
  expect is_asking(tab)
  tab.click("Cancel")
  expect has_the_ell(tab) and not will_replace_zed(tab)
  tab.click("Undo")
  expect lines_shown(tab) == "5,5 20,5"
  tab.click("Redo")

  tab.click(css(".name", text: "Heart"))
  tab.click("Edit Zed")
  tab.click("Cancel")
  expect tab.address() == "/?sign=heart"
  tab.click("Edit Zed")
  tab.click("Replace")
  expect strokes_drawn(tab) == 3 and tab.value("Name") == "Zed" and will_replace_zed(tab)
  tab.click("Undo")
  expect has_the_ell(tab) and not will_replace_zed(tab)
}

test "after Edit and Play it, Undo brings back the earlier drawing under the edited sign's name" {
  set_time_limit(120s)
  tab = shelve_zed()
  draw_the_ell(tab)
  for label in ["Edit Zed", "Replace", "Play it", "Draw your own", "Undo"] { tab.click(label) }
  expect lines_shown(tab) == "5,5 20,5; 20,5 20,20" and on_the_sheet(tab) == (2, "Zed", false)
  tab.click("Play it")
  expect shelved(tab) == ["Zed 0", "Zed 0"]
}

test "Edit doesn't ask about a sheet that's empty or on the shelf, under any name" {
  set_time_limit(120s)
  tab = shelve_zed()
  tab.click("Edit Zed")
  expect will_replace_zed(tab) and not is_asking(tab)
  tab.click("Clear")
  tab.click("Edit Zed")
  expect will_replace_zed(tab) and not is_asking(tab)
  tab.type("Name", "Zorro")
  tab.click("Edit Zed")
  expect tab.value("Name") == "Zed" and not is_asking(tab)
}

test "Edit asks once an electrode or a color has changed, and declining keeps the Edit under way" {
  set_time_limit(120s)
  tab = shelve_zed()
  tab.click("Edit Zed")
  if each(true, false) {
    tab.click("Place B")
    draw_along(tab, "40,10")
  } else {
    tab.click("Erase")
    draw_along(tab, "25,25")
    tab.click("blue")
    draw_along(tab, "10,40 40,10")
  }

  before = tab.stored(:local, "draft")
  tab.click("Edit Zed")
  expect is_asking(tab)

  // The sheet's keys mustn't reach it through the question.
  tab.press("ctrl+z")
  tab.press("escape")
  expect not is_asking(tab) and will_replace_zed(tab) and tab.stored(:local, "draft") == before
}

test "on a phone, agreeing brings the sheet into view" {
  set_time_limit(120s)
  tab = shelve_zed()
  draw_the_ell(tab)
  tab.resize(390, 800)
  if each(true, false) { tab.click(css(".name", text: "Heart")) }
  tab.scroll_by(css("main"), 0.0, 2000.0)
  tab.click("Edit Zed")
  tab.click("Replace")
  box = tab.bounding_box(css("#sheet"))
  expect box.y >= 0.0 and box.y + box.height <= 800.0
}
