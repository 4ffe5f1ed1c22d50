import json
import test_tabs { BrowserTab, css, open_tab }
import ./link
import ./playing {
  draw_along, electrodes, finish_zed, is_lit, lay_out, layers, place_on_zed, play_as, prices,
  shelved, stock, stretches_bent, strokes_drawn,
}
import ./samples { drawn_sign, star_path, sun, zed_path }

with test_tabs

test "a sign that's played goes on the shelf, and has its stars after a reload" {
  set_time_limit(120s)
  tab = finish_zed()
  tab.reload()
  expect shelved(tab) == ["Zed 3"] and tab.count(css("nav li line")) == 3
  tab.visit("/?sign=heart")
  expect shelved(tab) == ["Zed 3"] and tab.is_visible("My signs")
  tab.click(css(".name", text: "Zed"))
  expect is_lit(tab) and tab.texts(css("[aria-current] .name")) == ["Zed"]
}

test "the same strokes and electrodes are the same sign, and a picture's name isn't the picture" {
  set_time_limit(120s)
  tab = finish_zed()
  tab.click("Draw your own")
  tab.click("Clear")
  tab.click("blue")
  draw_along(tab, "40,40 10,40 40,10 10,10")
  place_on_zed(tab)
  play_as(tab, "Flamingo")
  expect prices(tab) == ["$4.00", "$4.00", "$4.00"] and shelved(tab) == ["Flamingo 3"]
  expect tab.count(css("#neon .gas [stroke='#2cb9ff']")) == 3
  expect tab.count(css("[aria-current]")) == 1 and tab.count(css("nav .earned")) == 3

  tab.visit("/")
  expect stretches_bent(tab) == 1 and not tab.is_visible("Your best")

  tab.click("Edit Flamingo")
  draw_along(tab, "40,40 40,60")
  tab.click("Play it")
  expect layers(tab) == (0, 0) and not tab.is_visible("Your best")
  expect electrodes(tab) == "10 10, 40 40" and shelved(tab) == ["Flamingo 0"]
}

test "a sign with other electrodes shares no progress, even under the same name" {
  set_time_limit(120s)
  tab = finish_zed()
  tab.click("Draw your own")
  lay_out(tab, zed_path)
  play_as(tab, "Zed")
  expect layers(tab) == (0, 0) and not tab.is_visible("Your best")
  expect shelved(tab) == ["Zed 3", "Zed 0"]
}

test "a saved sign that the master can't finish is left out" {
  set_time_limit(120s)
  tab = open_tab("/")
  stock(tab, [
    drawn_sign(zed_path, "Zed"),
    drawn_sign(sun(24), "Sun"),
    drawn_sign(star_path, "Star"),
  ])
  tab.reload()
  expect shelved(tab) == ["Zed 0", "Star 0"]

  // So it doesn't count as a copy of the sheet's drawing.
  lay_out(tab, sun(24))
  tab.click("Edit Zed")
  expect tab.is_visible("Replace your drawing?")
}

test "a tab that hasn't heard of another's sign doesn't lose it" {
  (first, second) = (open_tab("/?sheet"), open_tab("/?sheet"))
  lay_out(first, zed_path)
  star = SavedSigns { codes: [link.write(drawn_sign(star_path, "Star"))] }
  first.store(:local, "my_signs", json.encode(star), is_heard: false)
  play_as(first, "Zed")
  expect shelved(first) == ["Star 0", "Zed 0"] and shelved(second) == ["Star 0", "Zed 0"]
}

test "Delete asks first, and forgets the tubes, even of the sign that's open" {
  set_time_limit(120s)
  tab = finish_zed()
  if each(false, true) { tab.click("Start over") }
  tab.click("Delete Zed")
  tab.click("Cancel")
  expect shelved(tab) == ["Zed 3"] and tab.is_visible("Your best")

  tab.click("Delete Zed")
  tab.click("Delete")
  expect not tab.is_visible("My signs") and not tab.is_visible("Your best")
  expect layers(tab) == (0, 0) and tab.is_disabled("Undo") and tab.is_disabled("Redo")
  expect not (tab.stored(:local, "jobs") else "").contains("drawn:")
}

fn twelve_signs() -> List<Drawn> {
  List.filled_by(12, i => drawn_sign("10,10 {20 + i},10", "Sign {i}"))
}

test "twelve signs can each be reached, and leave the board its size" {
  set_time_limit(120s)
  tab = open_tab("/")
  tab.resize(each(1280, 390), 800)
  before = tab.bounding_box(css("#board"))
  stock(tab, twelve_signs())
  for i in 0..12 {
    tab.click(css(".name", text: "Sign {i}"))
    board = tab.bounding_box(css("#board"))
    expect tab.title() == "Sign {i} · One Tube Flamingo"
    expect (board.width, board.height) == (before.width, before.height)
  }

  tab.click("Edit Sign 11")
  expect strokes_drawn(tab) == 1 and not tab.overflows_horizontally(css("html"))
}

test "deleting one of twelve signs leaves the other eleven, with their stars" {
  set_time_limit(120s)
  tab = open_tab("/")
  stock(tab, twelve_signs())
  for i in 0..12 {
    tab.click(css(".name", text: "Sign {i}"))
    tab.click("Hint")
  }

  tab.click("Delete Sign 4")
  tab.click("Delete")
  tab.reload()
  expect shelved(tab) == [0, 1, 2, 3, 5, 6, 7, 8, 9, 10, 11].map(it => "Sign {it} 3")
}

// The gaps left of, above, right of and below the one thumbnail's lines, in percent of its size.
fn thumbnail_gaps(tab: BrowserTab) -> List<F64> {
  frame = tab.bounding_box(css("nav li svg"))
  var gaps: List<F64> = [100.0, 100.0, 100.0, 100.0]
  for box in tab.bounding_boxes(css("nav li line")) {
    (left, top) = (box.x - frame.x, box.y - frame.y)
    around = [left, top, frame.width - left - box.width, frame.height - top - box.height]
    for i, gap in around { gaps[i] = min(gaps[i], 100.0 * gap / frame.width) }
  }

  gaps
}

test "a thumbnail has its drawing in the middle, and nearly fills its space" {
  set_time_limit(120s)
  tab = open_tab("/?sheet")
  tab.resize(each(1280, 390), 800)
  draw_along(tab, "5,5 15,5 15,15 5,15 5,5")
  play_as(tab, "Square")
  expect thumbnail_gaps(tab).map(it => it.round()) == [5.0, 5.0, 5.0, 5.0]

  for (path, gaps) in [
    ("10,10 13,10", [5.0, 50.0, 5.0, 50.0]),
    ("79,70 79,79", [50.0, 5.0, 50.0, 5.0]),
    ("1,1 40,79", [27.0, 5.0, 27.0, 5.0]),
  ] {
    stock(tab, [drawn_sign(path, "Line")])
    expect thumbnail_gaps(tab).map(it => it.round()) == gaps
  }
}

test "on a phone, twelve signs leave the board and the sheet as high as they are with none" {
  set_time_limit(120s)
  (address, paper) = each(("/", css("#board")), ("/?sheet", css("#sheet")))
  tab = open_tab(address)
  tab.resize(390, 800)
  before = tab.bounding_box(paper)
  stock(tab, twelve_signs())
  expect shelved(tab).size == 12 and tab.bounding_box(paper) == before
  expect before.y + before.height <= 800.0 and not tab.overflows_horizontally(css("html"))

  strip = tab.bounding_box(css("nav section"))
  for part in tab.bounding_boxes(css("main, aside")) { expect not part.overlaps(strip) }
  for tool in tab.bounding_boxes(css("main button")) {
    expect tool.x >= 0.0 and tool.x + tool.width <= 390.0
  }

  expect not tab.overflows_horizontally(css("main"))
}

test "on a phone, a sign that's chosen or edited from under the board comes into view" {
  set_time_limit(120s)
  tab = open_tab("/")
  tab.resize(390, 800)
  stock(tab, twelve_signs())
  for (target, paper) in [
    (css(".name", text: "Sign 11"), css("#board")),
    ("Edit Sign 0", css("#sheet")),
    ("Edit Sign 7", css("#sheet")),
  ] {
    tab.scroll_by(css("main"), 0.0, 2000.0)
    tab.click(target)
    box = tab.bounding_box(paper)
    expect box.y >= 0.0 and box.y + box.height <= 800.0
  }
}
