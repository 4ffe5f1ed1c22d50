import test_tabs { BrowserTab, css, open_blank_tab, open_tab }
import ./playing {
  advice_text, aim_text, attributes, click_along, draw_along, electrodes, lay_out, open_phone,
  press_keys, stretches_bent, strokes_drawn,
}
import ./samples { dashes, star_path, zed_path }

with test_tabs

const ends = "x1 y1 x2 y2"

// How many strokes end at a point.
fn meeting_at(tab: BrowserTab, x: Int, y: Int) -> Int {
  tab.count(css(".stroke[x1='{x}'][y1='{y}'], .stroke[x2='{x}'][y2='{y}']"))
}

test "a drawing and its electrodes survive a reload, with the pen lifted" {
  set_time_limit(120s)
  tab = open_tab("/")
  tab.click("Draw your own")
  expect tab.texts(css("[aria-current]")) == ["Draw your own"]
  draw_along(tab, zed_path)
  expect strokes_drawn(tab) == 3 and electrodes(tab) == "10 40, 40 10"
  expect attributes(tab, ".pen") == "40,40"

  tab.click("Place A")
  draw_along(tab, "25,10 11,11")
  tab.click("green")
  draw_along(tab, "60,60 70,60")
  tab.reload()
  expect strokes_drawn(tab) == 4 and electrodes(tab) == "10 10, 70 60"
  expect attributes(tab, ".stroke[x1='60']", names: "stroke") == "#35d97a"
  expect tab.count(css(".pen")) == 0
}

test "a stroke that splits another is one step of Undo, and so are Clear and Erase" {
  set_time_limit(120s)
  tab = open_tab("/?sheet")
  draw_along(tab, "10,10 30,15; 20,5 20,30")
  expect strokes_drawn(tab) == 4 and meeting_at(tab, 20, 13) == 4
  tab.click("Undo")
  expect attributes(tab, ".stroke", names: ends) == "10,10,30,15"
    and attributes(tab, ".pen") == "20,5"
  tab.press("ctrl+shift+z")
  tab.click("Clear")
  expect strokes_drawn(tab) == 0
  tab.press("ctrl+z")
  expect strokes_drawn(tab) == 4

  tab.click("Clear")
  draw_along(tab, "10,10 40,21; 25,30 25,16")
  expect meeting_at(tab, 25, 16) == 3
  tab.click("Erase")
  draw_along(tab, "60,60 25,24")
  expect strokes_drawn(tab) == 2 and meeting_at(tab, 25, 16) == 2
  for left in [3, 1, 0, 4] {
    tab.click("Undo")
    expect strokes_drawn(tab) == left and tab.count(css(".pen")) == 0
  }
}

test "a refused stroke is explained and marked, and leaves the drawing and the pen" {
  tab = open_tab("/?sheet")
  draw_along(tab, "10,10 40,10; 12,4 12,20")
  expect advice_text(tab).ends_with("corners would be 2.0 cm apart, and they need 3 cm.")
  expect attributes(tab, ".other-bend") == "10,10" and attributes(tab, ".new-bend") == "12,10"
  expect strokes_drawn(tab) == 1 and attributes(tab, ".pen") == "12,4"

  draw_along(tab, "; 20,10 50,10")
  expect advice_text(tab).starts_with("The marked stroke is in the way.")
  expect attributes(tab, ".obstacle", names: ends) == "10,10,40,10" and strokes_drawn(tab) == 1
  draw_along(tab, "20,30")
  expect strokes_drawn(tab) == 3 and tab.count(css(".fault")) == 0
}

test "on a sheet with 78 strokes, one that crosses another is refused" {
  tab = open_tab("/?sheet")
  lay_out(tab, "{dashes(77)}; 10,76 40,76")
  draw_along(tab, "20,73 20,79")
  expect advice_text(tab) == "That would make 81 strokes, and a sign can have 80."
  expect strokes_drawn(tab) == 78
}

test "the keyboard alone can draw, lift the pen, place an electrode and erase" {
  tab = open_tab("/?sheet")
  tab.focus(css("#sheet"))
  press_keys(tab, "left enter up up shift+right space escape right enter down enter")
  expect meeting_at(tab, 35, 40) == 1 and meeting_at(tab, 36, 30) == 1 and strokes_drawn(tab) == 2
  expect aim_text(tab) == "41 across, 35 down: a corner."
  tab.press_in("Place A", "enter")
  tab.press_in(css("#sheet"), "enter")
  expect electrodes(tab) == "41 35, 41 30"

  tab.press_in("Erase", "enter")
  tab.press_in(css("#sheet"), "left")
  expect aim_text(tab) == "The stroke from 35 across, 40 down to 36 across, 30 down."
  tab.press("enter")
  expect attributes(tab, ".stroke", names: ends) == "41,30,41,35"
}

test "on a phone, the sheet and its tools fit, and a tap draws but a pinch doesn't" {
  tab = open_phone("/?sheet")
  sheet = css("#sheet")
  tab.finger_down(sheet, 40.0, 10.0, finger: 3)
  tab.cancel_touch()
  click_along(tab, "1,1 79,79", on: :sheet, with_a: :finger)

  tab.finger_down(sheet, 60.0, 10.0)
  tab.finger_down(sheet, 10.0, 60.0, finger: 2)
  tab.finger_up(finger: 2)
  tab.finger_up()
  expect attributes(tab, ".stroke", names: ends) == "1,1,79,79"
  expect not tab.overflows_horizontally(css("html"))
  for box in tab.bounding_boxes(css("#sheet, button, input")) {
    expect box.x >= 0.0 and box.x + box.width <= 390.0
  }
}

test "keys on the sheet don't reach the tube" {
  tab = open_tab("/")
  tab.click("Hint")
  tab.click("Draw your own")
  press_keys(tab, "ctrl+z h h")
  tab.back()
  expect stretches_bent(tab) == 1
}

test "a saved drawing that's damaged gives a clear sheet" {
  tab = open_tab("/?sheet")
  lay_out(tab, star_path)
  text = tab.stored(:local, "draft") else ""
  tab.reload()
  expect strokes_drawn(tab) == 15
  tab.store(:local, "draft", each(text[..40], text.replace("69", "80"), text.replace("58", "23")))
  tab.reload()
  expect strokes_drawn(tab) == 0
}
