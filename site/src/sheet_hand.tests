// Keys and presses on the drawing sheet. Dragging a corner is in move_tool.tests.
import test_tabs { css, open_tab }
import ./playing {
  aim_text, attributes, drag_along, draw_along, hold_along, lines_shown, point_along, press_keys,
  strokes_drawn,
}

with test_tabs

test "the sheet takes no key with Ctrl, Alt or Meta, and no right click" {
  tab = open_tab("/?sheet")
  point_along(tab, "20,20", on: :sheet)
  tab.right_click(css("#sheet"))
  expect tab.count(css(".pen")) == 0
  tab.hover("Pen")

  tab.focus(css("#sheet"))
  press_keys(tab, "ctrl+up alt+up meta+up")
  expect aim_text(tab) == ""
  tab.press("up")
  expect aim_text(tab) == "40 across, 35 down."
  press_keys(tab, "ctrl+enter alt+enter meta+enter")
  expect tab.count(css(".pen")) == 0
  tab.press("enter")
  expect attributes(tab, ".pen") == "40,35"
}

test "with the pen, a press that slides is one click, where it ends" {
  tab = open_tab("/?sheet")
  drag_along(tab, "10,10 30,30", on: :sheet)
  expect attributes(tab, ".pen") == "30,30" and strokes_drawn(tab) == 0
}

test "Escape lifts the pen only from the sheet, but lets go of a corner from anywhere" {
  tab = open_tab("/?sheet")
  draw_along(tab, "10,10 40,10")
  tab.press_in("Name", "escape")
  expect attributes(tab, ".pen") == "40,10"
  tab.press_in(css("#sheet"), "escape")
  expect tab.count(css(".pen")) == 0

  tab.click("Move")
  draw_along(tab, "40,10")
  expect attributes(tab, ".held") == "40,10"
  tab.press_in("Name", "escape")
  expect tab.count(css(".held")) == 0
}

test "with the pen, what would let go of a corner leaves the marks and a press that's under way" {
  tab = open_tab("/?sheet")
  draw_along(tab, "10,10 11,11")
  hold_along(tab, "30,30", on: :sheet)
  tab.press_in("Name", "escape")
  tab.press_in(css("#sheet"), "ctrl+z")
  expect tab.count(css(".fault")) == 1
  tab.pointer_up()
  expect lines_shown(tab) == "10,10 30,30"
}
