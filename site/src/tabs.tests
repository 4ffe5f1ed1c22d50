// The drawing sheet, when it's open in two tabs.
import test_tabs { css, open_tab }
import ./playing { draw_along, draw_zed, electrodes, lines_shown }
import ./samples { ell_path, zed_path }

with test_tabs

test "a name that's typed in another tab arrives and leaves Undo, but a stroke there ends it" {
  set_time_limit(120s)
  first = open_tab("/?sheet")
  draw_along(first, zed_path)
  first.click("Move")
  draw_along(first, "40,10 50,14")
  second = open_tab("/")
  second.click("Draw your own")
  second.type("Name", "x")
  expect first.value("Name") == "x" and first.is_enabled("Undo")

  first.click("Undo")
  expect lines_shown(first) == "10,10 40,10; 40,10 10,40; 10,40 40,40"
  expect electrodes(first) == "10 40, 40 10" and first.value("Name") == "x"
  expect first.is_enabled("Undo") and first.is_enabled("Redo")

  draw_along(second, "60,60 70,60")
  expect first.is_disabled("Undo") and first.is_disabled("Redo")
}

test "Play it in another tab leaves the Undo that brings back what Edit replaced" {
  set_time_limit(120s)
  first = open_tab("/")
  draw_zed(first)
  first.click("Draw your own")
  first.click("Clear")
  draw_along(first, ell_path)
  first.click("Edit Zed")
  first.click("Replace")
  second = open_tab("/?sheet")
  second.click("Play it")
  expect first.count(css("#replaces")) == 0 and first.is_enabled("Undo")
  first.click("Undo")
  expect lines_shown(first) == "5,5 20,5; 20,5 20,20"
}
