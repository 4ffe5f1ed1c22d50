// The drawing sheet, when it's open in two tabs.
import test_tabs { BrowserTab, css, open_tab }
import ./playing {
  draw_along, draw_zed, electrodes, lay_out, lines_shown, play_as, stock, strokes_drawn,
}
import ./samples { drawn_sign, ell_path, star_path, zed_path }

with test_tabs

test "two tabs draw on one sheet, and Undo can't erase the other's work" {
  (first, second) = (open_tab("/?sheet"), open_tab("/?sheet"))
  draw_along(first, "10,10 30,10")
  draw_along(second, "10,20 30,20")
  expect strokes_drawn(first) == 2 and strokes_drawn(second) == 2 and first.is_disabled("Undo")
}

test "a name that's typed in another tab arrives and leaves Undo, but a stroke there ends it" {
  set_time_limit(120s)
  first = open_tab("/?sheet")
  draw_along(first, zed_path)
  first.click("Move")
  draw_along(first, "40,10 50,14")
  second = open_tab("/")
  second.click("Draw your own")
  second.type("Name", "x")
  expect first.value("Name") == "x" and first.is_enabled("Undo")

  first.click("Undo")
  expect lines_shown(first) == "10,10 40,10; 40,10 10,40; 10,40 40,40"
  expect electrodes(first) == "10 40, 40 10" and first.value("Name") == "x"
  expect first.is_enabled("Undo") and first.is_enabled("Redo")

  draw_along(second, "60,60 70,60")
  expect first.is_disabled("Undo") and first.is_disabled("Redo")
}

test "Play it in another tab leaves the Undo that brings back what Edit replaced" {
  set_time_limit(120s)
  first = open_tab("/")
  draw_zed(first)
  first.click("Draw your own")
  first.click("Clear")
  draw_along(first, ell_path)
  first.click("Edit Zed")
  first.click("Replace")
  second = open_tab("/?sheet")
  second.click("Play it")
  expect first.count(css("#replaces")) == 0 and first.is_enabled("Undo")
  first.click("Undo")
  expect lines_shown(first) == "5,5 20,5; 20,5 20,20"
}

// Everything that another tab can do with a pink Z that's on the sheet and the shelf.
table Deed      | changes_the_drawing: Bool {
  rename        | false
  play          | false
  edit_it       | false
  edit_and_undo | false
  put_pen_down  | false
  pin_a         | false
  delete_it     | false
  draw          | true
  erase         | true
  move          | true
  place_a       | true
  place_b       | true
  clear         | true
  recolor       | true
  edit_another  | true
}

fn use_tool(tab: BrowserTab, tool: Str, path: Str) {
  tab.click(tool)
  draw_along(tab, path)
}

fn carry_out(tab: BrowserTab, deed: Deed) {
  match deed {
    :rename => tab.type("Name", "x")
    :play => play_as(tab, "Zed")
    :edit_it => tab.click("Edit Zed")
    :edit_and_undo => for label in ["Edit Zed", "Undo"] { tab.click(label) }
    :put_pen_down => use_tool(tab, "Pen", "60,60")
    :pin_a => use_tool(tab, "Place A", "10,40")
    :delete_it => for label in ["Delete Zed", "Delete"] { tab.click(label) }
    :draw => use_tool(tab, "Pen", "20,60 30,60")
    :erase => use_tool(tab, "Erase", "25,25")
    :move => use_tool(tab, "Move", "10,10 15,5")
    :place_a => use_tool(tab, "Place A", "10,10")
    :place_b => use_tool(tab, "Place B", "40,40")
    :clear => tab.click("Clear")
    :recolor => {
      stock(tab, [drawn_sign(zed_path, "Zed", tint: :blue)])
      for label in ["Edit Zed", "Replace"] { tab.click(label) }
    }
    :edit_another => tab.click("Edit Star")
  }
}

test "Undo and Redo last just until another tab changes the strokes, colors or electrodes" {
  set_time_limit(240s)
  deed = each(Deed.all)
  first = open_tab("/?sheet")
  stock(first, [drawn_sign(zed_path, "Zed"), drawn_sign(star_path, "Star")])

  // It's drawn backwards, so Edit puts its strokes in another order.
  lay_out(first, "40,40 10,40 40,10")
  draw_along(first, "40,10 10,10 5,5")
  first.click("Undo")

  carry_out(open_tab("/?sheet"), deed)
  expect first.is_disabled("Undo") == deed.changes_the_drawing
  expect first.is_disabled("Redo") == deed.changes_the_drawing
  if deed.changes_the_drawing { return }
  first.click("Undo")
  expect lines_shown(first) == "40,40 10,40; 10,40 40,10"
  for _ in 0..2 { first.click("Redo") }
  expect first.count(css(".stroke")) == 4
}
