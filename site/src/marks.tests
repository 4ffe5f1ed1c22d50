import test_tabs { BrowserTab, css, open_tab, wait }
import ./playing { advice_text, attributes, layers, move_by }

with test_tabs

// An N, whose tube has gone behind from A at 6,22 to a bend at 4,14, and on to its tip at 11,14.
fn open_bent_sign() -> BrowserTab {
  tab = open_tab("/?words=N")
  move_by(tab, -2, -8)
  move_by(tab, 7, 0)
  tab
}

const bends_and_corners = [(4, 14), (11, 14), (6, 22), (6, 6), (16, 22), (16, 6)]

table gap_under_3_cm(dx: Int, dy: Int) -> Str? {
  0 | 0 => "0.0"
  0 | 1 => "1.0"
  1 | 1 => "1.4"
  0 | 2 => "2.0"
  1 | 2 => "2.2"
  2 | 2 => "2.8"
  _ | _ => none
}

test "all round a bend, the tip and a corner, both bends are marked just when they're too close" {
  set_time_limit(120s)
  tab = open_bent_sign()
  y = each(3..18)
  for x in 1..=14 {
    // There's no new bend at the tip or straight on from it, and a corner has room for its own.
    is_fair = (y == 14 and x >= 11) or (x, y) == (6, 6)
    crowded = bends_and_corners.filter_map(((other_x, other_y)) => {
      (dx, dy) = ((x - other_x).abs(), (y - other_y).abs())
      gap_under_3_cm(min(dx, dy), max(dx, dy)).map(gap => ("{other_x},{other_y}", gap))
    })

    move_by(tab, x - 11, y - 14)
    if not is_fair and crowded is [(other, gap)] {
      expect attributes(tab, ".new-bend") == "{x},{y}" and attributes(tab, ".other-bend") == other
      expect attributes(tab, ".room", names: "cx cy r") == "{other},3"
      expect advice_text(tab).contains("would be {gap} cm apart")
      expect attributes(tab, ".tip") == "11,14" and layers(tab) == (0, 2)
    } else {
      expect tab.count(css(".crowded")) == 0
    }

    // This puts the tube back, and clears any marks.
    was_moved = attributes(tab, ".tip") != "11,14"
    tab.press("ctrl+z")
    if not was_moved { tab.press("ctrl+shift+z") }
    expect attributes(tab, ".tip") == "11,14" and tab.count(css(".fault")) == 0
  }
}

test "both marks are drawn on top of all else, and are big enough to see on a phone" {
  tab = open_bent_sign()
  tab.resize(360, 740)
  move_by(tab, -3, 8)
  for name in ["new-bend", "other-bend"] {
    mark = css("#board > :last-child .{name}")
    expect tab.is_visible(mark) and tab.bounding_box(mark).width >= 10.0
  }
}

type Change = hint | start_over | another_sign | another_tab

test "the marks go when the tube that they're about does" {
  tab = open_bent_sign()
  move_by(tab, 0, 1)
  expect tab.count(css(".crowded")) == 2
  match Change.all[each(0..4)] {
    :hint => tab.click("Hint")
    :start_over => tab.click("Start over")
    :another_sign => tab.click(css(".name", text: "Heart"))
    :another_tab => open_tab("/?words=N").click("Undo")
  }

  wait(1s)
  expect tab.count(css(".crowded")) == 0
}
