import random
import test_tabs { BrowserTab, css, open_tab }
import ./playing {
  aim_text, attributes, click_along, drag_along, hold_along, layers, nearly_a_flamingo, point_along,
  press_keys,
}

with test_tabs

test "a quick, rough drag lights each stroke, and slipping off the line wastes nothing" {
  tab = open_tab("/")
  drag_along(tab, "11,22 9,14 19,3 28,4 33,11 45,12")
  expect layers(tab) == (5, 0) and attributes(tab, ".tip") == "32,10"
}

test "a press that slips 1 cm is a click where it began, and one that slides 2 cm isn't" {
  tab = open_tab("/?words=N")
  drag_along(tab, "11,3 12,3")
  expect attributes(tab, ".tip") == "11,3"
  tab.click("Undo")
  drag_along(tab, "11,3 13,3")
  expect attributes(tab, ".tip") == "13,3"
}

test "a drag from another corner jumps there first" {
  tab = open_tab("/")
  drag_along(tab, "29,35 37,40 45,38")
  expect layers(tab) == (2, 1) and attributes(tab, ".tip") == "45,38"
}

test "a drag back along a lit stroke doubles back behind it" {
  tab = open_tab("/")
  click_along(tab, "10,14")
  drag_along(tab, "10,14 11,22")
  expect layers(tab) == (1, 1) and attributes(tab, ".tip") == "11,22"
}

test "a drag whose first jump is refused does nothing more" {
  tab = open_tab("/")
  click_along(tab, "51,31")
  drag_along(tab, "53,29 45,38")
  expect layers(tab) == (0, 1) and tab.count(css(".crowded")) == 2
}

test "letting go off the board, or pressing Escape, makes no move" {
  tab = open_tab("/")
  drag_along(tab, "50,10 50,77")
  expect layers(tab) == (0, 0)

  hold_along(tab, "50,10")
  tab.press("escape")
  point_along(tab, "52,10")
  tab.pointer_up()
  expect layers(tab) == (0, 0)
}

test "a finger traces, but an interrupted touch or a pinch makes no move" {
  tab = open_tab("/")
  board = css("#board")
  tab.finger_down(board, 50.0, 10.0)
  tab.cancel_touch()
  tab.finger_down(board, 50.0, 10.0)
  tab.finger_down(board, 10.0, 50.0, finger: 2)
  tab.finger_up(finger: 2)
  tab.finger_up()
  expect layers(tab) == (0, 0)

  drag_along(tab, "11,22 10,14 15,9", with_a: :finger)
  expect layers(tab) == (2, 0)
}

test "a third finger makes no move" {
  tab = open_tab("/")
  for finger in 1..=3 {
    tab.finger_down(css("#board"), 58.0, 5.0 * F64(finger), finger: finger)
  }

  for finger in [3, 2, 1] { tab.finger_up(finger: finger) }
  expect layers(tab) == (0, 0)
}

test "however fingers come and go, a tap makes a move just if it had the board to itself" {
  set_time_limit(120s)
  tab = open_tab("/")
  var rng = random.new(each(0..3)), down = Set<Int>(), touches = 0
  for _ in 0..50 {
    finger = 1 + rng.below(3)
    if down.has(finger) {
      tab.finger_up(finger: finger)
      down.swap_remove(finger)
    } else {
      tab.finger_down(css("#board"), 58.0, 5.0 * F64(finger), finger: finger)
      touches = if down.is_empty() { 1 } else { touches + 1 }
      down.add(finger)
    }

    has_tapped = down.is_empty() and touches == 1
    expect layers(tab) == (0, if has_tapped { 1 } else { 0 })
    if has_tapped { tab.press("ctrl+z") }
  }

  // Not even an interrupted touch leaves the board deaf.
  tab.finger_down(css("#board"), 10.0, 50.0, finger: 4)
  tab.cancel_touch()
  click_along(tab, "10,14", with_a: :finger)
  expect layers(tab) == (1, 0)
}

test "a finger that finishes the sign isn't still counted as down after Undo" {
  tab = open_tab("/?words=V")
  click_along(tab, "12,22")
  hold_along(tab, "12,22 17,8", with_a: :finger)
  expect tab.count(css("#neon")) == 1
  tab.finger_up()
  tab.click("Undo")
  click_along(tab, "18,6")
  expect tab.count(css("#neon")) == 1
}

test "the keyboard alone can light a stroke, and bend on bare paper" {
  tab = open_tab("/")
  tab.press_in(css("#board"), "up")
  expect aim_text(tab) == "14 across, 16 down: lit."
  tab.press("enter")
  for _ in 0..4 { tab.press("shift+right") }
  expect aim_text(tab) == "18 across, 16 down: refused."
  tab.press("shift+down")
  expect aim_text(tab) == "18 across, 17 down: behind."
  tab.press("space")
  expect layers(tab) == (1, 1) and attributes(tab, ".tip") == "18,17"
}

test "the board takes no key with Ctrl, Alt or Meta, and no right click" {
  tab = open_tab("/?words=N")
  point_along(tab, "6,6")
  tab.right_click(css("#board"))
  expect layers(tab) == (0, 0)
  tab.hover("Draw it")

  tab.focus(css("#board"))
  press_keys(tab, "ctrl+up alt+up meta+up")
  expect aim_text(tab) == ""
  tab.press("up")
  expect aim_text(tab) == "6 across, 6 down: lit."
  press_keys(tab, "ctrl+enter alt+enter meta+enter")
  expect layers(tab) == (0, 0)
  tab.press("enter")
  expect layers(tab) == (1, 0) and attributes(tab, ".tip") == "6,6"
}

test "a drag that finishes the sign isn't still going after Undo" {
  set_time_limit(120s)
  tab = open_tab("/")
  click_along(tab, nearly_a_flamingo)
  drag_along(tab, "51,67 56,69")
  expect tab.count(css("#neon")) == 1
  tab.click("Undo")
  point_along(tab, "51,67 56,69")
  expect tab.count(css("#neon")) == 0
}
