import test_tabs { css, open_tab, wait }
import ./playing {
  advice_text, amounts, attributes, award, click_along, is_lit, layers, move_by, store_jobs,
}

with test_tabs

test "hints alone finish the sign at the master's price, and then do nothing more" {
  tab = open_tab("/")
  for _ in 0..55 { tab.press("h") }
  expect tab.is_visible("You matched the master's price.") and tab.is_disabled("Hint")
  expect award(tab) == "3 of 3 stars"

  tab.click("Switch off")
  expect tab.count(css("#neon")) == 0 and tab.count(css("#exhibit .front")) == 44
  tab.click("Undo")
  tab.click("Redo")
  expect tab.count(css("#neon")) == 1
}

test "a hint goes on from the player's own tube" {
  tab = open_tab("/")
  click_along(tab, "16,69")
  tab.click("Hint")
  expect layers(tab) == (1, 1) and attributes(tab, ".tip") == "21,67"
}

test "a hint says so when the master finds no way on" {
  tab = open_tab("/")
  click_along(tab, "2,30 2,62 17,62 17,48 6,48 6,58 13,58 13,52 10,52")
  tab.click("Hint")
  expect advice_text(tab).starts_with("The master can't find a way") and layers(tab) == (0, 9)
  tab.click("Undo")
  expect advice_text(tab).starts_with("Nothing more can be lit")
}

// A search for each press would take this far past its time limit.
test "asking a stumped master again and again doesn't hang the page" {
  set_time_limit(120s)
  tab = open_tab("/?words=HH888888+88888888")

  // This saved jump has no join at the first H's right foot, so the tube can't change layer there.
  job = `{"stops":[{"x":20,"y":22,"is_lit":false}]}`
  store_jobs(tab, [("“HH888888 88888888”", job)])
  tab.reload()
  other = open_tab("/?words=N")
  for _ in 0..60 {
    // None of these changes the tube, so none is a reason to search again.
    tab.press("b")
    tab.press("ctrl+shift+z")
    move_by(tab, 0, 1)
    tab.click("Show me")
    tab.click("Back to my tube")
    other.press("h")
    other.press("ctrl+z")

    tab.press("h")
  }

  expect advice_text(tab).starts_with("The master can't find a way") and layers(tab) == (0, 1)
  tab.press("ctrl+z")
  tab.press("h")
  expect layers(tab) != (0, 0)
}

test "watching the master, to the end or not, leaves the player's tube alone" {
  tab = open_tab("/")
  tab.click("Hint")
  before = tab.screen()

  tab.click("Show me")
  tab.press("ctrl+z")
  wait(10s)
  expect tab.count(css("#neon")) == 1 and tab.count(css("#verdict")) == 0
  expect amounts(tab) == ["$93.70", "$98.00", "$191.70", "$191.70"]
  tab.click("Back to my tube")

  tab.click("Show me")
  wait(1s)
  tab.click("Back to my tube")
  wait(10s)
  expect tab.screen() == before
}

test "on HI, a jump to the I's left foot is one move, and hints can finish the sign from there" {
  tab = open_tab("/?words=HI")
  click_along(tab, "20,22")
  expect amounts(tab)[..3] == ["$14.00", "$0.00", "$14.00"]
  tab.click("Undo")
  expect layers(tab) == (0, 0)
  tab.click("Redo")
  for _ in 0..30 { tab.press("h") }
  expect is_lit(tab)
}
