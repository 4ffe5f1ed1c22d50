import test_tabs { css, open_tab, wait }
import ./playing { amounts }

with test_tabs

test "watching the master, to the end or not, leaves the player's tube alone" {
  tab = open_tab("/")
  tab.click("Hint")
  before = tab.screen()

  tab.click("Show me")
  tab.press("ctrl+z")
  wait(10s)
  expect tab.count(css("#neon")) == 1 and tab.count(css("#verdict")) == 0
  expect amounts(tab) == ["$93.70", "$98.00", "$191.70", "$191.70"]
  tab.click("Back to my tube")

  tab.click("Show me")
  wait(1s)
  tab.click("Back to my tube")
  wait(10s)
  expect tab.screen() == before
}
