// Hints on the page, with other things going on between them.
import test_tabs { BrowserTab, css, open_tab }
import ./playing { click_along, drawn, lay_out, layers, play_as, prices }

with test_tabs

const rim = """
  70,40 68,51 61,61 51,68 40,70 29,68 19,61 12,51 10,40 12,29 19,19 29,12 40,10 51,12 61,19 68,29
  """

fn sun_path() -> Text { rim.words().list().map(it => "40,40 {it}").join("; ") }

// A fresh search finds no way on from here, though the one before the first hint did.
fn tangle_the_sun() -> BrowserTab {
  tab = open_tab("/?sheet")
  lay_out(tab, sun_path())
  play_as(tab, "Sun")
  click_along(tab, "40,10 29,12")
  for _ in 0..2 { tab.click("Hint") }
  expect drawn(tab, ".tip") == "19,61" and prices(tab)[0] == "$59.60"
  tab
}

fn is_lit(tab: BrowserTab) -> Bool { tab.is_visible("It's lit!") }

fn stretches(tab: BrowserTab) -> Int { layers(tab).0 + layers(tab).1 }

fn expect_a_hint(tab: BrowserTab) {
  before = stretches(tab)
  tab.click("Hint")
  expect is_lit(tab) or stretches(tab) == before + 1
}

fn finish_by_hints(tab: BrowserTab) {
  while not is_lit(tab) { expect_a_hint(tab) }
}

test "hints finish their route, with a reload before each" {
  set_time_limit(240s)
  tab = tangle_the_sun()
  while not is_lit(tab) {
    tab.reload()
    expect_a_hint(tab)
  }

  expect prices(tab)[0] == "$205.40"
}

test "hints finish two signs, though each had one in the middle of the other's" {
  set_time_limit(240s)
  tab = tangle_the_sun()
  tab.click(css(".name", text: "Heart"))
  click_along(tab, "57,15")
  expect_a_hint(tab)

  tab.click(css(".name", text: "Sun"))
  finish_by_hints(tab)
  expect prices(tab)[0] == "$205.40"
  tab.click(css(".name", text: "Heart"))
  finish_by_hints(tab)
}
