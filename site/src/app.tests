import test_tabs { css, open_tab }

with test_tabs

test "the pattern shows each stroke, each corner and both electrodes" {
  tab = open_tab("/?sign=heart")
  expect tab.count(css(".unlit")) == 23
  expect tab.count(css(".corner")) == 24
  expect tab.attribute(css(".electrode", text: "A"), "transform") == "translate(6 43)"
  expect tab.attribute(css(".electrode", text: "B"), "transform") == "translate(57 15)"
}
