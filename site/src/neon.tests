import test_tabs { css, open_tab, wait }

// Each sign's cables, from A and from B, and the way that each leaves the picture.
table Sample | address: Str      | from_a: Direction | from_b: Direction {
  cocktail   | "/?sign=cocktail" | :up               | :down
  heart      | "/?sign=heart"    | :left             | :right
  tied       | "/?words=L"       | :down             | :down
}

test "each cable leads off toward the edge that's nearest its electrode" with test_tabs {
  set_time_limit(120s)
  sample = each(Sample.all)
  tab = open_tab(sample.address)
  tab.click("Show me")
  wait(10s)
  (cables, caps) = (tab.bounding_boxes(css(".cable")), tab.bounding_boxes(css(".cap")))
  frame = tab.bounding_box(css("#neon"))
  for i, toward in [sample.from_a, sample.from_b] {
    (cable, cap) = (cables[i], caps[i])
    expect cable.overlaps(cap)
    expect (cable.x < frame.x) == (toward == :left)
    expect (cable.y < frame.y) == (toward == :up)
    expect (cable.x + cable.width > frame.x + frame.width) == (toward == :right)
    expect (cable.y + cable.height > frame.y + frame.height) == (toward == :down)
  }
}
