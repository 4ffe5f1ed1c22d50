import test_tabs { css, open_tab, role }
import ./samples { drawn_sign, forged, star_path, sun, zed_path }

test "the master's tube doesn't depend on a sign's name, colors or order of drawing" {
  inside = "33,31 29,43 40,51 51,44 47,31 33,31"
  outline = "40,10 33,31 11,31 29,43 22,64 40,51 58,64 51,44 69,31 47,31 40,10"
  backward = drawn_sign("{inside}; {outline}", "Rats", tint: :blue)
  (one, other) = (of_drawn(drawn_sign(star_path, "Star")), of_drawn(backward))
  expect one.key == other.key and one.masters_tube?.stretches == other.masters_tube?.stretches
}

test "an address that's cut short opens the flamingo, and says why" with test_tabs {
  set_time_limit(120s)
  address = "{address_of(drawn_sign(zed_path, "Zed"))}"
  tab = open_tab(address)
  expect tab.texts(css("#lit")) == ["0 of 3 strokes lit"] and tab.count(role(:alert)) == 0
  for size in "/?drawn".size..address.size {
    tab.visit(address[..size])
    expect tab.texts(css("[aria-current] .name")) == ["Flamingo"]
    expect tab.texts(role(:alert))
      == ["That link's sign can't be opened. It's cut short, or can't be read."]
  }

  tab.click(css(".name", text: "Flamingo"))
  expect tab.count(role(:alert)) == 0
}

test "so does one whose sign couldn't have been played, whatever else it names" with test_tabs {
  set_time_limit(120s)
  (code, reason) = each(
    (forged("10,10 40,10; 10,12 40,20", "10,10 40,10"), "corners are under 3 cm apart."),
    (forged("10,10 40,10; 20,5 20,30", "10,10 40,10"), "cross or touch without a corner."),
    (link.write(drawn_sign(sun(24), "Sun")), "can't finish this drawing with one tube."),
    ("%FF%00.end", "or can't be read."),
  )
  tab = open_tab("/?sign=heart&drawn={code}")
  expect tab.texts(css("[aria-current] .name")) == ["Flamingo"]
  expect tab.texts(role(:alert)).join("").ends_with(reason)
}
