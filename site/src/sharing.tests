import json
import test_tabs { becomes_true, css, open_tab }
import ./design { draw }
import ./draft { Draft }
import ./drawing { Drawing }
import ./geometry { point }
import ./playing { attributes, electrodes, layers, play_as, prices, shelved, stretches_bent }
import ./samples { drawn_sign, zed_path }

with test_tabs

test "a friend gets the same sign without my tube, and it joins their shelf only with Keep" {
  set_time_limit(120s)
  name = each("<b>Jo & Zoë?</b>", "50% #1 + a/b=🦩")
  var zed = Draft(Drawing(draw(:red, "10,10 40,10") + draw(:green, "40,10 10,40 40,40")), name: "Z")
  zed.place(:a, point(10, 10))
  zed.place(:b, point(40, 40))
  mine = open_tab("/?sheet")
  mine.store(:local, "draft", json.encode(zed.saved()))
  play_as(mine, name)
  for _ in 0..3 { mine.click("Hint") }
  mine.click("Copy link")
  expect becomes_true(5s, () => mine.is_visible("The link is copied."))
    and not mine.is_visible("Keep")
  copied = mine.copied() else ""
  expect copied.starts_with("http") and copied.ends_with(mine.address())

  friend = open_tab(mine.address(), browser: "friend")
  expect friend.texts(css("#name")) == [name] and electrodes(friend) == "10 10, 40 40"
  expect attributes(friend, ".wash[stroke='#ff4d42']", names: "x1 y1 x2 y2") == "10,10,40,10"
  expect friend.count(css(".wash[stroke='#35d97a']")) == 2
  expect prices(friend) == ["$0.00", "$4.00"] and layers(friend) == (0, 0)

  for _ in 0..3 { friend.click("Hint") }
  friend.reload()
  expect shelved(friend) == []
  friend.click("Keep")
  friend.reload()
  expect shelved(friend) == ["{name} 3"] and not friend.is_visible("Keep")
}

test "a link to a sign that I have opens as it was sent, and leaves my shelf alone" {
  tab = open_tab(sign.address_of(drawn_sign(zed_path, "Mine")))
  tab.click("Keep")
  tab.click("Hint")
  tab.visit(sign.address_of(drawn_sign(zed_path, "Theirs", tint: :blue)))
  expect tab.texts(css("#name")) == ["Theirs"] and stretches_bent(tab) == 1
  expect shelved(tab) == ["Mine 0"] and not tab.is_visible("Keep")
}

test "random use of the sheet and the shelf doesn't break the page" {
  set_time_limit(120s)
  tab = open_tab(sign.address_of(drawn_sign(zed_path, "Zed")))
  tab.click("Keep")
  tab.click("Edit Zed")
  tab.run_random_steps(80)
}
