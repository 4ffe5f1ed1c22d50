// Hints on the page, by themselves and with other things going on between them.
import json
import random
import test_tabs { BrowserTab, css, open_tab }
import ./bill
import ./design { Tint }
import ./link
import ./master
import ./moves
import ./playing {
  advice_text, amounts, attributes, award, click_along, draw_along, is_lit, lay_out, layers,
  move_by, play_as, prices, store_jobs, stretches_bent, total,
}
import ./samples { drawn_sign, sun }
import ./saved { Job, Jobs }
import ./tube { Tube }

with test_tabs

test "hints alone finish the sign at the master's price, and then do nothing more" {
  tab = open_tab("/")
  for _ in 0..55 { tab.press("h") }
  expect tab.is_visible("You matched the master's price.") and tab.is_disabled("Hint")
  expect award(tab) == "3 of 3 stars"

  tab.click("Switch off")
  expect tab.count(css("#neon")) == 0 and tab.count(css("#exhibit .front")) == 44
  tab.click("Undo")
  tab.click("Redo")
  expect tab.count(css("#neon")) == 1
}

test "a hint goes on from the player's own tube" {
  tab = open_tab("/")
  click_along(tab, "16,69")
  tab.click("Hint")
  expect layers(tab) == (1, 1) and attributes(tab, ".tip") == "21,67"
}

test "on HI, a jump to the I's left foot is one move, and hints can finish the sign from there" {
  tab = open_tab("/?words=HI")
  click_along(tab, "20,22")
  expect amounts(tab)[..3] == ["$14.00", "$0.00", "$14.00"]
  tab.click("Undo")
  expect layers(tab) == (0, 0)
  tab.click("Redo")
  for _ in 0..30 { tab.press("h") }
  expect is_lit(tab)
}

test "a hint says so when the master finds no way on" {
  tab = open_tab("/")
  click_along(tab, "2,30 2,62 17,62 17,48 6,48 6,58 13,58 13,52 10,52")
  tab.click("Hint")
  expect advice_text(tab).starts_with("The master can't find a way") and layers(tab) == (0, 9)
  tab.click("Undo")
  expect advice_text(tab).starts_with("Nothing more can be lit")
}

// A search for each press would take this far past its time limit.
test "asking a stumped master again and again doesn't hang the page" {
  set_time_limit(120s)
  tab = open_tab("/?words=HH888888+88888888")

  // This saved jump has no join at the first H's right foot, so the tube can't change layer there.
  job = `{"stops":[{"x":20,"y":22,"is_lit":false}]}`
  store_jobs(tab, [("“HH888888 88888888”", job)])
  tab.reload()
  other = open_tab("/?words=N")
  for _ in 0..60 {
    // None of these changes the tube, so none is a reason to search again.
    tab.press("b")
    tab.press("ctrl+shift+z")
    move_by(tab, 0, 1)
    tab.click("Show me")
    tab.click("Back to my tube")
    other.press("h")
    other.press("ctrl+z")

    tab.press("h")
  }

  expect advice_text(tab).starts_with("The master can't find a way") and layers(tab) == (0, 1)
  tab.press("ctrl+z")
  tab.press("h")
  expect layers(tab) != (0, 0)
}

// A fresh search finds no way on from here, though the one before the first hint did.
fn tangle_the_sun() -> BrowserTab {
  tab = open_tab("/?sheet")
  lay_out(tab, sun(16))
  play_as(tab, "Sun")
  click_along(tab, "40,10 29,12")
  for _ in 0..2 { tab.click("Hint") }
  expect attributes(tab, ".tip") == "19,61" and total(tab) == "$59.60"
  tab
}

fn expect_a_hint(tab: BrowserTab) {
  before = stretches_bent(tab)
  tab.click("Hint")
  expect is_lit(tab) or stretches_bent(tab) == before + 1
}

fn finish_by_hints(tab: BrowserTab) {
  while not is_lit(tab) { expect_a_hint(tab) }
}

test "hints finish their route, with a reload before each" {
  set_time_limit(240s)
  tab = tangle_the_sun()
  while not is_lit(tab) {
    tab.reload()
    expect_a_hint(tab)
  }

  expect total(tab) == "$205.40"
}

test "hints finish two signs, though each had one in the middle of the other's" {
  set_time_limit(240s)
  tab = tangle_the_sun()
  tab.click(css(".name", text: "Heart"))
  click_along(tab, "57,15")
  expect_a_hint(tab)

  tab.click(css(".name", text: "Sun"))
  finish_by_hints(tab)
  expect total(tab) == "$205.40"
  tab.click(css(".name", text: "Heart"))
  finish_by_hints(tab)
}

type Interlude = nothing | reload | other_sign | other_tab | other_color | show_me | undo_and_redo

fn sun_address(spokes: Int, tint: Tint) -> Text {
  "/?drawn={link.write(drawn_sign(sun(spokes), "Sun", tint: tint))}"
}

// Takes one hint, after something that isn't a move on this tube.
fn hint_after(tab: BrowserTab, interlude: Interlude, spokes: Int) {
  match interlude {
    :nothing => {}
    :reload => tab.reload()
    :other_sign => {
      tab.click(css(".name", text: "Heart"))
      tab.press("h")
      tab.back()
    }
    :other_tab => {
      other = open_tab(tab.address())
      other.click("Hint")
      other.close()
      return
    }
    :other_color => tab.visit(sun_address(spokes, :blue))
    :show_me => for label in ["Show me", "Back to my tube"] { tab.click(label) }
    :undo_and_redo => for label in ["Undo", "Redo"] { tab.click(label) }
  }

  tab.click("Hint")
}

test "after any careless start, hints keep to the first one's route, whatever comes between them" {
  set_time_limit(240s)
  var rng = random.new(each(0..4))
  spokes = 7 + rng.below(4)
  sign = drawn_sign(sun(spokes), "Sun")
  var start = Tube(sign.design())
  while start.stretches.size < 3 {
    corner = rng.choice(start.design.corners()) else panic("a sun has corners")
    start = moves.reach(copy start, corner) catch _ { continue }
  }

  tab = open_tab(sun_address(spokes, :pink))
  store_jobs(tab, [(link.key(sign), json.encode(Job { stops: saved.stops(start) }))])

  route = master.finish(start) else panic("this start gets no hint")
  for count in start.stretches.size + 1..=route.stretches.size {
    hint_after(tab, Interlude.all[rng.below(Interlude.all.size)], spokes)
    tube = route.cut_to(count)
    expect total(tab) == bill.dollars(bill.Bill(tube.stretches).total())
    expect is_lit(tab) or attributes(tab, ".tip") == "{tube.tip().x},{tube.tip().y}"
  }

  expect is_lit(tab)
}

test "hints finish their route when nothing can be saved" {
  set_time_limit(240s)
  tab = open_tab("/?sheet")
  tab.set_storage_full(true)
  draw_along(tab, sun(16))
  play_as(tab, "Sun")
  click_along(tab, "40,10 29,12")
  for _ in 0..2 { expect_a_hint(tab) }
  tab.click(css(".name", text: "Heart"))
  expect_a_hint(tab)
  tab.back()
  finish_by_hints(tab)
  expect total(tab) == "$205.40"
}

test "a saved route is kept if the rest of its save is spoiled, and ignored if it's spoiled itself" {
  set_time_limit(120s)
  tab = tangle_the_sun()
  text = tab.stored(:local, "jobs") else ""
  tab.store(:local, "jobs", text.replace(`"by_title":{`, `"by_title":{"Heart":7,`))
  tab.reload()
  expect_a_hint(tab)

  lit_twice = `{"x":6,"y":6,"is_lit":true},{"x":6,"y":22,"is_lit":true}`
  for spoiled in ["7", "[]", "[7]", `[{"x":201,"y":6,"is_lit":false}]`, "[{lit_twice}]"] {
    job = `{"stops":[{"x":6,"y":6,"is_lit":false}],"route_stops":` + spoiled + `}`
    store_jobs(tab, [("“N”", job)])
    tab.visit("/?words=N")
    expect layers(tab) == (0, 1)
    finish_by_hints(tab)
  }
}

// An N with one stretch, an older save's bare score, and a route that the master would never
// choose.
const saved_n = `{"stops":[{"x":6,"y":6,"is_lit":false}],"best":{"price":5000,"stars":1},`
  + `"route_stops":[{"x":6,"y":6,"is_lit":false},{"x":6,"y":22,"is_lit":true},`
  + `{"x":16,"y":22,"is_lit":false},{"x":6,"y":6,"is_lit":true},`
  + `{"x":16,"y":22,"is_lit":false},{"x":16,"y":6,"is_lit":true}]}`

test "hints follow a saved route, and a dearer finish leaves an older save's price as the best" {
  tab = open_tab("/")
  store_jobs(tab, [("“N”", saved_n)])
  tab.visit("/?words=N")
  expect prices(tab) == ["$16.00", "$4.00", "$50.00"]
  for _ in 0..5 { expect_a_hint(tab) }
  expect is_lit(tab) and prices(tab) == ["$54.90", "$4.00", "$50.00"] and tab.is_disabled("My best")
}
