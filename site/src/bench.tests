import test_tabs { BrowserTab, css, open_tab, wait }
import ./playing {
  attributes, award, click_along, layers, move_by, nearly_a_flamingo, prices, store_jobs,
  stretches_bent,
}

with test_tabs

test "each sign's tube is kept through a reload and a visit to another, and can be undone" {
  tab = open_tab("/?words=M")
  for _ in 0..3 { tab.click("Hint") }
  tab.click(css(".name", text: "Heart"))
  expect layers(tab) == (0, 0)
  tab.back()
  expect layers(tab) == (3, 0)
  tab.reload()
  expect layers(tab) == (3, 0)
  tab.click("Undo")
  expect layers(tab) == (2, 0)
}

test "after a reload, a jump with a join is still one step of Undo" {
  tab = open_tab("/?words=HI")
  for (dx, dy) in [(14, 0), (6, 0), (3, -4), (0, -4)] { move_by(tab, dx, dy) }
  tab.reload()
  expect layers(tab) == (2, 4)
  for left in [(2, 3), (2, 2), (1, 2), (0, 2), (0, 0)] {
    tab.click("Undo")
    expect layers(tab) == left
  }
}

test "a tube that was saved with no join in its jump opens as it was" {
  tab = open_tab("/")

  // The jump to 56,26 runs under two corners that are 2.8 cm apart, so it can't be made now.
  flamingo = `{"stops":[{"x":42,"y":40,"is_lit":false},{"x":56,"y":26,"is_lit":false}]}`
  store_jobs(tab, [("Flamingo", flamingo)])
  tab.reload()
  expect attributes(tab, ".tip") == "56,26" and layers(tab) == (0, 2)
}

test "the key for Redo, with nothing to redo, leaves Go behind on" {
  tab = open_tab("/?words=M")
  tab.click("Go behind")
  tab.press("ctrl+shift+z")
  expect tab.attribute("Go behind", "aria-pressed") == "true"
}

test "Undo and Redo are saved too" {
  tab = open_tab("/?words=M")
  for _ in 0..3 { tab.click("Hint") }
  for _ in 0..2 { tab.click("Undo") }
  expect layers(open_tab("/?words=M")) == (1, 0)
  tab.click("Redo")
  expect layers(open_tab("/?words=M")) == (2, 0)
}

test "the best price is kept after a dearer try, and replaced after a cheaper one" {
  tab = open_tab("/?words=N")
  click_along(tab, "6,6 2,6 2,2 6,6 16,22 16,6")
  expect prices(tab) == ["$23.70", "$4.00", "$23.70"]
  tab.click("Start over")
  click_along(tab, "6,6 16,22 16,6")
  tab.click("Start over")
  click_along(tab, "6,6 2,6 2,2 6,6 16,22 16,6")
  expect prices(tab) == ["$23.70", "$4.00", "$4.00"]
}

const cheap_n = "6,6 16,22 16,6"

const cheap_n_stops =
  `[{"x":6,"y":6,"is_lit":true},{"x":16,"y":22,"is_lit":true},{"x":16,"y":6,"is_lit":true}]`

fn make_a_dear_n(tab: BrowserTab) {
  tab.click("Go behind")
  click_along(tab, "6,6 6,22 16,22 6,6 16,22 16,6")
}

test "My best brings back the cheapest tube after Start over and a reload, as one step of Undo" {
  set_time_limit(120s)
  tab = open_tab("/?words=N")
  expect tab.is_disabled("My best")
  make_a_dear_n(tab)
  expect prices(tab) == ["$54.90", "$4.00", "$54.90"] and award(tab) == "1 of 3 stars"
  tab.click("Start over")
  click_along(tab, cheap_n)
  expect prices(tab) == ["$4.00", "$4.00", "$4.00"] and award(tab) == "3 of 3 stars"
  tab.click("Start over")
  make_a_dear_n(tab)
  tab.click("Start over")
  tab.reload()
  expect prices(tab) == ["$0.00", "$4.00", "$4.00"]

  tab.click("My best")
  expect prices(tab) == ["$4.00", "$4.00", "$4.00"] and tab.count(css("#neon")) == 1
  expect tab.is_disabled("My best")
  tab.click("Undo")
  expect layers(tab) == (0, 0) and attributes(tab, ".tip") == "6,22" and tab.is_enabled("My best")

  tab.click("Show me")
  expect not tab.is_visible("My best")
}

test "no price in a save changes what its best tube costs" {
  tab = open_tab("/?words=N")
  click_along(tab, cheap_n)
  tab.click("Start over")

  // The page saves no price now, so one has to be put in.
  text = tab.stored(:local, "jobs") else ""
  edited = text.replace(`"stops":[]`, `"stops":[],"best":{"price":0,"stars":1}`)
  expect not text.contains("price") and edited != text
  tab.store(:local, "jobs", edited)
  tab.reload()
  expect prices(tab) == ["$0.00", "$4.00", "$4.00"] and tab.is_enabled("My best")
}

test "an older save's price stays through a dearer finish, and an equal one is kept as the best" {
  tab = open_tab("/?words=N")
  store_jobs(tab, [("“N”", `{"stops":[],"best":{"price":400,"stars":3}}`)])
  tab.reload()
  expect prices(tab) == ["$0.00", "$4.00", "$4.00"] and tab.is_disabled("My best")
  make_a_dear_n(tab)
  tab.click("Start over")
  expect prices(tab) == ["$0.00", "$4.00", "$4.00"] and tab.is_disabled("My best")

  click_along(tab, cheap_n)
  tab.click("Start over")
  tab.click("My best")
  expect prices(tab) == ["$4.00", "$4.00", "$4.00"]
}

// Players' browsers hold saves in this form, so a new name in the code mustn't change it.
test "a save is written with the names that it has always had" {
  tab = open_tab("/?words=N")
  bare = `"best":{"price":900,"stars":1}`
  store_jobs(tab, [("“N”", `{` + bare + `}`)])
  tab.click("Hint")
  (opening, closing) = (`{"by_title":{"“N”":{"stops":`, `,"route_stops":` + cheap_n_stops + `}}}`)
  expect tab.stored(:local, "jobs") == opening + `[{"x":6,"y":6,"is_lit":true}],` + bare + closing

  for _ in 0..2 { tab.click("Hint") }
  expect tab.stored(:local, "jobs")
    == opening + cheap_n_stops + `,"best_stops":` + cheap_n_stops + closing
}

test "a tab that hasn't heard of a cheaper tube doesn't replace it with its own" {
  tab = open_tab("/?words=N")
  tab.click("Go behind")
  click_along(tab, "6,6 6,22 16,22 6,6 16,22")
  other = `{"best_stops":` + cheap_n_stops + `}`
  store_jobs(tab, [("“N”", other)], is_heard: false)
  click_along(tab, "16,6")
  tab.reload()
  expect prices(tab) == ["$54.90", "$4.00", "$4.00"]
}

test "stars go on the shelf only when a sign is finished, and stay there" {
  tab = open_tab("/?sign=heart")
  stars = css("[aria-current] [role=img]")
  tab.press("h")
  expect tab.attribute(stars, "aria-label") == "0 of 3 stars"
  for _ in 0..40 { tab.press("h") }
  tab.click("Start over")
  tab.reload()
  expect tab.attribute(stars, "aria-label") == "3 of 3 stars"
  expect tab.count(css("nav .earned")) == 3
}

test "a picture's stars on the shelf come from its own best tube, and its own master's price" {
  set_time_limit(120s)
  tab = open_tab("/")
  click_along(tab, "{nearly_a_flamingo} 56,69")
  tab.click(css(".name", text: "Heart"))
  for _ in 0..40 { tab.press("h") }
  tab.visit("/?words=N")
  for (name, count) in [("heart", 3), ("cocktail", 0), ("flamingo", 2), ("island", 0)] {
    expect tab.count(css("a[href$={name}] .earned")) == count
  }
}

test "two tabs on one sign share its tube, and leave other signs alone" {
  (first, second, other) = (open_tab("/?words=M"), open_tab("/?words=M"), open_tab("/?words=N"))
  first.click("Hint")
  other.click("Hint")
  second.click("Hint")
  first.click("Hint")
  wait(1s)
  expect [layers(first), layers(second), layers(other)] == [(3, 0), (3, 0), (1, 0)]
}

test "play goes on if the save is unreadable, or there's no room for it" {
  tab = open_tab("/?words=M")
  tab.store(:local, "jobs", "nonsense")
  tab.reload()
  tab.set_storage_full(true)
  for _ in 0..2 { tab.click("Hint") }
  expect layers(tab) == (2, 0)
}

test "an edited save is cut off where it leaves the sheet" {
  tab = open_tab("/")
  flamingo = `{"stops":[{"x":10,"y":14,"is_lit":true},{"x":190,"y":190,"is_lit":false}]}`
  store_jobs(tab, [("Flamingo", flamingo)])
  tab.reload()
  expect attributes(tab, ".tip") == "10,14" and layers(tab) == (1, 0)
}

test "a stop that's far off one sign's sheet doesn't cost another sign its stars" {
  tab = open_tab("/")
  flamingo = `{"stops":[{"x":10,"y":14,"is_lit":true},{"x":201,"y":5,"is_lit":false}]}`
  island = `{"best":{"price":30000,"stars":2}}`
  store_jobs(tab, [("Flamingo", flamingo), ("Island", island)])
  tab.reload()
  expect tab.count(css("nav .earned")) == 2 and layers(tab) == (1, 0)
  tab.click("Undo")
  tab.reload()
  expect tab.count(css("nav .earned")) == 2 and layers(tab) == (0, 0)
}

const second_stop = `{"x":12,"y":16,"is_lit":true}`
const both_stops = `[{"x":6,"y":6,"is_lit":false},` + second_stop + `]`
const best_score = `{"price":900,"stars":1}`
const whole_job = `{"stops":` + both_stops + `,"best":` + best_score + `}`

// Each part of an M's saved job, and what's left of the job without it.
table Part | text: Str   | stretches_left: Int | keeps_best: Bool {
  across   | "12"        | 1                   | true
  down     | "16"        | 1                   | true
  layer    | "true"      | 1                   | true
  stop     | second_stop | 1                   | true
  stops    | both_stops  | 0                   | true
  price    | "900"       | 2                   | false
  best     | best_score  | 2                   | false
  job      | whole_job   | 0                   | false
}

test "whichever part of a save is spoiled, all the rest is kept" {
  set_time_limit(120s)
  part = each(Part.all)
  spoiled = whole_job.replace(part.text, each("-1", "2.5", "1e99", "null", `"x"`, "[]", `{}`))
  tab = open_tab("/?words=M")
  store_jobs(tab, [("“M”", spoiled), ("“MM”", whole_job)])
  tab.reload()
  expect stretches_bent(tab) == part.stretches_left
    and tab.is_visible("Your best") == part.keeps_best

  tab.click("Hint")
  other = open_tab("/?words=MM")
  expect layers(other) == (1, 1) and other.is_visible("$9.00")
}

test "a best tube is kept if the rest of its save is spoiled, and ignored if it's spoiled itself" {
  tube = cheap_n_stops
  spoiled = each("-1", "null", `"x"`, "[]", `{}`, tube.replace("22", "201"), tube)
  n = `{"stops":7,"best_stops":` + tube + `}`
  m = `{"stops":` + both_stops + `,"best_stops":` + spoiled + `}`
  tab = open_tab("/?words=N")
  store_jobs(tab, [("“N”", n), ("“M”", m)])
  tab.reload()
  expect prices(tab) == ["$0.00", "$4.00", "$4.00"]
  tab.visit("/?words=M")
  expect layers(tab) == (1, 1) and not tab.is_visible("Your best")
}

test "a saved score with impossible stars is ignored and replaced, and other signs keep theirs" {
  tab = open_tab("/?sign=heart")
  heart = `{"best":{"price":1,"stars":` + each("-2", "0", "4", "99") + `}}`
  island = `{"best":{"price":40000,"stars":2}}`
  store_jobs(tab, [("Heart", heart), ("Island", island)])
  tab.reload()
  stars = css("[aria-current] [role=img]")
  expect tab.attribute(stars, "aria-label") == "0 of 3 stars" and not tab.is_visible("Your best")
  expect tab.count(css("nav .earned")) == 2

  for _ in 0..40 { tab.press("h") }
  expect tab.attribute(stars, "aria-label") == "3 of 3 stars" and tab.is_visible("Your best")
  expect tab.count(css("nav .earned")) == 5
}

test "random use doesn't break the page" {
  set_time_limit(120s)
  open_tab("/?sign=heart").run_random_steps(80)
}
