// The Move tool, on the page.
import json
import random
import test_tabs { BrowserTab, css, open_blank_tab, open_tab }
import ./design { corners_of, draw, points }
import ./draft { Draft, SavedDraft }
import ./drawing { Drawing }
import ./geometry { Point, line, point }
import ./playing {
  advice_text, aim_text, attributes, click_along, drag_along, draw_along, draw_zed, electrodes,
  hold_along, lay_out, layers, lines_shown, open_phone, play_as, point_along, press_keys, prices,
  shelved,
}
import ./samples { dashes, sketched, star_path, zed_path }

with test_tabs

// A path such as "10,10 40,10 10,40", as `lines_shown` would give it.
fn lines_of(path: Str) -> Text {
  draw(:pink, path)
    .map(it => "{it.line.from.x},{it.line.from.y} {it.line.to.x},{it.line.to.y}")
    .join("; ")
}

fn shows(tab: BrowserTab, path: Str) -> Bool { lines_shown(tab) == lines_of(path) }

fn is_holding(tab: BrowserTab) -> Bool { tab.count(css(".held")) == 1 }

fn take_move_to_zed() -> BrowserTab {
  tab = open_tab("/?sheet")
  draw_along(tab, zed_path)
  tab.click("Move")
  tab
}

test "two clicks move a corner, as one step of Undo that survives a reload" {
  set_time_limit(120s)
  tab = take_move_to_zed()
  draw_along(tab, "41,11 50,14")
  expect shows(tab, "10,10 50,14 10,40 40,40") and electrodes(tab) == "10 40, 50 14"
  expect tab.attribute("Move", "aria-pressed") == "true" and not is_holding(tab)
  tab.click("Undo")
  expect shows(tab, zed_path) and electrodes(tab) == "10 40, 40 10"
  tab.click("Redo")
  tab.reload()
  expect shows(tab, "10,10 50,14 10,40 40,40")
}

test "a crossing can be nudged by 1 cm, and its four strokes are previewed and keep their colors" {
  set_time_limit(120s)
  tab = open_tab("/?sheet")
  tab.click("red")
  draw_along(tab, "10,10 30,15;")
  tab.click("blue")
  draw_along(tab, "20,5 20,30")
  tab.click("Move")
  draw_along(tab, "20,13")
  point_along(tab, "21,13", on: :sheet)
  expect shows(tab, "10,10 20,13 30,15; 20,5 20,13 20,30") and attributes(tab, ".held") == "20,13"
  expect lines_shown(tab, class: "carried[stroke='#ff4d42']") == lines_of("10,10 21,13 30,15")
  expect lines_shown(tab, class: "carried[stroke='#2cb9ff']") == lines_of("20,5 21,13 20,30")

  draw_along(tab, "21,13")
  expect shows(tab, "10,10 21,13 30,15; 20,5 21,13 20,30") and tab.count(css(".carried")) == 0
  expect lines_shown(tab, class: "stroke[stroke='#ff4d42']") == lines_of("10,10 21,13 30,15")
  expect lines_shown(tab, class: "stroke[stroke='#2cb9ff']") == lines_of("20,5 21,13 20,30")
}

test "bare paper, Escape and putting a corner back make no step, and a corner stays on the sheet" {
  set_time_limit(120s)
  tab = take_move_to_zed()
  draw_along(tab, "60,60")
  expect not is_holding(tab)
  draw_along(tab, "40,10")
  expect is_holding(tab)
  tab.press("escape")
  expect not is_holding(tab)
  draw_along(tab, "40,10 40,10")
  expect shows(tab, zed_path) and not is_holding(tab)
  tab.click("Undo")
  expect shows(tab, "10,10 40,10 10,40")

  // Putting one back doesn't forget what there is to redo, either.
  draw_along(tab, "40,10 40,10")
  tab.click("Redo")
  draw_along(tab, "40,40 80,40")
  expect shows(tab, "10,10 40,10 10,40 79,40")
}

test "a sign with a corner moved is another sign, and moving it back brings back its best" {
  set_time_limit(120s)
  tab = open_tab("/")
  draw_zed(tab)
  click_along(tab, "40,10 10,40 40,40")
  expect prices(tab) == ["$4.00", "$4.00", "$4.00"]
  tab.click("Edit Zed")
  tab.click("Move")
  draw_along(tab, "40,40 40,50")
  tab.click("Play it")
  expect electrodes(tab) == "10 10, 40 50" and prices(tab) == ["$0.00", "$4.00"]
  expect layers(tab) == (0, 0) and not tab.is_visible("Your best") and shelved(tab) == ["Zed 0"]

  tab.click("Edit Zed")
  tab.click("Move")
  draw_along(tab, "40,50 40,40")
  tab.click("Play it")
  expect tab.is_visible("Your best") and prices(tab) == ["$4.00", "$4.00", "$4.00"]
  expect shelved(tab) == ["Zed 3"]
}

test "the keyboard alone moves a corner, and its arrows count from the corner" {
  tab = open_tab("/?sheet")
  lay_out(tab, zed_path)
  tab.press_in("Move", "enter")
  tab.focus(css("#sheet"))
  press_keys(tab, "left right enter down enter")
  expect shows(tab, "10,10 40,10 10,40 40,45")

  press_keys(tab, "shift+left shift+up enter shift+right")
  expect aim_text(tab) == "41 across, 45 down."
  tab.press("enter")
  expect shows(tab, "10,10 40,10 10,40 41,45")
}

test "a refused move is explained and marked, and the corner stays in hand" {
  set_time_limit(120s)
  tab = take_move_to_zed()
  draw_along(tab, "40,40 42,10")
  expect advice_text(tab).ends_with("corners would be 2.0 cm apart, and they need 3 cm.")
  expect attributes(tab, ".other-bend") == "40,10" and attributes(tab, ".new-bend") == "42,10"
  draw_along(tab, "10,40")
  expect advice_text(tab).starts_with("There's already a corner there")
  draw_along(tab, "20,5")
  expect advice_text(tab).starts_with("The marked stroke is in the way.")
  expect lines_shown(tab, class: "obstacle") == "10,10 40,10"
  expect lines_shown(tab, class: "attempt") == "10,40 20,5" and shows(tab, zed_path)

  draw_along(tab, "50,50")
  expect shows(tab, "10,10 40,10 10,40 50,50") and tab.count(css(".fault")) == 0
  tab.click("Undo")
  expect shows(tab, zed_path)
}

test "whatever lets go of a corner leaves it unmoved, and the next click doesn't put it down" {
  set_time_limit(120s)
  tab = open_tab("/?sheet")
  lay_out(tab, zed_path)
  play_as(tab, "Zed")
  tab.back()

  // Clear goes last. Until Edit, there's nothing to undo or redo.
  ways = "escape ctrl+z ctrl+shift+z Pen Erase Move green edit leave other-tab reload Clear"
  for way in ways.words() {
    tab.press_in("Move", "enter")
    tab.focus(css("#sheet"))
    press_keys(tab, "{"left ".repeat(16)} {"down ".repeat(16)} {"up ".repeat(8)} right right enter")
    expect attributes(tab, ".held") == "10,40"
    tab.press("down")
    match way {
      "escape" | "ctrl+z" | "ctrl+shift+z" => tab.press_in("Move", way)
      "edit" => tab.click("Edit Zed")
      "leave" => {
        tab.click(css(".name", text: "Heart"))
        tab.back()
      }
      "other-tab" => lay_out(tab, zed_path)
      "reload" => tab.reload()
      else => tab.click(way)
    }

    expect not is_holding(tab) and tab.count(css(".carried")) == 0
    tab.press_in(css("#sheet"), "enter")
    if way == "Clear" { tab.click("Undo") }
    expect tab.count(css(".stroke")) == 3 and tab.count(css(".corner[cx='10'][cy='40']")) == 1
  }
}

test "Undo and Redo let go of a corner, and take their step" {
  set_time_limit(120s)
  tab = take_move_to_zed()
  draw_along(tab, "40,40")
  tab.click("Undo")
  expect shows(tab, "10,10 40,10 10,40") and not is_holding(tab)
  draw_along(tab, "10,40")
  expect is_holding(tab)
  tab.click("Redo")
  expect shows(tab, zed_path) and not is_holding(tab)
}

test "a drag is one step, and takes along an electrode only if it was placed" {
  set_time_limit(120s)
  tab = take_move_to_zed()
  draw_along(tab, "10,40 15,40")
  expect electrodes(tab) == "10 10, 40 10"
  tab.click("Place B")
  draw_along(tab, "40,40")
  tab.click("Move")
  hold_along(tab, "40,40 35,45 30,50", on: :sheet)
  expect lines_shown(tab, class: "carried") == "15,40 30,50" and electrodes(tab) == "10 10, 40 40"
  tab.pointer_up()
  expect shows(tab, "10,10 40,10 15,40 30,50") and electrodes(tab) == "10 10, 30 50"
  expect not is_holding(tab)
  tab.click("Undo")
  expect shows(tab, "10,10 40,10 15,40 40,40") and electrodes(tab) == "10 10, 40 40"
}

test "a drag can nudge a corner by 1 cm, but a shaky click only picks it up" {
  set_time_limit(120s)
  tab = take_move_to_zed()
  drag_along(tab, "40,10 41,10", on: :sheet)
  hold_along(tab, "41,41", on: :sheet)
  tab.point_at(css("#sheet"), 41.6, 41.0)
  tab.pointer_up()
  expect shows(tab, "10,10 41,10 10,40 40,40") and attributes(tab, ".held") == "40,40"

  // The second click goes where it ends, however far it slides.
  drag_along(tab, "10,10 50,50", on: :sheet)
  expect shows(tab, "10,10 41,10 10,40 50,50")
}

test "a drag that misses, comes back, is refused or is called off makes no step" {
  set_time_limit(120s)
  tab = take_move_to_zed()
  for path in ["60,60 40,40", "40,40 50,50 40,40", "40,40 50,50 50,88", "40,40 20,5"] {
    drag_along(tab, path, on: :sheet)
    expect shows(tab, zed_path) and not is_holding(tab)
  }

  expect lines_shown(tab, class: "obstacle") == "10,10 40,10"
  for key in ["escape", "ctrl+shift+z", "enter"] {
    hold_along(tab, "40,40 50,50", on: :sheet)
    expect is_holding(tab)
    tab.press_in("Pen", key)
    point_along(tab, "40,10", on: :sheet)
    tab.pointer_up()
    expect shows(tab, zed_path) and tab.count(css(".held, .pen, .fault")) == 0
  }

  tab.click("Undo")
  expect shows(tab, "10,10 40,10 10,40")
}

fn take_move_on_a_phone(path: Str) -> BrowserTab {
  tab = open_phone("/?sheet")
  lay_out(tab, path)
  tab.tap("Move")
  tab
}

test "a finger drags a corner without scrolling the page, or moves it with two taps" {
  set_time_limit(120s)
  tab = take_move_on_a_phone("10,10 40,10 10,40 40,45")
  before = tab.bounding_box(css("#sheet"))

  // The page is at its top, so it's the way back up that could scroll it.
  hold_along(tab, "40,45 60,60 60,20 60,60", on: :sheet, with_a: :finger)
  expect tab.bounding_box(css("#sheet")) == before
  expect lines_shown(tab, class: "carried") == "10,40 60,60"
  tab.finger_up()
  expect shows(tab, "10,10 40,10 10,40 60,60")

  for path in ["41,11", "50,14", "60,60 81,40"] {
    drag_along(tab, path, on: :sheet, with_a: :finger)
  }

  expect shows(tab, "10,10 50,14 10,40 79,40") and tab.bounding_box(css("#sheet")) == before

  // With another tool, a finger scrolls as it always has.
  tab.tap("Pen")
  drag_along(tab, "60,60 60,20", on: :sheet, with_a: :finger)
  expect tab.bounding_box(css("#sheet")).y < before.y
}

test "an interrupted touch or a second finger ends a drag, with the corner unmoved" {
  set_time_limit(120s)
  tab = take_move_on_a_phone(zed_path)
  hold_along(tab, "40,40 60,60", on: :sheet, with_a: :finger)
  expect is_holding(tab)
  if each(true, false) {
    tab.cancel_touch()
  } else {
    tab.finger_down(css("#sheet"), 10.0, 10.0, finger: 2)
    tab.finger_up()
    tab.finger_up(finger: 2)
  }

  expect shows(tab, zed_path) and not is_holding(tab) and tab.is_disabled("Undo")
  drag_along(tab, "40,40 50,50", on: :sheet, with_a: :finger)
  expect shows(tab, "10,10 40,10 10,40 50,50")
}

test "the five tools fit the narrowest phone" {
  tab = open_tab("/?sheet")
  tab.resize(320, 700)
  expect not tab.overflows_horizontally(css("main"))
}

test "a corner of the largest drawing can be moved" {
  set_time_limit(120s)
  tab = open_tab("/?sheet")
  lay_out(tab, dashes(80))
  tab.click("Move")
  draw_along(tab, "71,69 79,79")
  expect shows(tab, "{dashes(79)}; 67,67 79,79")
}

// Moves a corner in a save, with its strokes and any electrode that was placed on it. It's none if
// the corner would land on another, or the drawing would break a rule.
fn model(before: SavedDraft, from: Point, to: Point) -> SavedDraft? {
  if to != from and corners_of(before.strokes).has(to) { return none }
  var after = copy before
  for edit stroke in after.strokes {
    ends = [stroke.line.from, stroke.line.to].map(it => if it == from { to } else { it })
    stroke.line = line(ends[0], ends[1])
  }

  if before.placed_a == from { after.placed_a = to }
  if before.placed_b == from { after.placed_b = to }
  _ = Drawing(after.strokes) catch _ { return none }
  after
}

fn saved_in(tab: BrowserTab) -> SavedDraft {
  json.decode<SavedDraft>(tab.stored(:local, "draft") else panic("nothing was saved"))
}

test "random moves agree with a plain model, and each Undo gives back exactly what there was" {
  set_time_limit(120s)
  var rng = random.new(each(0..3)), start = Draft(sketched(star_path, tint: :amber))
  for spot in points("5,37 75,37") { start.draw_to(spot, :blue) }
  start.place(:a, point(40, 10))
  if rng.below(2) == 0 { start.place(:b, point(33, 31)) }
  tab = open_tab("/?sheet")
  tab.store(:local, "draft", json.encode(start.saved()))
  tab.click("Move")

  var now = start.saved(), past = List<(SavedDraft, Text)>(), refusals = 0
  for _ in 0..25 {
    from = rng.choice(corners_of(now.strokes)) else panic("the strokes were lost")
    near = [from.x, from.y].map(it => (it - 8 + rng.below(17)).clamp(1, 79))
    shown = electrodes(tab)
    drag_along(tab, "{from.x},{from.y} 1,78 {near[0]},{near[1]}", on: :sheet)
    wanted = model(now, from, point(near[0], near[1]))
    expect saved_in(tab) == (wanted else now)
      and (tab.count(css(".fault")) == 1) == (wanted is none)
    if wanted is none { refusals += 1 }
    if wanted is some(next) and next != now { past.push((replace(edit now, next), shown)) }
  }

  expect refusals > 0 and past.size > 5
  for (earlier, shown) in past.reversed() {
    tab.press("ctrl+z")
    expect saved_in(tab) == earlier and electrodes(tab) == shown
  }

  expect tab.is_disabled("Undo")
}
