// Steps and questions that the page tests share.
import json
import test_tabs { BrowserTab, becomes_true, css, open_blank_tab, open_tab }
import ./collection { SavedSigns }
import ./design { points }
import ./draft { Draft }
import ./drawn { Drawn }
import ./link
import ./samples { sketched, zed_path }

pub fn open_phone(address: Str, width: Int = 390, height: Int = 800) -> BrowserTab {
  tab = open_blank_tab()
  tab.add_touch_screen()
  tab.resize(width, height)
  tab.visit(address)
  tab
}

pub type Surface = board | sheet
pub type Pointer = mouse | finger

// Moves the mouse through each point of a path such as "10,14 15,9".
pub fn point_along(tab: BrowserTab, path: Str, on: Surface = :board) {
  for spot in points(path) { tab.point_at(css("#{on.name}"), F64(spot.x), F64(spot.y)) }
}

// Presses at the start of a path, and follows the rest of it without letting go.
pub fn hold_along(tab: BrowserTab, path: Str, on: Surface = :board, with_a: Pointer = :mouse) {
  paper = css("#{on.name}")
  for i, spot in points(path) {
    (x, y) = (F64(spot.x), F64(spot.y))
    match with_a {
      :mouse => {
        tab.point_at(paper, x, y)
        if i == 0 { tab.pointer_down() }
      }
      :finger => if i == 0 { tab.finger_down(paper, x, y) } else { tab.finger_move(paper, x, y) }
    }
  }
}

// Presses at the start of a path, and lets go at its end.
pub fn drag_along(tab: BrowserTab, path: Str, on: Surface = :board, with_a: Pointer = :mouse) {
  hold_along(tab, path, on: on, with_a: with_a)
  if with_a == :mouse { tab.pointer_up() } else { tab.finger_up() }
}

// Presses and lets go at each point of a path.
pub fn click_along(tab: BrowserTab, path: Str, on: Surface = :board, with_a: Pointer = :mouse) {
  for pair in path.words() { drag_along(tab, pair, on: on, with_a: with_a) }
}

// Clicks along a path such as "10,10 30,15; 20,5 20,30" on the sheet. A semicolon lifts the pen.
pub fn draw_along(tab: BrowserTab, path: Str) {
  for i, part in path.split(';').list() {
    if i > 0 { tab.click("Lift pen") }
    click_along(tab, part, on: :sheet)
  }
}

pub fn press_keys(tab: BrowserTab, keys: Str) {
  for key in keys.words() { tab.press(key) }
}

// Makes a move by keyboard, to the spot that's this many centimeters from the tip.
pub fn move_by(tab: BrowserTab, dx: Int, dy: Int) {
  tab.focus(css("#board"))
  for _ in 0..dx.abs() {
    tab.press(if dx < 0 { "shift+left" } else { "shift+right" })
  }

  for _ in 0..dy.abs() {
    tab.press(if dy < 0 { "shift+up" } else { "shift+down" })
  }

  tab.press("enter")
}

// Some attributes of one element, joined by commas.
pub fn attributes(tab: BrowserTab, selector: Str, names: Str = "cx cy") -> Text {
  names.words().list().map(name => tab.attribute(css(selector), name) else "?").join(",")
}

// How many stretches are drawn on the front, and how many on the rear.
pub fn layers(tab: BrowserTab) -> (Int, Int) {
  (tab.count(css("#board .front")), tab.count(css("#board .rear")))
}

pub fn stretches_bent(tab: BrowserTab) -> Int {
  (front, rear) = layers(tab)
  front + rear
}

pub fn advice_text(tab: BrowserTab) -> Text { tab.texts(css("#advice")).join("") }

// What a screen reader is told of the aim, on the board or the sheet.
pub fn aim_text(tab: BrowserTab) -> Text { tab.texts(css("#aim")).join("") }

// One way to trace the flamingo, all but the last stroke, which goes to 56,69.
pub const nearly_a_flamingo = """
  14,16 19,14 15,9 10,14 11,22 15,9 19,4 27,4 32,10 31,17 25,25 25,29 29,30 35,25 44,24 53,29 60,41
  51,40 42,45 36,45 25,41 18,33 19,24 26,15 24,12 19,14 21,8 24,8 37,34 44,32 51,31 45,38 37,40
  29,35 36,45 36,57 50,54 42,45 29,62 30,58 36,57 36,69 16,69 21,67 26,69 31,67 36,69 41,67 46,69
  51,67
  """

pub fn strokes_drawn(tab: BrowserTab) -> Int { tab.count(css("#sheet .stroke")) }

// Where electrodes A and B are shown, as in "10 40, 40 10".
pub fn electrodes(tab: BrowserTab) -> Text {
  ["A", "B"]
    .map(letter => {
      place = tab.attribute(css(".electrode", text: letter), "transform") else ""
      place.replace("translate(", "").replace(")", "")
    })
    .join(", ")
}

// Puts a drawing on the sheet by way of its save, which is quicker than clicking.
pub fn lay_out(tab: BrowserTab, path: Str) {
  tab.store(:local, "draft", json.encode(Draft(sketched(path)).saved()))
}

// Puts these signs on the shelf, in place of any others.
pub fn stock(tab: BrowserTab, signs: [Drawn]) {
  tab.store(:local, "my_signs", json.encode(SavedSigns { codes: signs.map(it => link.write(it)) }))
}

// Replaces the saved jobs with these, each of which is a sign's key and the JSON for its job.
pub fn store_jobs(tab: BrowserTab, jobs: [(Str, Str)], is_heard: Bool = true) {
  members = jobs.map(((key, job)) => "{json.quote(key)}:{job}").join(",")
  tab.store(:local, "jobs", `{"by_title":{` + members + `}}`, is_heard: is_heard)
}

pub fn play_as(tab: BrowserTab, name: Str) {
  tab.type("Name", name)
  tab.click("Play it")
}

// Draws a Z from its top left to its bottom right, and opens it.
pub fn draw_zed(tab: BrowserTab) {
  tab.click("Draw your own")
  draw_along(tab, zed_path)
  place_on_zed(tab)
  play_as(tab, "Zed")
}

// Takes one hint on the flamingo, and then draws the Z and lights it.
pub fn finish_zed() -> BrowserTab {
  tab = open_tab("/")
  tab.click("Hint")
  draw_zed(tab)
  click_along(tab, "40,10 10,40 40,40")
  tab
}

pub fn place_on_zed(tab: BrowserTab) {
  tab.click("Place A")
  draw_along(tab, "10,10")
  tab.click("Place B")
  draw_along(tab, "40,40")
}

// Every amount on the bill: for wasted glass, for bends, and then the `prices`.
pub fn amounts(tab: BrowserTab) -> List<Text> { tab.texts(css("#bill dd")) }

// The total, the master's price and any best price.
pub fn prices(tab: BrowserTab) -> List<Text> { amounts(tab)[2..].list() }

pub fn total(tab: BrowserTab) -> Text { prices(tab)[0] }

pub fn is_lit(tab: BrowserTab) -> Bool { tab.is_visible("It's lit!") }

// The verdict's stars, as in "2 of 3 stars".
pub fn award(tab: BrowserTab) -> Text? { tab.attribute(css(".award"), "aria-label") }

// Each of my signs and its stars, as in "Zed 3", once the master has priced them.
pub fn shelved(tab: BrowserTab) -> List<Text> {
  expect becomes_true(20s, () => tab.count(css("nav li [role=img]")) == tab.count(css("nav li")))
  List.filled_by(tab.count(css("nav li")), i => {
    row = "nav li:nth-child({i + 1})"
    "{tab.texts(css("{row} .name"))[0]} {tab.count(css("{row} .earned"))}"
  })
}

// The strokes of one class on the sheet, in order, as in "10,10 40,10; 40,10 10,40".
pub fn lines_shown(tab: BrowserTab, class: Str = "stroke") -> Text {
  List
    .filled_by(tab.count(css("#sheet .{class}")), i => {
      one = "#sheet :nth-child({i + 1} of .{class})"
      "{attributes(tab, one, names: "x1 y1")} {attributes(tab, one, names: "x2 y2")}"
    })
    .join("; ")
}
