// Long runs of play, which check the state that joins the proved rules to the screen.
import random
import test_tabs { BrowserTab, css, open_tab }
import ./bill { Bill }
import ./design { points }
import ./geometry { Point }
import ./lettering
import ./moves
import ./playing { attributes, is_lit, layers, move_by, prices }
import ./tube { Tube }

with test_tabs

// An N takes two bends and no black glass.
const masters_price = 400

// What the bench should hold, with plain lists for Undo and Redo.
data Model {
  tube: Tube,
  past: List<Tube> = [],
  future: List<Tube> = [],
  goes_behind: Bool = false,
  is_refused: Bool = false,
  finishes: List<Tube> = [],
}

fn price_of(tube: Tube) -> Int { Bill(tube.stretches).total() }

// The sort is stable, so the earlier wins a tie.
fn Model.best(self) -> Tube? { @finishes.sorted_by(it => price_of(it)).first() }

fn Model.take_up(edit self, take tube: Tube) {
  if tube.is_finished() { @finishes.push(tube) }
  @tube = tube
  @goes_behind = false
  @is_refused = false
}

fn Model.change(edit self, take tube: Tube) {
  @past.push(@tube)
  @future = []
  @take_up(tube)
}

fn Model.move(edit self, tab: BrowserTab, target: Point) {
  if @tube.is_finished() or target == @tube.tip() { return }
  move_by(tab, target.x - @tube.tip().x, target.y - @tube.tip().y)
  next = moves.reach(@tube, target, stays_behind: @goes_behind) catch _ {
    @is_refused = true
    return
  }

  @change(next)
}

type Step = light | jump | wander | go_behind | back | forward | start_again | my_best | reload

// Takes the step both on the page and in the model.
fn Model.play(edit self, tab: BrowserTab, step: Step, edit rng: random.Rng) {
  design = copy @tube.design
  match step {
    :light => @move(tab, rng.choice(moves.next_corners(@tube)) else design.end)
    :jump => @move(tab, rng.choice(design.corners()) else design.end)
    :wander => @move(tab, design.on_sheet(rng.below(design.width), rng.below(design.height)))
    :go_behind => {
      tab.press("b")
      if not @tube.is_finished() { @goes_behind = not @goes_behind }
    }
    :back => {
      tab.press("ctrl+z")
      earlier = @past.pop() else return
      @future.push(@tube)
      @take_up(earlier)
    }
    :forward => {
      tab.press("ctrl+shift+z")
      later = @future.pop() else return
      @past.push(@tube)
      @take_up(later)
    }
    :start_again => if not @tube.stretches.is_empty() {
      tab.click("Start over")
      @change(@tube.cut_to(0))
    }
    :my_best => if @best() is some(best) and best != @tube {
      tab.click("My best")
      @change(best)
    }
    :reload => {
      tab.reload()

      // A jump is one step of Undo, whatever joins it has.
      glass = copy @tube.stretches
      var past = List<Tube>()
      for i, stretch in glass {
        is_join = i > 0
          and glass[i - 1].layer == :rear
          and stretch.layer == :rear
          and Bill(glass[i - 1..i + 1]).bends == 0
        if not is_join { past.push(@tube.cut_to(i)) }
      }

      self = Model { tube: @tube, past, finishes: @finishes }
    }
  }
}

fn Model.expect_shown(self, tab: BrowserTab) {
  glass = @tube.stretches
  lit = glass.count(it => it.layer == :front)
  expect is_lit(tab) == @tube.is_finished()
  if not @tube.is_finished() {
    expect attributes(tab, ".tip") == "{@tube.tip().x},{@tube.tip().y}"
    expect layers(tab) == (lit, glass.size - lit)
  }

  best_price = @best().map(it => price_of(it))
  cents = [some(price_of(@tube)), some(masters_price), best_price].filter_map(it => it)
  expect prices(tab) == cents.map(it => bill.dollars(it))
  expect tab.is_disabled("Undo") == @past.is_empty()
    and tab.is_disabled("Redo") == @future.is_empty()
  expect tab.is_disabled("My best") == (@finishes.is_empty() or @best() == @tube)
  expect tab.attribute("Go behind", "aria-pressed") == "{@goes_behind}"
  expect (tab.count(css(".fault")) == 1) == @is_refused
}

test "through random play on an N, the page agrees with a plain model" {
  set_time_limit(120s)
  tab = open_tab("/?words=N")
  var model = Model { tube: Tube(lettering.write("N")) }, rng = random.new(each(0..6))

  // Random play may never finish the sign, so each run begins with a dear finish to improve on.
  for target in points("6,6 2,6 2,2 6,6 16,22 16,6") { model.move(tab, target) }
  expect model.finishes.map(it => price_of(it)) == [2370]

  for _ in 0..60 {
    // Lighting is favored, so that the sign gets finished.
    step: Step = if rng.below(3) == 0 { :light } else { Step.all[rng.below(Step.all.size)] }
    model.play(tab, step, edit rng)
    model.expect_shown(tab)
  }
}
