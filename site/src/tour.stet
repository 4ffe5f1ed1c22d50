// Finds a cheap order and direction for the strokes, which is a traveling salesman's problem. It
// knows nothing of glass, only what it costs to link one end to another.
//
// End 0 is the start, and the last end is the finish. Between them, ends 1 and 2 belong to one
// stroke, 3 and 4 to the next, and so on.
import random

// In `order`, each end at an even position is linked to the end after it.
pub type Tour { pub readonly order: List<Int>, costs: List<List<Int>>, rng: random.Rng }

// The seed is fixed, so that everyone gets the same answer. A link has to cost the same both ways.
pub fn Tour.new(take costs: List<List<Int>>) -> Tour {
  var tour = Tour { order: List.filled_by(costs.size, i => i), costs, rng: random.new(1) }
  tour.settle(tour.order)
  tour
}

pub fn Tour.cost(self) -> Int {
  var total = 0
  for at in 0..@order.size by 2 { total += @costs[@order[at]][@order[at + 1]] }
  total
}

// Makes the link at position `at` dearer, so that later orders tend to avoid it.
pub fn Tour.penalize(edit self, at: Int, amount: Int) {
  (a, b) = (@order[at], @order[at + 1])
  @costs[a][b] += amount
  @costs[b][a] += amount
}

// Tries some random changes, and keeps those that do no harm. The first is kept in any case, so
// that one call after another doesn't stay in the same rut.
pub fn Tour.improve(edit self, tries: Int) {
  var best = Int.max_value()
  for _ in 0..tries {
    before = copy @order
    @shake()
    cost = @cost()
    if cost <= best { best = cost } else { @order = before }
  }
}

fn Tour.shake(edit self) {
  var changed = List<Int>()
  links = @order.size / 2
  for _ in 0..3 {
    (i, j) = (@rng.below(links), @rng.below(links))
    changed += @relink(2 * i, 2 * j)
  }

  @settle(changed)
}

// Relinks the ends that are `pending`, and any that this disturbs, for as long as that saves
// anything.
fn Tour.settle(edit self, take pending: List<Int>) {
  while pending.pop() is some(end) {
    position = @order.find(end) else panic("an end was lost")
    at = position - position % 2
    if @best_partner(at) is some(other) { pending += @relink(at, other) }
  }
}

fn Tour.best_partner(self, at: Int) -> Int? {
  from_first = @costs[@order[at]]
  from_second = @costs[@order[at + 1]]
  present = from_first[@order[at + 1]]
  var best: Int? = none, best_saving = 0
  for other in 0..@order.size by 2 {
    (c, d) = (@order[other], @order[other + 1])
    saving = present + @costs[c][d] - from_first[c] - from_second[d]
    if other != at and saving > best_saving {
      best = other
      best_saving = saving
    }
  }

  best
}

// Cuts two links and turns round everything between them. Returns the four ends that were cut.
fn Tour.relink(edit self, i: Int, j: Int) -> List<Int> {
  @order[min(i, j) + 1..max(i, j) + 1].reverse()
  [@order[i], @order[i + 1], @order[j], @order[j + 1]]
}
