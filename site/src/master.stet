// The master bender, who sets the price to beat and gives hints. The search only proposes an order
// for the strokes. Each proposal is then bent from a real Tube, under the same rules as the
// player's.
import ./bill { Bill, cents_per_bend }
import ./design { Design }
import ./geometry { Point, line }
import ./jumps { jump }
import ./tour { Tour }
import ./tube { Stretch, Tube, are_close, bend_gap }

// The search goes past its usual number of proposals only while none has worked.
const usual_proposals = 40
const most_proposals = 160

// What a link is marked up by, in cents, each time that it needs a detour or can't be made.
const detour_penalty = 100
const failure_penalty = 400

// A place to link from or to, and the glass that leads up to it. An electrode has none.
data End { at: Point, arriving: Stretch? }

// Finishes the tube as cheaply as the search can manage, which may not be the cheapest possible.
pub fn finish(tube: Tube) -> Tube? {
  claim if result is some(finished) { finished.is_finished() and finished.continues(tube) }
  claim if result is some(finished) { finished.buries_no_corner(tube) }

  ends = loose_ends(tube)
  var tour = Tour(ends.map(a => ends.map(b => link_cost(a, b))))
  var best: Tube? = none, best_price = Int.max_value()
  for count in 0..most_proposals {
    if count >= usual_proposals and best is not none { break }
    tour.improve(ends.size)
    candidate = bend(tube, ends, edit tour) else continue
    price = Bill(candidate.stretches).total()
    if candidate.is_finished() and price < best_price {
      best = candidate
      best_price = price
    }
  }

  best
}

// The master's price for a fresh sign. It has none for one that it can't finish.
pub fn price_for(design: Design) -> Int? { bill.price_of(finish(Tube(design))) }

fn loose_ends(tube: Tube) -> List<End> {
  var ends: List<End> = [End { at: tube.tip(), arriving: tube.stretches.last() }]
  for stroke in tube.unlit() {
    for way in [stroke.line.reversed(), stroke.line] {
      ends.push(End { at: way.to, arriving: Stretch { line: way, layer: :front } })
    }
  }

  ends.push(End { at: tube.design.end, arriving: none })
  ends
}

// What a link adds to the bill, if nothing is in its way.
fn link_cost(a: End, b: End) -> Int {
  link = line(a.at, b.at)
  var glass = List<Stretch>()
  if a.arriving is some(stretch) { glass.push(stretch) }
  if a.at != b.at { glass.push(Stretch { line: link, layer: :rear }) }
  if b.arriving is some(stretch) { glass.push(stretch.reversed()) }

  detour = if a.at != b.at and are_close(a.at, b.at) { 3 * cents_per_bend } else { 0 }
  Bill { waste: link.millimeters(), bends: Bill(glass).bends }.total() + detour
}

// Bends the tour's order in glass, and tells the tour which links gave trouble.
fn bend(take tube: Tube, ends: [End], edit tour: Tour) -> Tube? {
  claim if result is some(bent) { bent.continues(old tube) and bent.buries_no_corner(old tube) }

  stops = tour.order.map(end => ends[end].at)
  for at in 0..stops.size by 2 {
    {
      if travel(edit tube, stops[at + 1]) == :detour { tour.penalize(at, detour_penalty) }
      if stops.get(at + 2) is some(corner) { tube.extend(corner, :front) }
    } catch _ {
      tour.penalize(at, failure_penalty)
      return none
    }
  }

  tube
}

type Way = direct | detour

// Takes the tube to `target` on the rear layer, with one bend on the way if it needs that.
fn travel(edit tube: Tube, target: Point) -> Way {
  claim tube.continues(old tube) and tube.buries_no_corner(old tube)

  if tube.tip() == target { return :direct }
  tube = jump(copy tube, target) catch refusal {
    for via in waypoints(tube, target) {
      tube = jump(jump(copy tube, via), target) catch _ { continue }
      return :detour
    }

    fail refusal
  }

  :direct
}

// The places where a detour might bend, shortest first: at a corner, or just clear of the rear
// glass.
fn waypoints(tube: Tube, target: Point) -> List<Point> {
  var centers: List<Point> = [tube.tip(), target]
  for stretch in tube.stretches {
    if stretch.layer == :rear { centers.extend([stretch.line.from, stretch.line.to]) }
  }

  var found = tube.design.corners()
  for center in centers {
    for dx in [-bend_gap, 0, bend_gap] {
      for dy in [-bend_gap, 0, bend_gap] {
        found.push(tube.design.on_sheet(center.x + dx, center.y + dy))
      }
    }
  }

  found.sorted_by(via => line(tube.tip(), via).millimeters() + line(via, target).millimeters())
}
