// What the browser keeps for each sign. Players' saves have to go on opening, so two fields are
// written under other names than they have here.
import json { Json }
import ./bill { Bill, Rating }
import ./design { Design }
import ./geometry { Coordinate, point }
import ./tube { Layer, Tube }

pub data Stop { x: Coordinate, y: Coordinate, is_lit: Bool }
pub Stop is Json

// A sign's best finish. One from an older save has no tube.
pub type Score { pub readonly price: Int, pub readonly stars: Rating, pub readonly tube: Tube? }
  claim if @tube is some(kept) {
    kept.is_finished() and @price == Bill(kept.stretches).total()
  }

// All that older saves kept of a finish. It may have been edited, so read it through `Job.score`.
pub data BareScore { price: Size, stars: Int }
pub BareScore is Json

pub data Job {
  // The tube that's on the board.
  stops: List<Stop> = [],
  // The page never makes one of these, and drops it once there's a best tube to take its place.
  bare: BareScore? = none,
  // The cheapest finished tube.
  best_stops: List<Stop>? = none,
  // The route of the latest hint. A search from partway along it may not find it again.
  route_stops: List<Stop>? = none,
}

pub Job is Json { bare as "best" }

// Jobs are found by their sign's key. That's the title of a picture or of words, and for a drawn
// sign it's `link.key`.
pub data Jobs { by_key: Map<Text, Job> = Map() }
pub Jobs is Json { by_key as "by_title" }

// Reads as much of a save as it can, so that one bad value doesn't lose every sign's job.
pub fn read_jobs(text: Str) -> Jobs? {
  if json.try_decode<Jobs>(text) is some(whole) { return whole }

  document = json.parse(text) catch _ { return none }
  var jobs = Jobs {}
  for entry in try document.at("by_title").as_object() {
    jobs.by_key[entry.name] = salvage(entry.value)
  }

  jobs
}

// Keeps the stops before the first that can't be read, and each other part if that can be.
fn salvage(saved: json.Node) -> Job {
  var job = Job {
    bare: saved.at("best").decode<BareScore?>() catch _ { none },
    best_stops: saved.at("best_stops").decode<List<Stop>?>() catch _ { none },
    route_stops: saved.at("route_stops").decode<List<Stop>?>() catch _ { none },
  }

  for item in saved.at("stops").as_list() else json.no_items {
    stop = item.decode<Stop>() catch _ { break }
    job.stops.push(stop)
  }

  job
}

pub fn stops(tube: Tube) -> List<Stop> {
  tube.stretches.map(it => Stop { x: it.line.to.x, y: it.line.to.y, is_lit: it.layer == :front })
}

// The best finish so far. If there's a tube, its price and stars are worked out afresh.
pub fn Job.score(self, design: Design, masters_price: Int?) -> Score? {
  claim result?.tube == @best_tube(design)
  claim if result is some(score) and score.tube is not none {
    score.stars == bill.stars(score.price, masters_price)
  }

  claim if @best_tube(design) is none { result == @bare_score() }

  tube = @best_tube(design) else return @bare_score()
  price = Bill(tube.stretches).total()
  Score { price, stars: bill.stars(price, masters_price), tube }
}

// A saved best tube counts only if the rules allow all of it, and it finishes the sign.
fn Job.best_tube(self, design: Design) -> Tube? {
  claim if result is some(tube) {
    tube.is_finished()
      and tube.design == Frozen.of(design)
      and @best_stops is some(path)
      and tube.stretches.size == path.size
      and follows(tube, path)
  }

  path = try @best_stops
  tube = restore(path, design)
  if tube.stretches.size == path.size and tube.is_finished() { tube } else { none }
}

// An older save's score. One whose stars couldn't have been earned doesn't count.
fn Job.bare_score(self) -> Score? {
  claim (result is not none) == (@bare is some(kept) and 1 <= kept.stars <= 3)
  claim if result is some(score) {
    @bare is some(kept) and kept.price == score.price and kept.stars == score.stars
  }

  bare = try @bare
  Score { price: bare.price, stars: try Rating.of(bare.stars), tube: none }
}

// Saves the tube that's on the board, and keeps it as the best if it's the cheapest finish so far.
pub fn Job.note(edit self, tube: Tube) {
  spec price = Bill(tube.stretches).total()
  spec is_best = tube.is_finished() and match (old @best_tube(tube.design), old @bare_score()) {
    (some(earlier), _) => price < Bill(earlier.stretches).total()
    (none, some(bare)) => price <= bare.price
    (none, none) => true
  }

  claim @stops == stops(tube) and @route_stops == old @route_stops
  claim if is_best { @best_tube(tube.design) == tube and @bare is none }
  claim if not is_best { @best_stops == old @best_stops and @bare == old @bare }

  // A best tube is never lost, and only gives way to a cheaper one.
  claim if old @best_tube(tube.design) is some(earlier) {
    @best_tube(tube.design) is some(kept)
      and (kept == earlier or Bill(kept.stretches).total() < Bill(earlier.stretches).total())
  }

  @stops = stops(tube)
  if not tube.is_finished() or not @is_beaten_by(tube) { return }
  proof a_saved_tube_comes_back(tube, stops(tube), tube.design)
  @best_stops = stops(tube)
  @bare = none
}

// In a tie the earlier tube stays, but a bare price gives way.
fn Job.is_beaten_by(self, tube: Tube) -> Bool {
  price = Bill(tube.stretches).total()
  if @best_tube(tube.design) is some(kept) { return price < Bill(kept.stretches).total() }
  bare = @bare_score() else return true
  price <= bare.price
}

pub fn Job.note_route(edit self, route: Tube) {
  claim @route(route.design) == route
  claim identical(self, Job { ..old self, route_stops: @route_stops })

  proof a_saved_tube_comes_back(route, stops(route), route.design)
  @route_stops = stops(route)
}

// If the save has been edited, this may not be finished, and then no hint follows it.
pub fn Job.route(self, design: Design) -> Tube? { restore(try @route_stops, design) }

// A save may have been edited, or made for an older drawing. So it's bent again under the rules, as
// far as they allow.
pub fn restore(path: [Stop], design: Design) -> Tube {
  claim result.design == Frozen.of(design) and follows(result, path)
  claim if path.get(result.stretches.size) is some(stop) {
    result.refusal(point(stop.x, stop.y), stop.layer()) is not none
  }

  var tube = Tube(design)
  for done, stop in path {
    invariant tube.stretches.size == done and follows(tube, path)

    tube.extend(point(stop.x, stop.y), stop.layer()) catch _ { break }
  }

  tube
}

fn Stop.layer(self) -> Layer {
  if @is_lit { :front } else { :rear }
}

// Whether the tube goes by these stops, as far as it goes at all.
spec fn follows(tube: Tube, path: [Stop]) -> Bool {
  tube.stretches.size <= path.size and every i, it in tube.stretches {
    it.line.to == point(path[i].x, path[i].y) and it.layer == path[i].layer()
  }
}

pub proof fn a_saved_tube_comes_back(tube: Tube, path: [Stop], design: Design) {
  require path == stops(tube) and tube.design == Frozen.of(design)
  claim restore(path, design) == tube

  restored = restore(path, design)
  count = restored.stretches.size
  prove every i in 0..count { restored.stretches[i] == tube.stretches[i] }
  if count < tube.stretches.size { can_be_bent_again(restored, tube) }
}

// The rules refuse no stretch that a tube can have.
proof fn can_be_bent_again(start: Tube, whole: Tube) {
  require whole.continues(start) and start.stretches.size < whole.stretches.size

  spec next = whole.stretches[start.stretches.size]
  claim start.refusal(next.line.to, next.layer) is none

  prove start.stretch_to(next.line.to, next.layer) == next
}
