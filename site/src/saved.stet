// What the browser keeps for each sign.
import json { Json }
import ./bill { Rating }
import ./design { Design }
import ./geometry { Coordinate, point }
import ./tube { Layer, Tube }

pub data Stop { x: Coordinate, y: Coordinate, is_lit: Bool }
pub Stop is Json

pub data Score { price: Size, stars: Rating }

// A score as it's saved, which may have been edited, so read it through `Job.score`.
pub data Best { price: Size, stars: Int }
pub Best is Json

pub data Job { stops: List<Stop> = [], best: Best? = none }
pub Job is Json

// Jobs are found by their sign's title.
pub data Jobs { by_title: Map<Text, Job> = Map() }
pub Jobs is Json

// Reads as much of a save as it can, so that one bad value doesn't lose every sign's job.
pub fn read_jobs(text: Str) -> Jobs? {
  if json.try_decode<Jobs>(text) is some(whole) { return whole }

  document = json.parse(text) catch _ { return none }
  var jobs = Jobs {}
  for entry in try document.at("by_title").as_object() {
    jobs.by_title[entry.name] = salvage(entry.value)
  }

  jobs
}

// Keeps the stops before the first that can't be read, and the score if that can be.
fn salvage(saved: json.Node) -> Job {
  var job = Job { best: saved.at("best").decode<Best?>() catch _ { none } }
  for item in saved.at("stops").as_list() else json.no_items {
    stop = item.decode<Stop>() catch _ { break }
    job.stops.push(stop)
  }

  job
}

pub fn stops(tube: Tube) -> List<Stop> {
  tube.stretches.map(it => Stop { x: it.line.to.x, y: it.line.to.y, is_lit: it.layer == :front })
}

// The best score so far. One whose stars couldn't have been earned doesn't count.
pub fn Job.score(self) -> Score? {
  claim (result is not none) == (@best is some(kept) and 1 <= kept.stars <= 3)
  claim if result is some(score) { @best == Best { price: score.price, stars: score.stars } }

  best = try @best
  Score { price: best.price, stars: try Rating.of(best.stars) }
}

pub fn Job.note_score(edit self, score: Score) {
  spec is_beaten = old @score() is some(earlier) and earlier.price <= score.price
  claim if is_beaten { identical(self, old self) } else { @score() == score }
  claim @stops == old @stops
  claim @score() is some(best) and best.price <= score.price
  claim if old @score() is some(earlier) { @score() is some(best) and best.price <= earlier.price }

  if @score() is some(best) and best.price <= score.price { return }
  @best = Best { price: score.price, stars: score.stars }
}

// A save may have been edited, or made for an older drawing. So it's bent again under the rules, as
// far as they allow.
pub fn Job.restore(self, design: Design) -> Tube {
  claim result.design == Frozen.of(design) and follows(result, @stops)
  claim if @stops.get(result.stretches.size) is some(stop) {
    result.refusal(point(stop.x, stop.y), stop.layer()) is not none
  }

  var tube = Tube(design)
  for done, stop in @stops {
    invariant tube.stretches.size == done and follows(tube, @stops)

    tube.extend(point(stop.x, stop.y), stop.layer()) catch _ { break }
  }

  tube
}

fn Stop.layer(self) -> Layer {
  if @is_lit { :front } else { :rear }
}

// Whether the tube goes by these stops, as far as it goes at all.
spec fn follows(tube: Tube, path: [Stop]) -> Bool {
  tube.stretches.size <= path.size and every i, it in tube.stretches {
    it.line.to == point(path[i].x, path[i].y) and it.layer == path[i].layer()
  }
}

pub proof fn a_saved_tube_comes_back(tube: Tube, job: Job, design: Design) {
  require job.stops == stops(tube) and tube.design == Frozen.of(design)
  claim job.restore(design) == tube

  restored = job.restore(design)
  count = restored.stretches.size
  prove every i in 0..count { restored.stretches[i] == tube.stretches[i] }
  if count < tube.stretches.size { can_be_bent_again(restored, tube) }
}

// The rules refuse no stretch that a tube can have.
proof fn can_be_bent_again(start: Tube, whole: Tube) {
  require whole.continues(start) and start.stretches.size < whole.stretches.size

  spec next = whole.stretches[start.stretches.size]
  claim start.refusal(next.line.to, next.layer) is none

  prove start.stretch_to(next.line.to, next.layer) == next
}
