// What the browser keeps for each sign.
import json { Json }
import ./bill { Rating }
import ./design { Design }
import ./geometry { Coordinate, point }
import ./tube { Tube }

pub data Stop { x: Coordinate, y: Coordinate, is_lit: Bool }
pub Stop is Json

pub data Score { price: Size, stars: Rating }

// A score as it's saved, which may have been edited, so read it through `Job.score`. If its stars
// were a Rating, one bad number would make every sign's job unreadable.
pub data Best { price: Size, stars: Int }
pub Best is Json

pub data Job { stops: List<Stop> = [], best: Best? = none }
pub Job is Json

// Jobs are found by their sign's title.
pub data Jobs { by_title: Map<Text, Job> = Map() }
pub Jobs is Json

pub fn stops(tube: Tube) -> List<Stop> {
  tube.stretches.map(it => Stop { x: it.line.to.x, y: it.line.to.y, is_lit: it.layer == :front })
}

// The best score so far. One whose stars couldn't have been earned doesn't count.
pub fn Job.score(self) -> Score? {
  claim (result is not none) == (@best is some(kept) and 1 <= kept.stars <= 3)
  claim if result is some(score) { @best == Best { price: score.price, stars: score.stars } }

  best = try @best
  Score { price: best.price, stars: try Rating.of(best.stars) }
}

pub fn Job.note_score(edit self, score: Score) {
  spec is_beaten = old @score() is some(earlier) and earlier.price <= score.price
  claim if is_beaten { identical(self, old self) } else { @score() == score }
  claim @stops == old @stops
  claim @score() is some(best) and best.price <= score.price
  claim if old @score() is some(earlier) { @score() is some(best) and best.price <= earlier.price }

  if @score() is some(best) and best.price <= score.price { return }
  @best = Best { price: score.price, stars: score.stars }
}

// A save may have been edited, or made for an older drawing. So it's bent again under the rules, as
// far as they allow.
pub fn Job.restore(self, design: Design) -> Tube {
  var tube = Tube(design)
  for stop in @stops {
    tube.extend(point(stop.x, stop.y), if stop.is_lit { :front } else { :rear }) catch _ { break }
  }

  tube
}
