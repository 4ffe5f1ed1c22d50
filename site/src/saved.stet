// What the browser keeps for each sign.
import json { Json }
import ./design { Design }
import ./geometry { Coordinate, point }
import ./tube { Tube }

pub data Stop { x: Coordinate, y: Coordinate, is_lit: Bool }
pub Stop is Json

pub data Best { price: Size, stars: Int }
pub Best is Json

pub data Job { stops: List<Stop> = [], best: Best? = none }
pub Job is Json

// Jobs are found by their sign's title.
pub data Jobs { by_title: Map<Text, Job> = Map() }
pub Jobs is Json

pub fn stops(tube: Tube) -> List<Stop> {
  tube.stretches.map(it => Stop { x: it.line.to.x, y: it.line.to.y, is_lit: it.layer == :front })
}

pub fn Job.note_score(edit self, score: Best) {
  claim @best is some(best) and best.price <= score.price
  claim if old @best is some(earlier) { @best is some(best) and best.price <= earlier.price }

  if @best is some(best) and best.price <= score.price { return }
  @best = score
}

// A save may have been edited, or made for an older drawing. So it's bent again under the rules, as
// far as they allow.
pub fn Job.restore(self, design: Design) -> Tube {
  var tube = Tube(design)
  for stop in @stops {
    tube.extend(point(stop.x, stop.y), if stop.is_lit { :front } else { :rear }) catch _ { break }
  }

  tube
}
