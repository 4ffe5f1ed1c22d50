// The master's help with the player's own tube.
import ./master
import ./tube { Tube }

// `next` is the tube after the hint, and `route` is the finished sign that it leads to.
pub data Hint { next: Tube, route: Tube }

// A search is slow, so the `known` routes come first. Those may be for any tube, or any design.
pub fn hint_for(tube: Tube, known: [Tube?]) -> Hint? {
  claim if result is some(hint) {
    hint.next.continues(tube) and hint.next.stretches.size == tube.stretches.size + 1
  }

  // A hint never leads into a dead end, and its route always has the next one.
  claim if result is some(hint) { hint.route.is_finished() and hint.route.continues(hint.next) }
  claim every it in known {
    if it is some(route) and route.is_finished() and route.continues(tube) {
      (result is none) == tube.is_finished()
    }
  }

  if tube.is_finished() { return none }
  route = try way_on(tube, known)
  Hint { next: route.cut_to(tube.stretches.size + 1), route }
}

fn way_on(tube: Tube, known: [Tube?]) -> Tube? {
  for it in known {
    route = it else continue
    if route.cut_to(tube.stretches.size) == tube and route.is_finished() { return route }
  }

  master.finish(tube)
}
