// The brief's rules, as a player would see them broken. The claims on Tube call the same helpers as
// its code, so a slip in one would change both. These use only coordinates and layers.
import ./crossing { arms_alternate, passes_cross_when_arms_alternate, separate_lines_diverge }
import ./design { Design }
import ./geometry { Line, Pass, Point }
import ./touching { meet, shared_spot_collides }
import ./tube { Tube }

pub proof fn a_finished_sign_is_the_drawing(tube: Tube) {
  require tube.is_finished()
  claim every stroke in tube.design.strokes {
    tube.stretches.count(it => it.layer == :front and have_same_ends(it.line, stroke.line)) == 1
  }

  claim every it in tube.stretches {
    it.layer == :rear or any stroke in tube.design.strokes { have_same_ends(it.line, stroke.line) }
  }

  claim if tube.stretches.last() is some(last) { last.line.to == tube.design.end }
}

// If two stretches on a layer share a spot, it's an end of both.
pub proof fn stretches_meet_only_at_ends(tube: Tube, m: Size, n: Size, i: Int, j: Int, steps: Int) {
  require m < n < tube.stretches.size and tube.stretches[m].layer == tube.stretches[n].layer
  require 0 <= i <= steps and 0 <= j <= steps
  require meet(tube.stretches[m].line, tube.stretches[n].line, i, j, steps)
  claim (i == 0 or i == steps) and (j == 0 or j == steps)

  if 0 < i < steps or 0 < j < steps {
    shared_spot_collides(tube.stretches[m].line, tube.stretches[n].line, i, j, steps)
  }
}

// If the tube goes through a point twice on one layer, it stays on its own side.
pub proof fn never_cuts_across(tube: Tube, m: Size, n: Size) {
  require 0 < m < n < tube.stretches.size

  spec a = tube.stretches[m - 1]
  spec b = tube.stretches[m]
  spec c = tube.stretches[n - 1]
  spec d = tube.stretches[n]
  spec first = Pass { before: a.line.from, at: a.line.to, after: b.line.to }
  spec second = Pass { before: c.line.from, at: c.line.to, after: d.line.to }

  require first.at == second.at and a.layer == b.layer and b.layer == c.layer and c.layer == d.layer

  claim not arms_alternate(first, second)

  separate_lines_diverge(first.at, a.line, b.line)
  separate_lines_diverge(first.at, a.line, c.line)
  separate_lines_diverge(first.at, a.line, d.line)
  separate_lines_diverge(first.at, b.line, c.line)
  separate_lines_diverge(first.at, b.line, d.line)
  separate_lines_diverge(first.at, c.line, d.line)
  passes_cross_when_arms_alternate(first, second)
}

pub proof fn bends_have_room(tube: Tube, m: Size, n: Size) {
  require m < tube.stretches.size and n < tube.stretches.size

  spec bend = tube.stretches[m].line.to
  spec is_on_bare_paper = not is_corner(tube.design, bend)
  claim are_3_cm_apart(bend, tube.stretches[m].line.from)
  claim if is_on_bare_paper and m != n { are_3_cm_apart(bend, tube.stretches[n].line.to) }
  claim if is_on_bare_paper {
    every stroke in tube.design.strokes {
      are_3_cm_apart(bend, stroke.line.from) and are_3_cm_apart(bend, stroke.line.to)
    }
  }
}

pub proof fn no_glass_is_out_of_sight(tube: Tube) {
  claim every it in tube.stretches {
    is_in_sight(tube.design, it.line.from) and is_in_sight(tube.design, it.line.to)
  }
}

spec fn have_same_ends(a: Line, b: Line) -> Bool { a == b or (a.from == b.to and a.to == b.from) }

spec fn is_corner(design: Design, spot: Point) -> Bool {
  any stroke in design.strokes { spot == stroke.line.from or spot == stroke.line.to }
}

spec fn are_3_cm_apart(a: Point, b: Point) -> Bool {
  (a.x - b.x) * (a.x - b.x) + (a.y - b.y) * (a.y - b.y) >= 3 * 3
}

spec fn is_in_sight(design: Design, spot: Point) -> Bool {
  1 <= spot.x <= design.width - 1 and 1 <= spot.y <= design.height - 1
}
