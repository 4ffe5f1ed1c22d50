// The brief's rules, as a player would see them broken. The claims on Tube call the same helpers as
// its code, so a slip in one would change both. These use only coordinates and layers, and
// `collide`, which touching.stet proves exact.
import ./crossing { arms_alternate, joints_cross_when_arms_alternate }
import ./design { Design }
import ./geometry { Line, Pass, Point, collide }
import ./sign { Sign }
import ./touching { meet, shared_spot_collides }
import ./tube { Layer, Stretch, Tube, joint }

pub proof fn each_stroke_glows_once(tube: Tube) {
  spec design = tube.design
  spec is_at_b = (tube.stretches.last()?.line.to else design.start) == design.end
  spec is_all_lit = every stroke in design.strokes { times_lit(tube, stroke.line) == 1 }
  claim tube.is_finished() == (is_all_lit and is_at_b)
  claim every stroke in design.strokes { times_lit(tube, stroke.line) <= 1 }
  claim every it in tube.stretches {
    it.layer == :rear or any stroke in design.strokes { have_same_ends(it.line, stroke.line) }
  }
}

// If two stretches on a layer share a spot, it's an end of both.
pub proof fn stretches_meet_only_at_ends(tube: Tube, m: Size, n: Size, i: Int, j: Int, steps: Int) {
  require m < n < tube.stretches.size and tube.stretches[m].layer == tube.stretches[n].layer
  require 0 <= i <= steps and 0 <= j <= steps
  require meet(tube.stretches[m].line, tube.stretches[n].line, i, j, steps)
  claim (i == 0 or i == steps) and (j == 0 or j == steps)

  if 0 < i < steps or 0 < j < steps {
    shared_spot_collides(tube.stretches[m].line, tube.stretches[n].line, i, j, steps)
  }
}

// If the tube goes through a point twice on one layer, it stays on its own side.
pub proof fn never_cuts_across(tube: Tube, m: Size, n: Size) {
  require 0 < m < n < tube.stretches.size

  spec a = tube.stretches[m - 1]
  spec b = tube.stretches[m]
  spec c = tube.stretches[n - 1]
  spec d = tube.stretches[n]
  spec first = Pass { before: a.line.from, at: a.line.to, after: b.line.to }
  spec second = Pass { before: c.line.from, at: c.line.to, after: d.line.to }

  require first.at == second.at and a.layer == b.layer and b.layer == c.layer and c.layer == d.layer

  claim not arms_alternate(first, second)

  joints_cross_when_arms_alternate(a.line, b.line, c.line, d.line)
}

pub proof fn bends_have_room(tube: Tube, m: Size, n: Size) {
  require m < tube.stretches.size and n < tube.stretches.size

  spec bend = tube.stretches[m].line.to
  spec is_on_bare_paper = not is_corner(tube.design, bend)
  claim are_3_cm_apart(bend, tube.stretches[m].line.from)
  claim if is_on_bare_paper and m != n { are_3_cm_apart(bend, tube.stretches[n].line.to) }
  claim if is_on_bare_paper {
    every stroke in tube.design.strokes {
      are_3_cm_apart(bend, stroke.line.from) and are_3_cm_apart(bend, stroke.line.to)
    }
  }
}

pub proof fn no_glass_is_out_of_sight(tube: Tube) {
  claim every it in tube.stretches {
    is_in_sight(tube.design, it.line.from) and is_in_sight(tube.design, it.line.to)
  }
}

// A player is never stopped by a rule that the stretch wouldn't break.
pub proof fn refusals_are_fair(tube: Tube, to: Point, layer: Layer) {
  spec way = Line { from: tube.stretches.last()?.line.to else tube.design.start, to }
  claim match tube.refusal(to, layer) {
    none => true
    some(:off_the_sheet) => not is_in_sight(tube.design, to)
    some(:off_the_drawing) =>
      layer == :front and not tube.design.strokes.any(it => have_same_ends(it.line, way))
    some(:already_lit) => layer == :front
      and tube.stretches.any(it => it.layer == :front and have_same_ends(it.line, way))
    some(:too_close(bend, other)) => {
      are_both_corners = is_corner(tube.design, bend) and is_corner(tube.design, other)
      bend == to and not are_3_cm_apart(bend, other) and (other == way.from or not are_both_corners)
    }
    some(:runs_into(other)) =>
      tube.stretches.has(Stretch { line: other, layer }) and collide(other, way)
    some(:crosses_at(pass)) => {
      tube.stretches.last() is some(last)
        and last.layer == layer
        and last.line.to == pass.at
        and tube.stretches.has(Stretch { line: Line { from: pass.before, to: pass.at }, layer })
        and tube.stretches.has(Stretch { line: Line { from: pass.at, to: pass.after }, layer })
        and arms_alternate(pass, Pass { before: last.line.from, at: pass.at, after: to })
    }
  }

  if tube.refusal(to, layer) is some(:crosses_at(_)) {
    next_joint_is_judged_rightly(tube, Stretch { line: way, layer })
  }
}

proof fn next_joint_is_judged_rightly(tube: Tube, next: Stretch) {
  spec glass = tube.stretches

  require glass.size > 0 and next.line.from == tube.tip() and next.line.to != tube.tip()
  require every it in glass { it.layer != next.layer or not collide(it.line, next.line) }

  claim every m in 1..glass.size {
    is_judged_rightly(glass[m - 1], glass[m], glass[glass.size - 1], next)
  } by {
    if share_a_junction(glass[m - 1], glass[m], glass[glass.size - 1], next) {
      prove m < glass.size - 1
      joints_cross_when_arms_alternate(
        glass[m - 1].line,
        glass[m].line,
        glass[glass.size - 1].line,
        next.line,
      )
    }
  }
}

spec fn share_a_junction(a: Stretch, b: Stretch, c: Stretch, d: Stretch) -> Bool {
  a.line.to == c.line.to and a.layer == d.layer and b.layer == d.layer and c.layer == d.layer
}

spec fn is_judged_rightly(a: Stretch, b: Stretch, c: Stretch, d: Stretch) -> Bool {
  (first, second) = (joint(a, b), joint(c, d))
  not share_a_junction(a, b, c, d) or first.is_crossed_by(second) == arms_alternate(first, second)
}

spec fn times_lit(tube: Tube, stroke: Line) -> Int {
  tube.stretches.count(it => it.layer == :front and have_same_ends(it.line, stroke))
}

spec fn have_same_ends(a: Line, b: Line) -> Bool { a == b or (a.from == b.to and a.to == b.from) }

spec fn is_corner(design: Design, spot: Point) -> Bool {
  any stroke in design.strokes { spot == stroke.line.from or spot == stroke.line.to }
}

spec fn are_3_cm_apart(a: Point, b: Point) -> Bool {
  (a.x - b.x) * (a.x - b.x) + (a.y - b.y) * (a.y - b.y) >= 3 * 3
}

spec fn is_in_sight(design: Design, spot: Point) -> Bool {
  1 <= spot.x <= design.width - 1 and 1 <= spot.y <= design.height - 1
}

// The three rules of a drawn sign that's open, and that its one tube can be finished.
pub proof fn drawn_signs_are_fair(sign: Sign) {
  require sign.drawn is not none

  spec design = sign.design
  claim every a: Point, b: Point {
    if a != b and is_corner(design, a) and is_corner(design, b) { are_3_cm_apart(a, b) }
  }

  claim every j in 0..design.strokes.size {
    every i in 0..j { not collide(design.strokes[i].line, design.strokes[j].line) }
  }

  claim 1 <= design.strokes.size <= 80
  claim is_corner(design, design.start) and is_corner(design, design.end)
  claim design.start != design.end
  claim sign.masters_tube is some(tube) and tube.design == Frozen.of(design) and tube.is_finished()
}
