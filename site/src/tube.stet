// The tube, and the rules of the craft. They're claims on the type, and other files can't write its
// fields, so no tube anywhere in the page can break them.
import ./design { Design, Stroke }
import ./geometry { Line, Pass, Point, collide, distance_squared }

// The least room between two bends, in centimeters.
pub const bend_gap = 3

// The front glows, and the rear is blacked out.
pub type Layer = front | rear

pub data Stretch { line: Line, layer: Layer }

pub type TubeRefusal =
  | off_the_sheet
  | off_the_drawing
  | already_lit
  | runs_into(other: Line)
  | crosses_at(pass: Pass)
  | too_close(bend: Point, other: Point)

pub type Tube { pub readonly design: Frozen<Design>, pub readonly stretches: List<Stretch> }
  // It's one continuous tube, from the first electrode.
  claim if @stretches.size > 0 { @stretches[0].line.from == @design.start }
  claim every i in 1..@stretches.size { @stretches[i].line.from == @stretches[i - 1].line.to }
  // It stays on its sheet.
  claim every stretch in @stretches { @design.covers(stretch.line.to) }
  // Only the design's strokes glow, and none is lit twice.
  claim every stretch in @stretches { stretch.layer == :rear or @design.has_stroke(stretch.line) }
  claim every stroke in @design.strokes { @stretches.count(it => it.lights(stroke.line)) <= 1 }
  // On one layer, the glass doesn't cross itself along a stretch, or where two stretches join.
  claim every j in 0..@stretches.size {
    every i in 0..j { not @stretches[i].blocks(@stretches[j]) }
  }
  claim every j in 1..@stretches.size {
    every i in 1..j {
      not joints_cross(@stretches[i - 1], @stretches[i], @stretches[j - 1], @stretches[j])
    }
  }
  // No bend is close to the next one along the glass.
  claim every stretch in @stretches { not are_close(stretch.line.from, stretch.line.to) }
  // Nor is it close to any other, unless the drawing itself has corners at both.
  claim every j in 0..@stretches.size {
    every i in 0..j {
      not are_crowded(@design, @stretches[i].line.to, @stretches[j].line.to)
    }
  }
  // A bend on bare paper keeps clear of every corner, even one that hasn't been reached.
  claim every stretch in @stretches {
    every stroke in @design.strokes {
      not are_crowded(@design, stroke.line.from, stretch.line.to)
        and not are_crowded(@design, stroke.line.to, stretch.line.to)
    }
  }

pub fn Stretch.lights(self, stroke: Line) -> Bool { @layer == :front and @line.matches(stroke) }

pub fn Stretch.reversed(self) -> Stretch { Stretch { line: @line.reversed(), layer: @layer } }

fn Stretch.blocks(self, other: Stretch) -> Bool {
  @layer == other.layer and collide(@line, other.line)
}

pub fn joint(first: Stretch, second: Stretch) -> Pass {
  Pass { before: first.line.from, at: first.line.to, after: second.line.to }
}

// Whether the joint of `a` and `b` is crossed, on its own layer, by the joint of `c` and `d`.
fn joints_cross(a: Stretch, b: Stretch, c: Stretch, d: Stretch) -> Bool {
  a.line.to == c.line.to
    and a.layer == b.layer
    and b.layer == c.layer
    and c.layer == d.layer
    and joint(a, b).is_crossed_by(joint(c, d))
}

pub fn are_close(a: Point, b: Point) -> Bool {
  claim result == ((a.x - b.x) * (a.x - b.x) + (a.y - b.y) * (a.y - b.y) < 9)

  distance_squared(a, b) < bend_gap * bend_gap
}

fn are_crowded(design: Design, a: Point, b: Point) -> Bool {
  are_close(a, b) and not (design.has_corner(a) and design.has_corner(b))
}

pub fn Tube.new(take design: Design) -> Tube { Tube { design: Frozen.of(design), stretches: [] } }

// The open end, where the next stretch begins.
pub fn Tube.tip(self) -> Point { @stretches.last()?.line.to else @design.start }

pub fn Tube.is_lit(self, stroke: Line) -> Bool { @stretches.any(it => it.lights(stroke)) }

pub fn Tube.unlit(self) -> List<Stroke> { @design.strokes.filter(it => not @is_lit(it.line)) }

pub fn Tube.is_finished(self) -> Bool {
  spec is_all_lit_once = every stroke in @design.strokes {
    @stretches.count(it => it.lights(stroke.line)) == 1
  }

  claim result == (is_all_lit_once and @tip() == @design.end)

  @tip() == @design.end and @design.strokes.all(stroke => @is_lit(stroke.line))
}

pub fn Tube.stretch_to(self, to: Point, layer: Layer) -> Stretch {
  Stretch { line: geometry.line(@tip(), to), layer }
}

// Adds a stretch from the tip, or fails with the reason why it can't be made.
pub fn Tube.extend(edit self, to: Point, layer: Layer) {
  claim succeeds == (old @refusal(to, layer) is none)
  claim if succeeds { @stretches == old @stretches + [old @stretch_to(to, layer)] }
  claim if fails { identical(self, old self) }
  claim if fails reason { old @refusal(to, layer) == reason }
  claim identical(@design, old @design)

  if @refusal(to, layer) is some(refusal) { fail refusal }
  @stretches.push(@stretch_to(to, layer))
}

// Whether this is a tube for the same design, which begins with all of `start`.
pub spec fn Tube.continues(self, start: Tube) -> Bool {
  count = start.stretches.size
  @design == start.design and count <= @stretches.size and @stretches[..count] == start.stretches
}

// Whether all the black glass that's new since `start` has a join at each corner that it runs
// under. Without one, the tube could never change layer there. This isn't a claim on the type,
// since a saved tube may have such glass.
pub spec fn Tube.buries_no_corner(self, start: Tube) -> Bool {
  every it in @stretches {
    it.layer == :front or start.stretches.has(it) or @design.has_no_corner_along(it.line)
  }
}

pub fn Tube.retract(edit self) { _ = @stretches.pop() }

// The tube as it was when it had `count` stretches.
pub fn Tube.cut_to(take self, count: Size) -> Tube {
  claim (old self).continues(result) and result.stretches.size == min(count, old @stretches.size)

  while @stretches.size > count { @retract() }
  self
}

pub fn Tube.refusal(self, to: Point, layer: Layer) -> TubeRefusal? {
  claim if result is some(reason) { @is_to_blame(reason, @stretch_to(to, layer)) }

  next = @stretch_to(to, layer)
  if not @design.covers(to) { return :off_the_sheet }
  if layer == :front and not @design.has_stroke(next.line) { return :off_the_drawing }
  if layer == :front and @is_lit(next.line) { return :already_lit }
  if @bend_near(to) is some(other) { return :too_close(to, other) }
  if @stretches.first_where(it => it.blocks(next)) is some(other) { return :runs_into(other.line) }
  if @joint_crossed_by(next) is some(pass) { return :crosses_at(pass) }
  none
}

// A fair move is never refused, and what's marked for the player is really in the way.
spec fn Tube.is_to_blame(self, reason: TubeRefusal, next: Stretch) -> Bool {
  to = next.line.to
  match reason {
    :off_the_sheet => not @design.covers(to)
    :off_the_drawing => next.layer == :front and not @design.has_stroke(next.line)
    :already_lit => next.layer == :front and @is_lit(next.line)
    :runs_into(other) => @stretches.any(it => it.line == other and it.blocks(next))
    :crosses_at(pass) => any i in 1..@stretches.size {
      pass == joint(@stretches[i - 1], @stretches[i])
        and joints_cross(@stretches[i - 1], @stretches[i], @stretches[@stretches.size - 1], next)
    }
    :too_close(bend, other) if other == @tip() => bend == to and are_close(other, to)
    :too_close(bend, other) => {
      is_a_bend = @design.has_corner(other) or @stretches.any(it => it.line.to == other)
      bend == to and is_a_bend and are_crowded(@design, other, to)
    }
  }
}

// Finds a bend that leaves no room for one at `spot`.
fn Tube.bend_near(self, spot: Point) -> Point? {
  if are_close(@tip(), spot) { return @tip() }
  if @stretches.first_where(it => are_crowded(@design, it.line.to, spot)) is some(stretch) {
    return stretch.line.to
  }

  // Every corner will need a bend in the end. Crowding one now would spoil the sign, and the player
  // wouldn't find out until much later.
  for stroke in @design.strokes {
    if are_crowded(@design, stroke.line.from, spot) { return stroke.line.from }
    if are_crowded(@design, stroke.line.to, spot) { return stroke.line.to }
  }

  none
}

fn Tube.joint_crossed_by(self, next: Stretch) -> Pass? {
  last = try @stretches.last()
  for i in 1..@stretches.size {
    if joints_cross(@stretches[i - 1], @stretches[i], last, next) {
      return joint(@stretches[i - 1], @stretches[i])
    }
  }

  none
}
