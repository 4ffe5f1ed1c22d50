// Turns the tube's straight stretches into the rounded shapes that hot glass takes.
import ./design { Tint }
import ./spot { Spot }
import ./tube { Stretch, Tube }

// The SVG path of one stretch. A stretch on the rear layer has no tint.
pub data Piece { key number: Int, path: Text, tint: Tint? }

// Half of a rounded bend, from where the glass leaves the straight to the middle of the curve.
data HalfBend { straight: Spot, control: Spot, middle: Spot }

pub fn pieces(tube: Tube) -> List<Piece> {
  claim result.size == tube.stretches.size
  claim every i, piece in result { (piece.tint is none) == (tube.stretches[i].layer == :rear) }

  stretches = tube.stretches
  var pieces = List<Piece>()
  for i, stretch in stretches {
    invariant pieces.size == i

    before = stretches.get(i - 1).map(it => it.reversed())
    path = rounded(stretch, before, stretches.get(i + 1))
    tint = tube.design.strokes.first_where(it => stretch.lights(it.line))?.tint
    pieces.push(Piece { number: i, path, tint })
  }

  pieces
}

// Both neighbors lead away from the stretch. An end that changes layer isn't rounded.
fn rounded(stretch: Stretch, before: Stretch?, after: Stretch?) -> Text {
  (from, to) = (Spot(stretch.line.from), Spot(stretch.line.to))
  var opening = pair(from), closing = pair(to)
  if before is some(other) and other.layer == stretch.layer {
    bend = half_bend(from, to, Spot(other.line.to))
    opening = "{pair(bend.middle)} Q{pair(bend.control)} {pair(bend.straight)}"
  }

  if after is some(other) and other.layer == stretch.layer {
    bend = half_bend(to, from, Spot(other.line.to))
    closing = "{pair(bend.straight)} Q{pair(bend.control)} {pair(bend.middle)}"
  }

  "M{opening} L{closing}"
}

// The half of the bend at `corner` that's on the side of `own`. A gentle bend takes a long curve
// and a sharp one a short curve, so that the glass stays within 6 mm of the corner.
fn half_bend(corner: Spot, own: Spot, other: Spot) -> HalfBend {
  (own_length, other_length) = (corner.distance(own), corner.distance(other))
  bisector =
    corner.toward(own, 1.0 / own_length).toward(corner.toward(other, 1.0 / other_length), 0.5)
  sharpness = max(corner.distance(bisector), 0.25)
  size = min(1.2 / sharpness, min(own_length, other_length) / 2.0)

  control = corner.toward(own, size / own_length / 2.0)
  other_control = corner.toward(other, size / other_length / 2.0)
  straight = corner.toward(own, size / own_length)
  HalfBend { straight, control, middle: control.toward(other_control, 0.5) }
}

fn pair(spot: Spot) -> Text { "{spot.x.to_fixed(2)},{spot.y.to_fixed(2)}" }
