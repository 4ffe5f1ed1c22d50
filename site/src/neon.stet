// The finished sign, switched on against a brick wall.
import ./curves { Piece, pieces }
import ./design { Design }
import ./geometry { Direction, Point }
import ./tube { Tube }

pub view Neon(tube: Tube) {
  design = tube.design
  all = pieces(tube)

  <svg
    id="neon"
    viewBox="0 0 {design.width} {design.height}"
    role="img"
    aria-label="The sign, lit up"
  >
    <filter id="spill" filterUnits="userSpaceOnUse" x="-50%" y="-100%" width="200%" height="300%">
      <feGaussianBlur stdDeviation="6"/>
    </filter>
    <filter id="halo" filterUnits="userSpaceOnUse"><feGaussianBlur stdDeviation="0.8"/></filter>
    <pattern id="bricks" width="14" height="10" patternUnits="userSpaceOnUse">
      <path class="mortar" d="M0 0H14M0 5H14M0 10H14M3 0V5M10 5V10"/>
    </pattern>

    <g class="light spill" filter="url(#spill)"><Gas all={all}/></g>
    <rect x="-200" y="-200" width="600" height="600" fill="url(#bricks)"/>
    <Lead from={design.start} toward={nearest_edge(design, design.start)} sway={-9}/>
    <Lead from={design.end} toward={nearest_edge(design, design.end)} sway={9}/>
    for piece in all if piece.tint is none { <path class="blacked-out" d={piece.path}/> }
    for piece in all if piece.tint is not none { <path class="cold" d={piece.path}/> }
    <g class="light">
      <g class="halo" filter="url(#halo)"><Gas all={all}/></g>
      <g class="gas"><Gas all={all}/></g>
      for piece in all if piece.tint is not none { <path class="core" d={piece.path}/> }
    </g>
  </svg>
}

view Gas(all: [Piece]) {
  for piece in all {
    tint = piece.tint else continue
    <path d={piece.path} stroke={tint.color}/>
  }
}

// In a tie, a cable hangs down.
fn nearest_edge(design: Design, spot: Point) -> Direction {
  (below, beside) = (design.height - spot.y, design.width - spot.x)
  nearest = min(min(below, spot.y), min(beside, spot.x))
  if below == nearest { return :down }
  if spot.x == nearest { return :left }
  if beside == nearest { :right } else { :up }
}

// An electrode's cap, and the cable that leads off from it. One that goes sideways sags.
view Lead(from: Point, toward: Direction, sway: Int) {
  (dx, dy) = (toward.dx, toward.dy)
  (drift_x, drift_y) = if dx == 0 { (sway, 0) } else { (0, sway.abs()) }
  bow = "{8 * dx + drift_x},{8 * dy + drift_y} {40 * dx + drift_x},{40 * dy + drift_y}"

  <path class="cable" d="M{from.x},{from.y} c{10 * dx},{10 * dy} {bow} l{200 * dx},{200 * dy}"/>
  <circle class="cap" cx={from.x} cy={from.y} r="1.2"/>
}
