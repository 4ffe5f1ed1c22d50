// The paper pattern that lies under the glass.
import ./design { Design }
import ./geometry { Line, Point }
import ./tube { Tube }

pub view Segment(along: Line, ...line) {
  <line x1={along.from.x} y1={along.from.y} x2={along.to.x} y2={along.to.y} .../>
}

// The paper runs past the design, to fill a frame of any shape.
pub view Paper() {
  <pattern id="squares" width="5" height="5" patternUnits="userSpaceOnUse">
    <path class="fine-rule" d="M1 0V5M2 0V5M3 0V5M4 0V5M0 1H5M0 2H5M0 3H5M0 4H5"/>
    <path class="bold-rule" d="M0 0H5V5H0Z"/>
  </pattern>
  <rect x="-200" y="-200" width="600" height="600" fill="url(#squares)"/>
}

// The strokes that are still to be lit.
pub view Pencil(tube: Tube) {
  <g>
    for i, stroke in tube.unlit() key i {
      <Segment along={stroke.line} class="wash" stroke={stroke.tint.color}/>
      <Segment along={stroke.line} class="unlit"/>
    }
  </g>
}

// The corners that still have a stroke to light.
pub view Corners(tube: Tube) {
  remaining = Design { ..tube.design, strokes: tube.unlit() }

  <g>
    for i, corner in remaining.corners() key i {
      <circle class="corner" cx={corner.x} cy={corner.y} r="0.42"/>
    }
  </g>
}

pub view Electrodes(design: Design) {
  <Electrode spot={design.start} letter="A"/>
  <Electrode spot={design.end} letter="B"/>
}

pub view Electrode(spot: Point, letter: Str) {
  <g class="electrode" transform="translate({spot.x} {spot.y})">
    <circle r="1.55"/>
    <text y="0.68">{letter}</text>
  </g>
}
