// The tube as it looks on the bench, before it's switched on.
import ./curves { pieces }
import ./tube { Tube }

// Each coat goes over the whole layer before the next, so that the joins don't show.
pub view Glass(tube: Tube) {
  all = pieces(tube)

  <g class="glass">
    for piece in all if piece.tint is none { <path class="casing" d={piece.path}/> }
    for piece in all if piece.tint is none { <path class="gap" d={piece.path}/> }
    for piece in all if piece.tint is none { <path class="rear" d={piece.path}/> }
    for i in 1..tube.stretches.size if tube.stretches[i].layer != tube.stretches[i - 1].layer {
      at = tube.stretches[i].line.from
      <circle class="dive" cx={at.x} cy={at.y} r="0.95"/>
    }
    for piece in all if piece.tint is not none { <path class="rim" d={piece.path}/> }
    for piece in all {
      tint = piece.tint else continue
      <path class="front" d={piece.path} stroke={tint.color}/>
    }
    for piece in all if piece.tint is not none { <path class="shine" d={piece.path}/> }
  </g>
}
