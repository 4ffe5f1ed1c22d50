// What's drawn over the glass or the drawing: where the tube can go, and why something was refused.
import ./advice { RefusedOnBoard, RefusedOnSheet }
import ./geometry { Point, line }
import ./moves
import ./pattern { Segment }
import ./tube { Tube, bend_gap }

pub view Ring(at: Point, radius: F64, ...circle) {<circle cx={at.x} cy={at.y} r={radius} .../>}

pub view Tip(tube: Tube) {
  for i, corner in moves.next_corners(tube) key i {
    <Ring at={corner} radius={0.95} class="offer"/>
  }
  <Ring at={tube.tip()} radius={2.1} class="heat"/>
  <Ring at={tube.tip()} radius={0.8} class="tip"/>
}

// A faint copy of the stretch that a click would make.
pub view Preview(tube: Tube, target: Point, stays_behind: Bool) {
  layer = moves.layer_to(tube, target, stays_behind)

  <g
    class="preview"
    class.to-front={layer == some(:front)}
    class.to-rear={layer == some(:rear)}
    class.to-nowhere={layer is none}
  >
    <Segment along={line(tube.tip(), target)} class="ghost-stretch"/>
    <Ring at={target} radius={1.3} class="target"/>
  </g>
}

pub view BoardMarks(refused: RefusedOnBoard) {
  <g class="fault">
    <Segment along={refused.attempt} class="attempt"/>
    match refused.reason {
      :too_close(bend, other) => <Crowded bend={bend} other={other}/>
      :runs_into(other) => <Segment along={other} class="obstacle"/>
      :crosses_at(pass) => {
        <Segment along={line(pass.before, pass.at)} class="obstacle"/>
        <Segment along={line(pass.at, pass.after)} class="obstacle"/>
        <Ring at={pass.at} radius={2.0} class="room"/>
      }
      :already_lit | :off_the_drawing | :off_the_sheet => {}
    }
  </g>
}

pub view SheetMarks(refused: RefusedOnSheet) {
  <g class="fault">
    for i, attempt in refused.attempts key i { <Segment along={attempt} class="attempt"/> }
    match refused.reason {
      :too_close(one, other) => <Crowded bend={other} other={one}/>
      :in_the_way(stroke) => {
        <Segment along={stroke} class="halo"/>
        <Segment along={stroke} class="obstacle"/>
      }
      :bad_stroke(_) | :too_many(_) => {}
    }
  </g>
}

view Crowded(bend: Point, other: Point) {
  <Ring at={other} radius={F64(bend_gap)} class="room"/>
  <Ring at={other} radius={0.8} class="crowded other-bend"/>
  <Ring at={bend} radius={0.8} class="crowded new-bend"/>
}
