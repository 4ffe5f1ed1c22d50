// The board that the player bends the tube on.
import browser
import ./advice
import ./bench
import ./glass { Glass }
import ./hand
import ./input { is_inside, on_paper, take_key }
import ./marks { BoardMarks, Preview, Tip }
import ./pattern { Corners, Electrodes, Paper, Pencil }
import ./tube { Tube }

pub view Board() {
  // The board goes away in the middle of a drag that finishes the sign, and never hears its end.
  task forget_last_press { hand.forget_pointers() }

  tube = bench.work
  design = tube.design

  <svg
    id="board"
    viewBox="0 0 {design.width} {design.height}"
    role="application"
    tabindex="0"
    aria-label="The pattern. Aim with the arrow keys, and press Enter to take the tube there."
    on.keydown={if take_key(event) is some(key) { hand.obey(key) }}
    on.touchstart={take_touch(event)}
    on.pointerdown={
      if event.button == 0 {
        hand.press(event.id, on_paper(design.width, design.height, event))
      }
    }
    on.pointermove={hand.move(event.id, on_paper(design.width, design.height, event))}
    on.pointerup={hand.release(event.id, is_on_board: is_inside(event))}
    on.pointercancel={hand.let_go()}
    on.pointerleave={hand.leave(event.id)}
  >
    <TubeOnPattern tube={tube}/>
    if hand.target is some(target) and target != tube.tip() {
      <Preview tube={tube} target={target} stays_behind={bench.stays_behind}/>
    }
    <Tip tube={tube}/>
    <Electrodes design={design}/>
    if bench.refused is some(refused) { <BoardMarks refused={refused}/> }
  </svg>
  <p class="sr-only" id="aim" aria-live="polite">
    if hand.target is some(target) { {advice.describe_aim(tube, target, bench.stays_behind)} }
  </p>
}

pub view TubeOnPattern(tube: Tube) {
  <Paper/>
  <Pencil tube={tube}/>
  <Glass tube={tube}/>
  <Corners tube={tube}/>
}

// A browser follows a tap with a click on whatever is under the finger by then, and if the tap
// finished the sign, that isn't the board. So a touch here makes no click, and the board has to
// take the focus that a click would have given it.
fn take_touch(event: BasicEvent) {
  event.prevent_default()
  if document.get_element_by_id("board") is some(board) {
    board.focus(focus_visible: false, prevent_scroll: true)
  }
}
