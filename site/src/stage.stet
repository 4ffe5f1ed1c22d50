// The middle of the page, where a sign is bent and then lit.
import icons { Icon }
import ./bench
import ./board { Board, TubeOnPattern }
import ./neon { Neon }
import ./pattern { Electrodes }
import ./show
import ./sign { Sign }
import ./tube { Tube }

// A design wider than this many centimeters is too small to trace if it's fitted to a phone.
const widest_on_a_phone = 75

pub view Stage() {
  <div class="stage">
    if show.on_stage.is_finished() {
      <Finished tube={show.on_stage}/>
    } else if show.is_watching {
      <Exhibit tube={show.on_stage}/>
    } else {
      <SlidingBoard zoom={zoom_on_a_phone(bench.chosen)}/>
    }
  </div>
}

// The board's width, in percent of the stage's. A drawn sign is shown whole, as a picture is.
fn zoom_on_a_phone(sign: Sign) -> Int {
  if sign.drawn is not none { return 100 }
  max(100, 100 * sign.design.width / widest_on_a_phone)
}

// A board that's wider than the stage has a slider to move it along. In a window that's wider than
// a phone, stage.css fits the board and hides the slider.
view SlidingBoard(zoom: Int) {
  var percent = 0

  <div
    class="slider-frame"
    style.width="{zoom}%"
    style.left="{@percent}%"
    style.translate="{-@percent}%"
  >
    <Board/>
  </div>
  if zoom > 100 {
    <input type="range" aria-label="Slide the pattern" min="0" max="100" value={edit @percent}/>
  }
}

view Finished(tube: Tube) {
  var is_on = true

  if @is_on { <Neon tube={tube}/> } else { <Exhibit tube={tube}/> }
  <button class="power" on.click={@is_on = not @is_on}>
    <Icon name={icons.power}/>
    if @is_on { "Switch off" } else { "Switch on" }
  </button>
}

// A tube on the paper, to look at but not to change.
view Exhibit(tube: Tube) {
  design = tube.design

  <svg
    id="exhibit"
    viewBox="0 0 {design.width} {design.height}"
    role="img"
    aria-label="The tube, on its pattern"
  >
    <TubeOnPattern tube={tube}/>
    <Electrodes design={design}/>
  </svg>
}
