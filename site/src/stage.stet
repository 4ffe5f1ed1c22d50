// The middle of the page, where a sign is bent and then lit.
import icons { Icon }
import ./board { Board, Sheet }
import ./neon { Neon }
import ./pattern { Electrodes }
import ./show
import ./tube { Tube }

pub view Stage() {
  <div class="stage">
    if show.on_stage.is_finished() {
      <Finished tube={show.on_stage}/>
    } else if show.is_watching {
      <Exhibit tube={show.on_stage}/>
    } else {
      <Board/>
    }
  </div>
}

view Finished(tube: Tube) {
  var is_on = true

  if @is_on { <Neon tube={tube}/> } else { <Exhibit tube={tube}/> }
  <button class="power" on.click={@is_on = not @is_on}>
    <Icon name={icons.power}/>
    if @is_on { "Switch off" } else { "Switch on" }
  </button>
}

// A tube on the paper, to look at but not to change.
view Exhibit(tube: Tube) {
  design = tube.design

  <svg
    id="exhibit"
    viewBox="0 0 {design.width} {design.height}"
    role="img"
    aria-label="The tube, on its pattern"
  >
    <Sheet tube={tube}/>
    <Electrodes design={design}/>
  </svg>
}
