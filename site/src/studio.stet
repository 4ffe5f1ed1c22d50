// The sheet that the player draws on, and the tools under it.
import icons { Icon }
import ./design { Tint, corners_of }
import ./draft
import ./drawing { sheet_size }
import ./easel { Tool }
import ./geometry { Line, line }
import ./input { take_key }
import ./marks { Ring, SheetMarks }
import ./pattern { Electrode, Paper, Segment }
import ./sheet_hand
import ./spot { Spot }

// What the page says to do with the tool that's in hand.
pub live next_step = match easel.tool {
  :pen if easel.sheet.pen is none => "Click to put the pen down."
  :pen => "Click to draw a stroke from the pen. Lift it to start somewhere else."
  :eraser => "Click a stroke to erase it."
  :move if sheet_hand.held is none => "Click a corner to pick it up, or drag it."
  :move if sheet_hand.is_dragging => "Let go where the corner should be."
  :move => "Click where the corner should go."
  :place_a => "Click the corner where the tube should start."
  :place_b => "Click the corner where the tube should end."
}

pub view Studio() {
  <div class="frame"><DrawingSheet/></div>
  <Tools/>
}

view DrawingSheet() {
  sheet = easel.sheet

  <svg
    id="sheet"
    viewBox="0 0 {sheet_size} {sheet_size}"
    class.moving={easel.tool == :move}
    role="application"
    tabindex="0"
    aria-label="The drawing sheet. Aim with the arrow keys, and press Enter to click there."
    on.keydown={if take_key(event) is some(key) { sheet_hand.obey(key) }}
    on.pointerdown={sheet_hand.press(event)}
    on.pointermove={sheet_hand.move(event)}
    on.pointerup={sheet_hand.release(event)}
    on.pointerleave={sheet_hand.leave(event)}
  >
    <Paper/>
    <path class="beyond" d="M-200-200H400V400H-200ZM0 0H{sheet_size}V{sheet_size}H0Z"/>
    for i, stroke in sheet.drawing.strokes key i {
      is_held = sheet_hand.held is some(corner) and stroke.line.ends_at(corner)
      <Segment
        along={stroke.line}
        class="stroke"
        class.lifted={is_held}
        stroke={stroke.tint.color}
      />
    }
    for i, corner in corners_of(sheet.drawing.strokes) key i {
      <Ring at={corner} radius={0.42} class="corner"/>
    }
    if sheet_hand.aim is some(pointer) { <Aim pointer={pointer}/> }
    if sheet.pen is some(pen) {
      <Ring at={pen} radius={2.2} class="pen" fill={easel.tint.color}/>
    }
    if sheet_hand.held is some(corner) { <Ring at={corner} radius={2.2} class="held"/> }
    for which in draft.Electrode.all {
      spot = sheet.electrode(which) else continue
      <Electrode spot={spot} letter={which.name.upper_ascii()}/>
    }
    if easel.refused is some(refused) { <SheetMarks refused={refused}/> }
  </svg>
  <p class="sr-only" id="aim" aria-live="polite">
    if sheet_hand.aim is some(pointer) { {describe_aim(pointer)} }
  </p>
}

// What a click would do.
view Aim(pointer: Spot) {
  sheet = easel.sheet

  if sheet_hand.held is some(corner) {
    target = draft.nearest_point(pointer)
    for i, stroke in sheet.drawing.carried_along(corner, target) key i {
      <Segment along={stroke.line} class="carried" stroke={stroke.tint.color}/>
    }
    <Ring at={target} radius={1.9} class="target"/>
  } else if easel.tool == :eraser {
    if sheet.stroke_near(pointer) is some(index) {
      <Segment along={sheet.drawing.strokes[index].line} class="doomed"/>
    }
    <Ring at={draft.nearest_point(pointer)} radius={1.3} class="target"/>
  } else {
    target = sheet.aim(pointer)
    if sheet.pen is some(pen) {
      <Segment along={line(pen, target)} class="next-stroke" stroke={easel.tint.color}/>
    }
    <Ring at={target} radius={1.9} class="target"/>
  }
}

// This tells a screen reader what `Aim` shows.
fn describe_aim(pointer: Spot) -> Text {
  sheet = easel.sheet
  if easel.tool == :eraser and sheet.stroke_near(pointer) is some(index) {
    Line { from, to } = sheet.drawing.strokes[index].line
    return "The stroke from {from.x} across, {from.y} down to {to.x} across, {to.y} down."
  }

  target = if sheet_hand.held is none { sheet.aim(pointer) } else { draft.nearest_point(pointer) }
  place = "{target.x} across, {target.y} down"
  if sheet.drawing.has_corner(target) { "{place}: a corner." } else { "{place}." }
}

view Tools() {
  <div class="row">
    <div class="segmented" role="group" aria-label="Tool">
      for tool in Tool.all {
        <button aria-pressed={easel.tool == tool} on.click={easel.take_tool(tool)}>
          {tool.label}
        </button>
      }
    </div>
    <div class="swatches" role="group" aria-label="Color">
      for tint in Tint.all {
        <button
          class="plain"
          aria-label={tint.name}
          aria-pressed={easel.tint == tint}
          style.background-color={tint.color}
          on.click={easel.take_tint(tint)}
        ></button>
      }
    </div>
  </div>
  <div class="row">
    <button disabled={easel.sheet.pen is none} on.click={easel.lift_pen()}>
      <Icon name={icons.pen_off}/>"Lift pen"
    </button>
    <button disabled={not easel.history.can_undo()} on.click={easel.step_back()}>
      <Icon name={icons.undo_2}/>"Undo"
    </button>
    <button disabled={not easel.history.can_redo()} on.click={easel.step_forward()}>
      <Icon name={icons.redo_2}/>"Redo"
    </button>
    <button disabled={easel.sheet.drawing.strokes.is_empty()} on.click={easel.clear()}>
      <Icon name={icons.trash_2}/>"Clear"
    </button>
  </div>
}
