// The sheet that the player draws on, and the tools under it.
import icons { Icon }
import ./design { Tint, corners_of }
import ./draft
import ./drawing { sheet_size }
import ./easel { Tool }
import ./geometry { Line, line }
import ./input { is_inside, on_paper, take_key }
import ./marks { Rejection, Ring }
import ./pattern { Electrode, Paper, Segment }
import ./spot { Spot }

// A corner that's dragged to the sheet's edge may go this many centimeters past it, and still land.
const overshoot = 2.2

pub view Studio() {
  <div class="frame"><DrawingSheet/></div>
  <Tools/>
}

view DrawingSheet() {
  // Several fingers are more likely a pinch or a palm than a click.
  var pointers_down = Set<Int>()

  sheet = easel.sheet

  <svg
    id="sheet"
    viewBox="0 0 {sheet_size} {sheet_size}"
    class.moving={easel.tool == :move}
    role="application"
    tabindex="0"
    aria-label="The drawing sheet. Aim with the arrow keys, and press Enter to click there."
    on.keydown={if take_key(event) is some(key) { easel.obey(key) }}
    on.pointerdown={
      @pointers_down.add(event.id)
      if event.button == 0 and @pointers_down.size == 1 {
        easel.press(on_sheet(event))
      } else {
        easel.drop_press()
      }
    }
    on.pointerup={
      if not @pointers_down.swap_remove(event.id) { return }
      if is_in_reach(event) { easel.release(on_sheet(event)) } else { easel.drop_press() }
    }
    on.pointermove={
      if @pointers_down.has(event.id) { easel.slide(on_sheet(event)) }
      easel.aim_at(if easel.held is none or is_in_reach(event) { on_sheet(event) } else { none })
    }
    on.pointerleave={
      if @pointers_down.swap_remove(event.id) { easel.drop_press() }
      easel.aim_at(none)
    }
  >
    <Paper/>
    <path class="beyond" d="M-200-200H400V400H-200ZM0 0H{sheet_size}V{sheet_size}H0Z"/>
    for i, stroke in sheet.drawing.strokes key i {
      is_held = easel.held is some(corner) and stroke.line.ends_at(corner)
      <Segment
        along={stroke.line}
        class="stroke"
        class.lifted={is_held}
        stroke={stroke.tint.color}
      />
    }
    for i, corner in corners_of(sheet.drawing.strokes) key i {
      <Ring at={corner} radius={0.42} class="corner"/>
    }
    if easel.pointer is some(pointer) { <Aim pointer={pointer}/> }
    if sheet.pen is some(pen) {
      <Ring at={pen} radius={2.2} class="pen" fill={easel.tint.color}/>
    }
    if easel.held is some(corner) { <Ring at={corner} radius={2.2} class="held"/> }
    for which in draft.Electrode.all {
      spot = sheet.electrode(which) else continue
      <Electrode spot={spot} letter={which.name.upper_ascii()}/>
    }
    if easel.rejected is some(rejected) { <Rejection rejected={rejected}/> }
  </svg>
  <p class="sr-only" id="aim" aria-live="polite">
    if easel.pointer is some(pointer) { {describe_aim(pointer)} }
  </p>
}

fn on_sheet(event: PointerEvent) -> Spot { on_paper(sheet_size, sheet_size, event) }

// Whether letting go here would count as a click.
fn is_in_reach(event: PointerEvent) -> Bool {
  at = on_sheet(event)
  is_near = [at.x, at.y].all(it => -overshoot <= it <= F64(sheet_size) + overshoot)
  is_inside(event) or (easel.held is not none and is_near)
}

// What a click would do.
view Aim(pointer: Spot) {
  sheet = easel.sheet

  if easel.held is some(corner) {
    target = draft.nearest_point(pointer)
    for i, stroke in sheet.drawing.carried_along(corner, target) key i {
      <Segment along={stroke.line} class="carried" stroke={stroke.tint.color}/>
    }
    <Ring at={target} radius={1.9} class="target"/>
  } else if easel.tool == :eraser {
    if sheet.stroke_near(pointer) is some(index) {
      <Segment along={sheet.drawing.strokes[index].line} class="doomed"/>
    }
    <Ring at={draft.nearest_point(pointer)} radius={1.3} class="target"/>
  } else {
    target = sheet.aim(pointer)
    if sheet.pen is some(pen) {
      <Segment along={line(pen, target)} class="next-stroke" stroke={easel.tint.color}/>
    }
    <Ring at={target} radius={1.9} class="target"/>
  }
}

// This tells a screen reader what `Aim` shows.
fn describe_aim(pointer: Spot) -> Text {
  sheet = easel.sheet
  if easel.tool == :eraser and sheet.stroke_near(pointer) is some(index) {
    Line { from, to } = sheet.drawing.strokes[index].line
    return "The stroke from {from.x} across, {from.y} down to {to.x} across, {to.y} down."
  }

  target = if easel.held is none { sheet.aim(pointer) } else { draft.nearest_point(pointer) }
  place = "{target.x} across, {target.y} down"
  if sheet.drawing.has_corner(target) { "{place}: a corner." } else { "{place}." }
}

view Tools() {
  <div class="row">
    <div class="segmented" role="group" aria-label="Tool">
      for tool in Tool.all {
        <button aria-pressed={easel.tool == tool} on.click={easel.take_tool(tool)}>
          {tool.label}
        </button>
      }
    </div>
    <div class="swatches" role="group" aria-label="Color">
      for tint in Tint.all {
        <button
          class="plain"
          aria-label={tint.name}
          aria-pressed={easel.tint == tint}
          style.background-color={tint.color}
          on.click={easel.take_tint(tint)}
        ></button>
      }
    </div>
  </div>
  <div class="row">
    <button disabled={easel.sheet.pen is none} on.click={easel.lift_pen()}>
      <Icon name={icons.pen_off}/>"Lift pen"
    </button>
    <button disabled={not easel.history.can_undo()} on.click={easel.step_back()}>
      <Icon name={icons.undo_2}/>"Undo"
    </button>
    <button disabled={not easel.history.can_redo()} on.click={easel.step_forward()}>
      <Icon name={icons.redo_2}/>"Redo"
    </button>
    <button disabled={easel.sheet.drawing.strokes.is_empty()} on.click={easel.clear()}>
      <Icon name={icons.trash_2}/>"Clear"
    </button>
  </div>
}
