// The buttons under the board, and the shortcuts for both the board and the drawing sheet.
import icons { Icon }
import widgets/shortcuts { Command }
import ./bench
import ./easel
import ./show

pub type Order = undo | redo | behind | hint

pub const commands: List<Command<Order>> = [
  Command { id: Order.undo, label: "Undo", keys: "mod+z" },
  Command { id: Order.redo, label: "Redo", keys: "mod+shift+z" },
  Command { id: Order.behind, label: "Send the next move behind", keys: "b" },
  Command { id: Order.hint, label: "Hint", keys: "h" },
]

// On the board, a key works just when its button does.
fn is_available(order: Order) -> Bool {
  if show.is_watching { return false }
  match order {
    :undo => bench.history.can_undo()
    :redo => bench.history.can_redo()
    :behind | :hint => not bench.work.is_finished()
  }
}

pub fn obey(order: Order) {
  if easel.is_open { obey_on_sheet(order) } else { obey_on_board(order) }
}

// These work even while their buttons are off, since with no step to take they still let go of a
// corner that's held.
fn obey_on_sheet(order: Order) {
  match order {
    :undo => easel.step_back()
    :redo => easel.step_forward()
    :behind | :hint => {}
  }
}

fn obey_on_board(order: Order) {
  if not is_available(order) { return }
  match order {
    :undo => bench.step_back()
    :redo => bench.step_forward()
    :behind => bench.toggle_behind()
    :hint => bench.take_hint()
  }
}

pub view Controls() {
  <div class="row">
    if not show.is_watching { <Tools/> }
    <button
      class="end"
      class.primary={show.is_watching}
      disabled={bench.masters_tube is none}
      on.click={if show.is_watching { show.stop_watching() } else { show.watch_master() }}
    >
      if show.is_watching { "Back to my tube" } else { <Icon name={icons.play}/>"Show me" }
    </button>
  </div>
}

view Tools() {
  <button disabled={not is_available(:undo)} on.click={bench.step_back()}>
    <Icon name={icons.undo_2}/>"Undo"
  </button>
  <button disabled={not is_available(:redo)} on.click={bench.step_forward()}>
    <Icon name={icons.redo_2}/>"Redo"
  </button>
  <button
    aria-pressed={bench.stays_behind}
    data-tip="Black out the next move, even along an unlit stroke"
    disabled={not is_available(:behind)}
    on.click={bench.toggle_behind()}
  >
    <Icon name={icons.layers_2}/>"Go behind"
  </button>
  <button
    data-tip="Have the master bend your next stretch"
    disabled={not is_available(:hint)}
    on.click={bench.take_hint()}
  >
    <Icon name={icons.lightbulb}/>"Hint"
  </button>
  <button disabled={bench.work.stretches.is_empty()} on.click={bench.start_over()}>
    <Icon name={icons.rotate_ccw}/>"Start over"
  </button>
  <button
    data-tip="Put your cheapest finished tube back on the board"
    disabled={bench.best?.tube is none or bench.best?.tube == bench.work}
    on.click={bench.bring_back_best()}
  >
    <Icon name={icons.trophy}/>"My best"
  </button>
}
