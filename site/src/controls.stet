// The buttons under the board, and their shortcuts.
import icons { Icon }
import widgets/shortcuts { Command }
import ./bench

pub type Order = undo | redo | behind

pub const commands: List<Command<Order>> = [
  Command { id: Order.undo, label: "Undo", keys: "mod+z" },
  Command { id: Order.redo, label: "Redo", keys: "mod+shift+z" },
  Command { id: Order.behind, label: "Send the next move behind", keys: "b" },
]

pub fn obey(order: Order) {
  match order {
    :undo => bench.step_back()
    :redo => bench.step_forward()
    :behind => bench.toggle_behind()
  }
}

pub view Controls() {
  <div class="row controls">
    <button disabled={not bench.history.can_undo()} on.click={bench.step_back()}>
      <Icon name={icons.undo_2}/>"Undo"
    </button>
    <button disabled={not bench.history.can_redo()} on.click={bench.step_forward()}>
      <Icon name={icons.redo_2}/>"Redo"
    </button>
    <button
      aria-pressed={bench.stays_behind}
      data-tip="Black out the next move, even along an unlit stroke"
      disabled={bench.work.is_finished()}
      on.click={bench.toggle_behind()}
    >
      <Icon name={icons.layers_2}/>"Go behind"
    </button>
    <button class="end" disabled={bench.work.stretches.is_empty()} on.click={bench.start_over()}>
      <Icon name={icons.rotate_ccw}/>"Start over"
    </button>
  </div>
}
