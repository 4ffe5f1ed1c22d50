// Reads the browser's keys and pointers, in the same way for the board and the drawing sheet.
import ./geometry { Direction }
import ./spot { Spot }

// An arrow steers the aim, by just one centimeter if Shift makes it fine.
pub type Key = steer(Direction, is_fine: Bool) | confirm | escape

// If this is one of our keys, the browser is kept from acting on it too. Any with Alt, Ctrl or Meta
// is left for the browser and the page's shortcuts.
pub fn take_key(event: KeyEvent) -> Key? {
  if event.alt or event.ctrl or event.meta { return none }
  key: Key = match event.key {
    "ArrowLeft" => :steer(:left, event.shift)
    "ArrowRight" => :steer(:right, event.shift)
    "ArrowUp" => :steer(:up, event.shift)
    "ArrowDown" => :steer(:down, event.shift)
    "Enter" | " " => :confirm
    "Escape" => :escape
    else => return none
  }

  event.prevent_default()
  key
}

// Where the pointer is on paper of this size, which is scaled to fit its element and centered.
pub fn on_paper(across: Int, down: Int, event: PointerEvent) -> Spot {
  (width, height) = (F64(across), F64(down))
  scale = min(event.width / width, event.height / height)
  Spot {
    x: (event.x - event.width / 2.0) / scale + width / 2.0,
    y: (event.y - event.height / 2.0) / scale + height / 2.0,
  }
}

// Whether the pointer is over its element. One that's down is still heard when it isn't.
pub fn is_inside(event: PointerEvent) -> Bool {
  0.0 <= event.x <= event.width and 0.0 <= event.y <= event.height
}
