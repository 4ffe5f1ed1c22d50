// The player's hand on the board: what it's aiming at, and the press that's under way.
import ./bench
import ./geometry { Point }
import ./moves
import ./spot { Spot }

pub var target: Point? = none
var held_pointer: Int? = none

pub fn press(pointer: Int, at: Spot) {
  @held_pointer = pointer
  @target = moves.aim(bench.work, at)
}

pub fn move(pointer: Int, at: Spot) {
  if (@held_pointer else pointer) == pointer { @target = moves.aim(bench.work, at) }
}

pub fn release(pointer: Int, is_on_board: Bool) {
  if @held_pointer != pointer { return }
  if is_on_board and @target is some(target) { bench.go_to(target) }
  @held_pointer = none
  @target = none
}

pub fn leave() { @target = none }
