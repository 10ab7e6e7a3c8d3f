// When the button and the key may take back a move.
import ./game
import ./grabbing
import ./lineup

// A press counts from its start, so that nobody is whisked from under a finger.
live is_holding = lineup.is_holding or grabbing.is_pressed

pub live is_allowed =
  game.shift.can_undo() and game.phase != :closed and not @is_holding and not game.is_asking

pub fn undo() {
  if @is_allowed { game.undo() }
}
