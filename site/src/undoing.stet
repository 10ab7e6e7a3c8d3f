// When the button and the key may take back a move.
import ./game
import ./holding

pub live is_allowed = game.shift.can_undo()
  and game.phase != :closed
  and not holding.hold.stops_undo
  and not game.is_asking

pub fn undo() {
  if @is_allowed { game.undo() }
}
