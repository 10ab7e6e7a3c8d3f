import ./rules/bathers { Bather }
import ./rules/house { Spot }
import ./rules/nights { Night }
import ./rules/pace { ticks_per_second }

// Plays a night to its end, with each move at its second. test/built_page.mjs calls this too.
pub fn replay(night: Night, moves: [(Int, Bather, Spot, Size)]) -> Int {
  var shift = Shift(night)
  while shift.ending is none {
    for (second, bather, to, place) in moves {
      if second * ticks_per_second == shift.tick { _ = shift.move(bather, to, place) }
    }

    _ = shift.advance()
  }

  fingerprint(shift)
}

test "a night has the same fingerprint each time, and another if anything was done differently" {
  prints = [
    replay(:first_drip, []),
    replay(:first_drip, [(10, :nana, :room(0), 0)]),
    replay(:first_drip, [(11, :nana, :room(0), 0)]),
    replay(:first_drip, [(10, :nana, :room(0), 1)]),
  ]

  expect Set.of(prints).size == 4 and prints[0] == replay(:first_drip, [])
}
