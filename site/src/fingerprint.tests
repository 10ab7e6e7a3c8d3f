import ./rules/bathers { Bather }
import ./rules/house { Spot }
import ./rules/link
import ./rules/nights { Classic, Night }
import ./rules/pace { ticks_per_second }
import ./rules/playing { obey, winning_orders }

// Plays a night to its end, with each move and then each undo at its second. test/built_page.mjs
// calls this too.
pub fn replay(night: Night, moves: [(Int, Bather, Spot, Size)], undos: [Int] = []) -> Int {
  var shift = Shift(night)
  while shift.ending is none {
    for (second, bather, to, place) in moves {
      if second * ticks_per_second == shift.tick { _ = shift.move(bather, to, place) }
    }

    if undos.any(second => second * ticks_per_second == shift.tick) { expect shift.undo() }
    _ = shift.advance()
  }

  fingerprint(shift)
}

pub fn linked(fragment: Str) -> Night {
  :own(link.night_in(fragment) else panic("that's no night"))
}

test "a night has the same fingerprint each time, and another if anything was done differently" {
  prints = [
    replay(:classic(:first_drip), []),
    replay(:classic(:first_drip), [(10, :nana, :room(0), 0)]),
    replay(:classic(:first_drip), [(11, :nana, :room(0), 0)]),
    replay(:classic(:first_drip), [(10, :nana, :room(0), 1)]),
  ]

  expect Set.of(prints).size == 4 and prints[0] == replay(:classic(:first_drip), [])
}

// Stands for every step, every drop and the stars, and leaves out what's said about the lines.
fn course_of(night: Classic, turned_backward_at: Int?) -> Int {
  var shift = Shift(:classic(night)), mixed = 0
  orders = winning_orders(night)
  while shift.ending is none {
    obey(edit shift, orders)
    if turned_backward_at is some(second) and second * ticks_per_second == shift.tick {
      for room, line in shift.lines() {
        for bather in line { _ = shift.move(bather, :room(room), 0) }
      }
    }

    _ = shift.advance()
    for line in shift.house.lines { mix_line(edit mixed, line) }
  }

  mix(edit mixed, [shift.peak(), shift.stars()])
  mixed
}

test "on nights 2 to 5, the same moves give the same walking, water and stars as they always have" {
  nights = [Classic.room_after_room, :wet_floor, :three_pipes, :great_thaw]
  expect nights.map(night => course_of(night, none))
    == [538_430_605, 748_887_224, 676_841_080, 89_847_467]
  expect nights.map(night => course_of(night, 10))
    == [400_477_925, 752_650_610, 469_376_302, 385_944_479]
}
