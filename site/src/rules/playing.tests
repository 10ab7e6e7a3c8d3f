// How the tests play a night without a page.
import ./bathers { Bather }
import ./nights { Classic, Night }
import ./pace { ticks_per_second }
import ./shift { Shift }

// Plays a night from its start, for this many seconds or else to its end. Without `lines`, people
// start where the night puts them.
pub fn play(
  night: Night,
  lines: List<List<Bather>>? = none,
  orders: [Order] = [],
  seconds: Int? = none,
) -> Shift {
  var shift = Shift(night)
  if lines is some(given) { shift.line_up(given) }
  match seconds {
    some(until) => run_to(edit shift, until * ticks_per_second, orders: orders)
    none => run_to_end(edit shift, orders: orders)
  }

  shift
}

// Stops at this tick, or sooner if the night ends.
pub fn run_to(edit shift: Shift, tick: Int, orders: [Order] = []) {
  while shift.ending is none and shift.tick < tick {
    obey(edit shift, orders)
    _ = shift.advance()
  }
}

pub fn run_to_end(edit shift: Shift, orders: [Order] = []) {
  run_to(edit shift, Int.max_value(), orders: orders)
}

// At this second, these people join this room's line, each behind anyone who's stronger.
pub data Order { second: Int, room: Size, bathers: List<Bather> }

pub fn order(second: Int, room: Size, bathers: [Bather]) -> Order {
  Order { second, room, bathers }
}

pub fn obey(edit shift: Shift, orders: [Order]) {
  for due in orders.filter(given => given.second * ticks_per_second == shift.tick) {
    for bather in due.bathers {
      line = shift.lines()[due.room]
      place = line.count(other => other.strength < bather.strength)
      _ = shift.move(bather, :room(due.room), place)
    }
  }
}

pub fn winning_orders(night: Classic) -> List<Order> {
  match night {
    :first_drip => [order(0, 0, [:nana, :yusuf, :bruno])]
    :room_after_room => [
      order(0, 0, [:pip, :otto, :greta, :bruno]),
      order(0, 1, [:yusuf]),
      order(20, 1, [:bruno]),
      order(42, 1, [:otto, :pip]),
    ]
    :wet_floor => [
      order(0, 0, [:nana, :mabel, :dara]),
      order(0, 1, [:ines]),
      order(20, 1, [:otto]),
      order(35, 1, [:bruno]),
    ]
    :three_pipes => [
      order(0, 0, [:pip, :mabel, :kenji, :bruno]),
      order(0, 1, [:nana, :yusuf, :greta]),
      order(40, 2, [:ines]),
      order(45, 2, [:pip, :mabel, :kenji, :bruno]),
      order(75, 0, [:nana, :yusuf, :greta]),
    ]
    :great_thaw => [
      order(0, 0, [:pip, :mabel, :kenji, :dara]),
      order(0, 1, [:nana, :ines, :greta]),
      order(0, 2, [:otto]),
      order(30, 2, [:yusuf]),
      order(49, 3, [:pip, :mabel, :dara]),
      order(49, 2, [:kenji]),
      order(60, 3, [:bruno]),
      order(95, 0, [:nana, :ines, :greta]),
    ]
  }
}
