import ./rules/design { one_pipe }
import ./rules/nights { Classic, Night }
import ./rules/pace { ticks_per_second }
import ./rules/playing { obey, play, run_to, run_to_end, winning_orders }

test "the slow walker who holds everyone up is the one who's named" {
  expect on_order([:pip, :bruno, :ines, :otto, :dara]) is some(text)
    and text.starts_with("Bruno can't get past Otto,")
  expect on_order([:pip, :otto, :bruno]) is none
    and on_order([:pip]) is none
    and on_order([]) is none
}

test "a line that's in order is never told to change it" {
  lines: List<List<Bather>> = [[:nana, :yusuf, :bruno], [:bruno], []]
  said = lines.map(line => on_line(play(:classic(:first_drip), lines: [line], seconds: 12).logs[0]))
  expect said[0].starts_with("They were in order")
  expect said[1..] == ["It takes two to make a line.", "Nobody came."]
}

test "the attendant points out whatever is most urgent" {
  four: List<Bather> = [:pip, :otto, :yusuf, :greta]
  night = Night.classic(:room_after_room)
  without_bruno = [10, 16, 21].map(second => tip(play(night, lines: [four, []], seconds: second)))
  expect without_bruno == [
    "Bruno is on the bench, ready to help.",
    "The pipe in the Steam Room is about to go.",
    "The Steam Room is flooding, and nobody's there!",
  ]

  with_bruno = [3, 10].map(second => tip(play(night, lines: [four, [:bruno]], seconds: second)))
  expect with_bruno[0].starts_with("The Steam Room is dry for now")
  expect with_bruno[1].starts_with("The gold arrows")
  backward = play(:classic(:first_drip), lines: [[:bruno, :yusuf, :nana]], seconds: 10)
  expect tip(backward).starts_with("Bruno can't get past Nana")
}

test "a room that's emptied while it's in chaos is said at once to have nobody there" {
  var shift = play(:classic(:first_drip), seconds: 20)
  for bather in [Bather.nana, :yusuf, :bruno] { _ = shift.move(bather, :bench, 0) }
  expect tip(shift) == "The Plunge Pool is flooding, and nobody's there!"
}

test "a room that overflowed after its people left isn't reported as dry" {
  var shift =
    play(:classic(:room_after_room), lines: [[:pip, :otto, :greta, :bruno], [:yusuf]], seconds: 10)
  _ = shift.move(:yusuf, :room(0), 2)
  run_to_end(edit shift)

  expect shift.ending is some(:overflowed(1))
  expect on_line(shift.logs[1]) == "Everyone had gone by the time that the water rose."
  expect headline(verdict_on(shift.logs[1])) == "Left unattended"
}

type Second = Int where 0 <= it < 60

test "a room is reported as dry only if it ended so, whenever its people were taken away" (
  night: Classic,
  pick: u8,
  second: Second,
) {
  set_time_limit(120s)
  var shift = Shift(:classic(night))
  room = pick % shift.plans.size
  orders = winning_orders(night).filter(order => order.room != room or order.second <= second)
  while shift.ending is none {
    obey(edit shift, orders)
    if shift.seconds() == second {
      for bather in shift.lines()[room] { _ = shift.move(bather, :bench, 0) }
    }

    _ = shift.advance()
  }

  for i, log in shift.logs {
    if verdict_on(log) == :dry { expect shift.house.lines[i].flood < 20_000 }
  }
}

test "a line that was put right, and then bailed its room dry, isn't blamed for its old order" {
  var shift =
    play(:classic(:room_after_room), lines: [[:greta, :yusuf], [:pip, :otto, :bruno]], seconds: 35)
  expect shift.mood(0) == :chaos and shift.move(:yusuf, :room(0), 0)
  run_to_end(edit shift)

  expect on_line(shift.logs[0]) == "They had time to stand and wait for the next bucketful."
  expect headline(verdict_on(shift.logs[0])) == "Ended dry"
}

test "a line that's put in order, and then gets some work done, is never told to change it" (
  night: Classic,
  pick: u8,
  second: Second,
) {
  set_time_limit(120s)
  var shift = Shift(:classic(night)), buckets = 0
  room = pick % shift.plans.size
  orders = winning_orders(night)
  while shift.ending is none {
    obey(edit shift, orders)

    // It's kept backward until that second, and in order afterward.
    sign = if shift.seconds() < second { -1 } else { 1 }
    line = shift.lines()[room].sorted_by(bather => sign * bather.strength)
    for place, bather in line { _ = shift.move(bather, :room(room), place) }
    dips = shift.advance().count(it => it.room == room and it.event == :dip)
    if sign > 0 and line.size > 1 { buckets += dips }
  }

  if buckets >= 5 {
    expect not on_line(shift.logs[room]).contains("can't get past")
  }
}

test "more hands are asked for just when the room overflowed and there were some to be had" {
  second = each(0..=35)
  line: List<Bather> = each([:nana, :yusuf, :bruno], [:nana, :bruno], [:yusuf], [])
  var shift = play(:classic(:first_drip), seconds: second)
  for bather in shift.lines()[0] {
    if not line.has(bather) { _ = shift.move(bather, :bench, 0) }
  }

  for place, bather in line { _ = shift.move(bather, :room(0), place) }
  run_to_end(edit shift)

  // A line that's in chaos is told about its order instead.
  could_have_helped = shift.stars() == 0
    and not shift.resting().is_empty()
    and verdict_on(shift.logs[0]) is not :chaos(_)
  expect on_room(shift, 0).contains("more hands") == could_have_helped
}

// Plays a night to its end, with everyone but Bruno benched at this second.
fn leave_bruno(line: List<Bather>, flow: Int, until: Int, closing: Int, second: Int) -> Shift {
  var shift = play(:own(one_pipe(line, flow, until, closing)), lines: [line], seconds: second)
  for bather in line.filter(it => it != :bruno) { expect shift.move(bather, :bench, 0) }
  run_to_end(edit shift)
  shift
}

fn verdict_and_peak(shift: Shift) -> Text {
  "{headline(verdict_on(shift.logs[0]))}, {wording.liters(shift.peak())}"
}

test "three buckets tipped alone forgive the chaos before them, and one doesn't" {
  line: List<Bather> = [:bruno, :pip]
  long = leave_bruno(line, 1400, 180, 180, second: 10)
  expect verdict_and_peak(long) == "A lone carrier, 37 L"
  expect on_room(long, 0) == "It takes two to make a line."
  expect wording.liters(long.house.lines[0].bailed) == "245 L"
  expect verdict_on(leave_bruno(line, 1400, 30, 30, second: 10).logs[0]) == :lone_carrier
  expect verdict_on(leave_bruno(line, 1400, 30, 30, second: 20).logs[0]) is :chaos(_)
  expect verdict_and_peak(leave_bruno(line, 800, 180, 180, second: 20)) == "Ended dry, 27 L"
}

test "a rhythm gives way to a lone carrier who's still at work, but not to one who mops up" {
  pair: List<Bather> = [:pip, :bruno]
  expect verdict_and_peak(leave_bruno(pair, 2000, 90, 90, second: 60)) == "A lone carrier, 42 L"
  expect verdict_and_peak(leave_bruno(pair, 2000, 90, 90, second: 85))
    == "Settled into rhythm, 30 L"
  expect verdict_and_peak(leave_bruno([:nana, :yusuf, :bruno], 3900, 50, 90, second: 50))
    == "Settled into rhythm, 53 L"
}

test "a move that's undone still ends a spell alone, so the three buckets are counted again" {
  (second, wanted) = each((70, "A lone carrier, 42 L"), (85, "Settled into rhythm, 42 L"))
  night = Night.own(one_pipe([:pip, :bruno], 2000, 90, 90))
  var shift = play(night, lines: [[:pip, :bruno]], seconds: 60)
  expect shift.move(:pip, :bench, 0)
  run_to(edit shift, second * ticks_per_second)
  expect shift.move(:pip, :room(0), 0) and shift.undo()
  run_to_end(edit shift)
  expect verdict_and_peak(shift) == wanted and shift.mood(0).label == "Going it alone"
}
