import ./design { full_house, twin_taps }
import ./nights { Classic }
import ./playing { obey, order, play, run_to, run_to_end, winning_orders }
import ./verdict { verdict_on }

test "every night can be won with three stars" {
  night = each(Classic.first_drip, :room_after_room, :wet_floor, :three_pipes, :great_thaw)
  shift = play(:classic(night), orders: winning_orders(night))
  expect shift.ending is some(:saved) and shift.stars() == 3 and shift.seconds() == night.seconds
}

test "every night is lost if the player does nothing" {
  night = each(Classic.first_drip, :room_after_room, :wet_floor, :three_pipes, :great_thaw)
  shift = play(:classic(night))
  expect shift.ending == some(:overflowed(0)) and shift.stars() == 0
  expect brim <= shift.peak() < brim + 5000
}

test "only the exact order earns three stars on the first night" {
  (line, stars, seconds, liters) = each(
    ([Bather.nana, :yusuf, :bruno], 3, 60, 47),
    ([Bather.nana, :bruno, :yusuf], 2, 60, 53),
    ([Bather.yusuf, :nana, :bruno], 2, 60, 55),
    ([Bather.bruno, :nana, :yusuf], 1, 60, 78),
    ([Bather.yusuf, :bruno, :nana], 0, 35, 101),
    ([Bather.bruno, :yusuf, :nana], 0, 35, 101),
  )

  shift = play(:classic(:first_drip), lines: [line])
  expect (shift.stars(), shift.seconds(), shift.peak().ceil_div(1000)) == (stars, seconds, liters)
}

test "the later the first night's line is put in order, the fewer stars it earns" {
  stars = [0, 5, 15].map(
    second => play(:classic(:first_drip), orders: [order(second, 0, [:nana, :yusuf, :bruno])])
      .stars()
  )
  expect stars == [3, 2, 1]
}

test "a pipe lets in its surge, its flow and its drips, and only while it's burst" {
  // The Moon Bath's pipe runs for 75 seconds at 2.75 liters a second, and has two drips of 0.2.
  wet = play(:classic(:wet_floor), orders: winning_orders(:wet_floor))
  expect wet.house.lines[1].leaked == 20_000 + 75 * 3150

  // The Plunge Pool's is mended after 40 seconds at 3.6.
  shift = play(:classic(:room_after_room), orders: winning_orders(:room_after_room))
  expect shift.house.lines[0].leaked == 20_000 + 40 * 3600 and shift.pipe(0) == :mended
}

test "a pipe says when it'll burst and when it'll be mended" {
  shift = play(:classic(:room_after_room), seconds: 5)
  expect shift.pipe(0) == :burst(flow: 3600, mended_in: 35)
    and shift.pipe(1) == :sound(bursts_in: 15, flow: 3600)
}

test "a pipe that bursts twice has its second surge due from when it's first mended" {
  var shift = Shift(:classic(:three_pipes))
  while shift.ending is none {
    // The Steam Room's leaks from 0 to 40 s, and again from 75 s.
    expect shift.is_surge_due(0) == (shift.tick < 100 or 2000 <= shift.tick < 3850)
    obey(edit shift, winning_orders(:three_pipes))
    _ = shift.advance()
  }

  expect shift.pipe(1) == :mended and not shift.is_surge_due(1)
}

test "a latecomer can't help until they've arrived" {
  var shift = Shift(:classic(:wet_floor))
  shift.line_up([[:nana, :mabel, :dara], []])
  run_to(edit shift, 20 * ticks_per_second - 1)
  expect shift.resting() == [:ines] and not shift.move(:otto, :room(1), 0)
  _ = shift.advance()
  expect shift.resting() == [:otto, :ines] and shift.move(:otto, :room(1), 0)
}

test "moving someone during the night is noted in the room that they left and the one they joined" {
  var shift = Shift(:classic(:three_pipes))
  _ = shift.move(:pip, :room(0), 0)
  _ = shift.advance()
  _ = shift.move(:pip, :room(2), 0)
  expect shift.logs.map(log => log.changes) == [[1], [], [1]]
}

test "a bucket that's dropped into a nearly full room loses the night, even if a dip is due" {
  var shift = Shift(:classic(:first_drip))
  shift.line_up([[:nana, :bruno]])
  run_to(edit shift, 2234)
  expect shift.ending is none and shift.move(:bruno, :bench, 0)
  expect shift.house.lines[0].flood == 102_852

  // Nana would take 10 liters out in this tick.
  _ = shift.advance()
  expect shift.ending is some(:overflowed(0)) and shift.peak() == 102_852
}

test "Greta behind Pip is settling at 6.0 s and in chaos from 6.2 s, on the badge and the chart" {
  var shift = Shift(:classic(:room_after_room))
  while shift.ending is none {
    _ = shift.advance()
    if shift.tick == 300 { expect shift.mood(0) == :settling }
    if shift.tick >= 310 { expect shift.mood(0) == :chaos }
    if shift.tick % 5 == 0 { expect shift.logs[0].samples.last()?.mood == shift.mood(0) }
  }

  expect shift.seconds() == 30 and verdict_on(shift.logs[0]) is :chaos(_)
}

test "a player's own night starts with everyone on the bench, and drips on the middles of tiles" {
  shift = Shift(:own(twin_taps()))
  expect shift.lines() == [[]] and shift.resting() == [:pip, :mabel, :dara]
  expect shift.plans[0].drips == [3750] and shift.pipe(0) == :burst(flow: 3200, mended_in: 20)
  expect Shift(:own(full_house(1000))).plans[3].drips == [250, 7750]
}

test "Twin Taps is saved by a line in order, and lost by a backward one" {
  saved = play(:own(twin_taps()), lines: [[:pip, :mabel, :dara]])
  expect (saved.house.lines[0].bailed, saved.peak().ceil_div(1000), saved.stars())
    == (160_000, 52, 2)
  lost = play(:own(twin_taps()), lines: [[:dara, :mabel, :pip]])
  expect (lost.seconds(), lost.logs[0].bumps.size, lost.logs[0].slips.size) == (37, 8, 4)
}

test "the largest night is saved at 1.0 L/s, and lost in 6 seconds at 12.0" {
  saved = play(:own(full_house(1000)), lines: [
    [:pip, :yusuf, :dara],
    [:nana, :ines, :bruno],
    [:otto, :kenji],
    [:mabel, :greta],
  ])
  expect saved.house.lines.all(line => line.bailed == 280_000) and saved.peak().ceil_div(1000) == 18
  lost = play(:own(full_house(12_000)))
  expect lost.ending is some(:overflowed(0)) and lost.seconds() == 6
}

// Night 1 in the right order, just after someone has been moved at this second.
fn slipped(second: Int, bather: Bather, to: Spot) -> Shift {
  var shift = play(:classic(:first_drip), lines: [[:nana, :yusuf, :bruno]], seconds: second)
  expect shift.move(bather, to, 0)
  shift
}

// Who's at this place in the first room, where they stand, and their water.
fn standing(shift: Shift, place: Size) -> (Bather, Int, Int) {
  walker = shift.house.lines[0].walkers[place]
  (walker.bather, walker.at, walker.bucket.water)
}

fn water_in(shift: Shift) -> (Int, Int) {
  (shift.house.lines[0].flood, shift.house.lines[0].floor.water())
}

fn peak_and_stars(take shift: Shift) -> (Int, Int) {
  run_to_end(edit shift)
  (shift.peak().ceil_div(1000), shift.stars())
}

test "before the start, only the latest move is taken back, and only once" {
  var shift = Shift(:classic(:first_drip))
  expect not shift.can_undo() and shift.move(:nana, :room(0), 0)
  before = copy shift.house
  expect shift.move(:bruno, :room(0), 2) and not shift.move(:yusuf, :room(0), 1)
  expect shift.undo() and shift.house == before and shift.lines() == [[:nana, :bruno, :yusuf]]
  expect not shift.undo() and shift.house == before
  expect shift.move(:bruno, :room(0), 2) and shift.can_undo()
  shift.settle_line_up()
  expect not shift.can_undo() and peak_and_stars(shift) == (47, 3)
}

test "a slip that's undone at once keeps its three stars, and one that's dragged back doesn't" {
  var shift = slipped(10, :yusuf, :bench)
  expect water_in(shift) == (17_600, 1400) and shift.house.lines[0].floor.puddles[3] == 1400
  var dragged = copy shift
  expect dragged.move(:yusuf, :room(0), 1) and peak_and_stars(dragged) == (53, 2)
  expect shift.undo() and standing(shift, 1) == (:yusuf, 1790, 10_000)
  expect water_in(shift) == (9000, 0) and shift.tick == 500 and peak_and_stars(shift) == (48, 3)
}

test "water that has begun to run off its tile comes back out of the flood" {
  var shift = slipped(19, :yusuf, :bench)
  run_to(edit shift, 1000)
  expect water_in(shift) == (26_700, 1300) and shift.house.lines[0].floor.puddles[4] == 1300
  expect shift.undo() and standing(shift, 1) == (:yusuf, 2260, 10_000)
  expect water_in(shift) == (18_000, 0) and shift.logs[0].changes == [950, 1000]
  expect peak_and_stars(shift).0 == 49
}

test "someone whose spot a neighbor has come too near steps in halfway" {
  var shift = slipped(30, :yusuf, :bench)
  expect shift.latest_move?.origin.at == 3104
  run_to(edit shift, 1600)
  expect standing(shift, 0).1 == 2506 and standing(shift, 1).1 == 6368
  expect shift.undo() and standing(shift, 1) == (:yusuf, 4437, 0) and peak_and_stars(shift).0 == 53
}

test "a move can be undone at 2.98 seconds, and not at 3" {
  var shift = slipped(30, :yusuf, :bench)
  run_to(edit shift, 1649)
  expect shift.can_undo()
  run_to(edit shift, 1650)
  before = copy shift
  expect not shift.can_undo() and not shift.undo() and shift == before
}

test "someone who shuffled along for the slip stays where they shuffled to" {
  var shift = slipped(22, :bruno, :room(0))
  expect shift.undo() and standing(shift, 2) == (:bruno, 7704, 10_000)
  expect standing(shift, 0).1 == 600 and water_in(shift).0 == 15_800
  expect peak_and_stars(shift).0 == 48
}

test "a bucket that was taken in the wrong room is dropped there" {
  var shift = Shift(:classic(:room_after_room))
  shift.line_up([[:pip, :yusuf, :bruno], [:otto, :greta]])
  run_to(edit shift, 1250)
  expect shift.move(:bruno, :room(1), 2)
  run_to(edit shift, 1375)
  expect shift.house.lines.map(line => line.flood) == [27_850, 27_000]
  expect shift.undo() and standing(shift, 2) == (:bruno, 4928, 10_000)
  expect shift.house.lines.map(line => line.flood) == [19_000, 35_600]
  expect shift.logs.map(log => log.changes) == [[1250, 1375], [1250, 1375]]
}

test "a change of seat on the bench leaves the move before it to be undone" {
  var shift = Shift(:classic(:room_after_room))
  _ = shift.move(:otto, :bench, 2)
  expect not shift.can_undo() and shift.move(:greta, :bench, 0)
  expect shift.move(:greta, :bench, 2) and shift.undo() and shift.lines() == [[:greta, :pip], []]
}

test "a move that lost the night can't be taken back" {
  var shift = Shift(:classic(:first_drip))
  shift.line_up([[:nana, :bruno]])
  run_to(edit shift, 2234)
  expect shift.move(:bruno, :bench, 0) and not shift.undo() and shift.ending is some(:overflowed(0))
}

test "an undo can lose the night, by what's dropped in the wrong room" {
  var shift = Shift(:classic(:room_after_room))
  shift.line_up([[:pip, :yusuf, :bruno], [:otto]])
  run_to(edit shift, 2325)
  expect shift.move(:yusuf, :room(1), 1)
  run_to(edit shift, 2425)
  expect shift.house.lines[1].flood == 92_600 and shift.undo()
  expect shift.ending is some(:overflowed(1)) and shift.peak() == 101_200
}

test "an undo within one room gives the old water back before the new water can lose the night" {
  var shift = Shift(:classic(:first_drip))
  shift.line_up([[:nana, :bruno]])
  run_to(edit shift, 2005)
  expect shift.move(:nana, :room(0), 1)
  run_to(edit shift, 2105)
  expect standing(shift, 1).2 == 10_000 and water_in(shift).0 == 92_990 and shift.undo()
  expect shift.ending is none and water_in(shift).0 == 92_790 and shift.peak() == 92_990
}

test "an undo doesn't give back water that someone else has dipped meanwhile" {
  var shift = Shift(:classic(:room_after_room))
  shift.line_up([[:pip, :yusuf, :bruno], [:otto]])
  run_to(edit shift, 75)
  expect standing(shift, 0).2 == 10_000 and shift.move(:pip, :bench, 0)
  run_to(edit shift, 125)
  expect water_in(shift) == (7700, 1300) and shift.undo()
  expect standing(shift, 0).2 == 9000 and water_in(shift) == (0, 0)
}
