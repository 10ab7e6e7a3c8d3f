// A plain model of one tick in one room, which every tick of a night is compared with. It covers
// what the claims leave open: how much leaks and spills, where that lands, who falls, and what's
// logged. It shares no function or constant with the rules, so a change of tuning has to be made
// here too. Each undo is compared with it as well.
import ./bathers { Bather }
import ./design { Course, Design, Plumbing, Tile, burst, full_house, twin_taps }
import ./house { Spot }
import ./line { Event, Line }
import ./logbook { Footprint, Handover, Logbook, Mishap }
import ./nights { Classic, Night, Room, RoomPlan, Volunteer }
import ./playing { Order, obey, run_to, winning_orders }
import ./shift { Shift }
import ./walker { Activity, Bucket, Walker }

data Model { people: List<Walker>, puddles: List<Int>, flood: Int, bailed: Int }

fn model_of(line: Line) -> Model {
  Model {
    people: line.walkers,
    puddles: line.floor.puddles,
    flood: line.flood,
    bailed: line.bailed,
  }
}

fn tile_of(at: Int) -> Int { min(at / 500, 15) }

fn Model.wet(edit self, at: Int, water: Int) {
  depth = @puddles[tile_of(at)] + water
  @puddles[tile_of(at)] = min(depth, 1400)
  @flood += max(depth - 1400, 0)
}

fn Model.occupy(edit self, i: Int, activity: Activity, ticks: Size) {
  @people[i] = Walker { ..@people[i], activity, busy_ticks: ticks, held_up_ticks: 0, wobble: 0 }
}

fn Model.spill(edit self, i: Int, most: Int) {
  (at, water) = (@people[i].at, min(most, max(@people[i].bucket.water - 2000, 0)))
  @people[i].bucket.water -= water
  @wet(at, water / 2)
  @wet(at + 500, water - water / 2)
}

fn Model.leak(edit self, plan: RoomPlan, tick: Int) {
  for burst in plan.bursts.filter(it => it.from * 50 <= tick < it.until * 50) {
    @flood += burst.flow / 50 + (if tick < (burst.from + 2) * 50 { 200 } else { 0 })
    for at in plan.drips { @wet(at, 4) }
  }
}

fn Model.walk(edit self, i: Int) {
  was = copy @people[i]
  if was.busy_ticks > 0 {
    @people[i] = Walker { ..was, busy_ticks: was.busy_ticks - 1, last_step: 0 }
    return
  }

  (strength, load) = (Int(was.bather.strength), Int(was.bucket.water))
  wetness = min(@puddles[tile_of(was.at)] / 10, 100)
  dry_pace = (2800 + 60 * strength) * 5000 * strength / (5000 * strength + 3 * load)
  stride = dry_pace * (200 - wetness) / 200 / 50
  space = if load > 0 {
    (@people.get(i + 1)?.at else 8600) - 600 - was.at
  } else {
    if i == 0 { was.at } else { was.at - 600 - @people[i - 1].at }
  }

  last_step = min(stride, space) * (if load > 0 { 1 } else { -1 })
  @people[i] = Walker {
    ..was,
    at: was.at + last_step,
    activity: :walking,
    last_step,
    held_up_ticks: if space < stride { was.held_up_ticks + 1 } else { 0 },
    wobble: if load > 0 and wetness >= 60 { was.wobble + last_step } else { 0 },
  }
}

fn Model.is_stuck(self, i: Int) -> Bool {
  @people[i].held_up_ticks > 0
    and @people[i].bucket.water > 0
    and (@people.get(i + 1)?.bucket.water else 0) > 0
}

fn Model.is_ready(self, i: Int, has_water: Bool) -> Bool {
  0 <= i < @people.size
    and @people[i].busy_ticks == 0
    and (@people[i].bucket.water > 0) == has_water
}

fn Model.tick(edit self) -> List<Event> {
  var events = List<Event>()
  last = @people.size - 1
  for i in reverse 0..@people.size { @walk(i) }
  for i in 0..@people.size {
    if @people[i].wobble >= 1300 {
      events.push(:slip(@people[i].at))
      @spill(i, 3000)
      @occupy(i, :sprawling, 60)
    } else if @is_stuck(i) and @people[i].held_up_ticks == 1 {
      events.push(:bump(@people[i].at))
      @spill(i, 700)
    } else if @is_stuck(i) {
      @spill(i, 14)
    }
  }

  for i in 0..last {
    (giver, taker) = (copy @people[i], copy @people[i + 1])
    if @is_ready(i, true) and @is_ready(i + 1, false) and taker.at - giver.at == 600 {
      events.push(:handover(pair: i, at: (giver.at + taker.at) / 2))
      @people[i].bucket = taker.bucket
      @people[i + 1].bucket = giver.bucket
      for both in i..=i + 1 { @occupy(both, :passing, 12) }
    }
  }

  if @is_ready(0, false) and @people[0].at == 0 and @flood >= 10_000 {
    events.push(:dip)
    @flood -= 10_000
    @people[0].bucket.water = 10_000
    @occupy(0, :dipping, 20)
  }

  if @is_ready(last, true) and @people[last].at == 8000 {
    events.push(:tip)
    @bailed += @people[last].bucket.water
    @people[last].bucket.water = 0
    @occupy(last, :tipping, 20)
  }

  @flood += @puddles.sum(puddle => min(puddle, 2))
  @puddles = @puddles.map(puddle => max(puddle - 2, 0))
  events
}

// They take their old spot if it's clear, and otherwise step in halfway, and the others give way.
fn Model.step_back_in(edit self, i: Size, was: Walker, number: Int) {
  is_clear = @people[..i].all(other => was.at - other.at >= 600)
    and @people[i..].all(other => other.at - was.at >= 600)
  halfway = ((@people[..i].last()?.at else 0) + (@people.get(i)?.at else 8000)) / 2
  at = if is_clear { was.at } else { halfway }
  @people.insert(i, Walker { bather: was.bather, bucket: Bucket { number }, at })
  @occupy(i, :joining, 30)
  for j in 0..@people.size {
    nearest = if j == 0 { 0 } else { @people[j - 1].at + 600 }
    @people[j].at = min(max(@people[j].at, nearest), 8000 - 600 * (@people.size - 1 - j))
  }

  tile = tile_of(was.at)
  water = min(was.bucket.water, @puddles[tile] + @flood)
  @people[i].bucket.water = water
  @flood -= max(water - @puddles[tile], 0)
  @puddles[tile] = max(@puddles[tile] - water, 0)
}

// A move that was made at this tick, when the rooms were like this.
data Memory { tick: Int, bather: Bather, rooms: List<Model> }

fn take_back(edit rooms: List<Model>, memory: Memory, bench: [Walker]) {
  var number = bench.first_where(it => it.bather == memory.bather)?.bucket.number
  for edit room in rooms {
    i = room.people.find_where(it => it.bather == memory.bather) else continue
    leaver = room.people.remove(i)
    room.wet(leaver.at, leaver.bucket.water)
    number = leaver.bucket.number
  }

  for room, was in memory.rooms {
    i = was.people.find_where(it => it.bather == memory.bather) else continue
    rooms[room].step_back_in(i, was.people[i], number else panic("they were nowhere"))
  }
}

fn models_of(shift: Shift) -> List<Model> { shift.house.lines.map(line => model_of(line)) }

fn move_and_remember(
  edit shift: Shift,
  edit memory: Memory?,
  bather: Bather,
  to: Spot,
  place: Size,
) {
  (rooms, lines) = (models_of(shift), shift.lines())
  _ = shift.move(bather, to, place)
  if shift.lines() != lines { memory = Memory { tick: shift.tick, bather, rooms } }
}

fn compare_undo(edit shift: Shift, memory: Memory?) {
  before = copy shift
  was_undone = shift.undo()
  expect was_undone
    == (before.ending is none and memory is some(it) and before.tick - it.tick < 150)
  if not was_undone { expect shift == before }
  if not was_undone or memory is not some(latest) { return }

  // Before the start, it's as if the move had never been made.
  var rooms = models_of(before)
  if shift.tick == 0 {
    rooms = latest.rooms
  } else {
    take_back(edit rooms, latest, before.house.bench)
  }

  expect models_of(shift) == rooms and shift.tick == before.tick
  expect (shift.ending is not none) == rooms.any(room => room.flood >= 100_000)
  expect shift.lines() == latest.rooms.map(room => room.people.map(it => it.bather))
}

// What the chart and the report should have been told about a room.
data Diary {
  handovers: List<Handover> = [],
  bumps: List<Mishap> = [],
  slips: List<Mishap> = [],
  samples: List<(Int, Int, List<Footprint>)> = [],
  peak: Int = 0,
}

fn diary_of(log: Logbook) -> Diary {
  samples = log.samples.map(sample => (sample.tick, sample.flood, sample.footprints))
  Diary { handovers: log.handovers, bumps: log.bumps, slips: log.slips, samples, peak: log.peak }
}

fn Diary.note(edit self, tick: Int, model: Model, events: [Event]) {
  for event in events {
    if event is :handover(pair, at) { @handovers.push(Handover { tick, pair, at }) }
    if event is :bump(at) { @bumps.push(Mishap { tick, at }) }
    if event is :slip(at) { @slips.push(Mishap { tick, at }) }
  }

  @peak = max(@peak, model.flood)
  if tick % 5 != 0 { return }
  footprints = List.filled_by(model.people.size, i => Footprint {
    bather: model.people[i].bather,
    at: model.people[i].at,
    is_jostling: model.is_stuck(i),
  })

  @samples.push((tick, model.flood, footprints))
}

// Keeps the ticks of the bunched tenths that a line is still judged by.
fn note_bunching(edit tenths: List<Int>, tick: Int, model: Model, was_changed: Bool) {
  if was_changed { tenths.clear() }
  is_bunched = List.filled_by(model.people.size, i => model.is_stuck(i)).has(true)
  if tick % 5 == 0 and is_bunched { tenths.push(tick) }
  if model.is_ready(0, false) and model.people[0].at == 0 and model.flood < 10_000 {
    tenths.clear()
  }

  tenths.retain(tenth => tick - tenth < 750)
}

// A move that's made on top of the orders. A room that the night doesn't have stands for the bench.
type Tick = Int where 0 <= it < 3000
type Few = Int where 0 <= it <= 4
data Meddling { tick: Tick, bather: Bather, room: Few, place: Few }

// A move drops water between one tick and the next.
fn note_floods(edit diaries: List<Diary>, shift: Shift) {
  for room, line in shift.house.lines { diaries[room].peak = max(diaries[room].peak, line.flood) }
}

fn compare_with_model(night: Night, orders: [Order], meddlings: [Meddling]) {
  var shift = Shift(night), diaries = List.filled(night.rooms().size, Diary {})
  var bunched = List.filled(night.rooms().size, List<Int>())
  while shift.ending is none {
    obey(edit shift, orders)
    note_floods(edit diaries, shift)
    for due in meddlings.filter(it => it.tick == shift.tick) {
      _ = shift.move(
        due.bather,
        if due.room < diaries.size { :room(due.room) } else { :bench },
        due.place,
      )
      note_floods(edit diaries, shift)
    }

    if shift.ending is not none { break }
    tick = shift.tick
    var models = shift.house.lines.map(line => model_of(line))
    happenings = shift.advance()
    for room in 0..models.size {
      models[room].leak(shift.plans[room], tick)
      events = models[room].tick()
      diaries[room].note(tick + 1, models[room], events)
      expect model_of(shift.house.lines[room]) == models[room]
      expect happenings.filter(it => it.room == room).map(it => it.event) == events

      note_bunching(edit bunched[room], tick + 1, models[room], shift.logs[room].changes.has(tick))
      if bunched[room].size >= 30 { expect shift.mood(room) is :chaos | :dry }
    }
  }

  expect shift.logs.map(log => diary_of(log)) == diaries
  expect shift.peak() == (diaries.map(diary => diary.peak).max() else 0)
}

test "every tick of every night agrees with the model, whether it's played well or not at all" {
  night = each(Classic.first_drip, :room_after_room, :wet_floor, :three_pipes, :great_thaw)
  compare_with_model(
    :classic(night),
    if each(true, false) { winning_orders(night) } else { [] },
    [],
  )
}

test "every tick agrees with the model when people are moved at any moment" (
  night: Classic,
  meddlings: List<Meddling>,
) {
  set_time_limit(120s)
  compare_with_model(:classic(night), winning_orders(night), meddlings)
}

test "every tick of a player's own night agrees with the model, up to the largest" {
  set_time_limit(120s)
  night = each(twin_taps(), full_house(500), full_house(1000), full_house(12_000))
  orders = [
    Order { second: 0, room: 0, bathers: [:pip, :mabel, :dara] },
    Order { second: 0, room: 1, bathers: [:nana, :ines, :bruno] },
    Order { second: 0, room: 2, bathers: [:otto, :kenji] },
    Order { second: 0, room: 3, bathers: [:yusuf, :greta] },
  ]

  compare_with_model(:own(night), orders[..night.course.rooms.size], [])
}

type Tenths = Int where 5 <= it <= 120
type Second = Int where 0 <= it <= 25
data DrawnRoom { start: Second, length: Second, tenths: Tenths, drip: Tile? }

test "every tick of an own night that's drawn at random agrees with the model, with moves at any moment" (
  first: DrawnRoom,
  others: List<DrawnRoom>,
  bruno_arrives: Second,
  meddlings: List<Meddling>,
) {
  set_time_limit(120s)
  drawn = [first] + others
  rooms = List.filled_by(min(drawn.size, 4), i => {
    (from, until) = (drawn[i].start, drawn[i].start + 5 + drawn[i].length)
    var plumbing = Plumbing {
      room: Room.all[i],
      bursts: [burst(from, until, drawn[i].tenths * 100)],
    }

    if until <= 50 {
      plumbing.bursts.push(burst(until + 5, 60, drawn[0].tenths * 100))
    }

    if drawn[i].drip is some(tile) { plumbing.drips.push(tile) }
    plumbing
  })

  volunteers = Bather.all.map(bather => Volunteer {
    bather,
    arrives: if bather == :bruno { bruno_arrives } else { 0 },
  })

  night = Design { name: "Drawn", course: Course { seconds: 60, rooms, volunteers } }
  compare_with_model(:own(night), [Order { second: 0, room: 0, bathers: Bather.all }], meddlings)
}

// Most of the waits are short enough to leave the move before them in time.
type Wait = Int where 0 <= it <= 160
type Pick = Int where 0 <= it <= 9
data Slip { who: Pick, room: Few, place: Few, wait: Wait, undos: Few }

fn compare_slips(night: Classic, from_tick: Int, slips: [Slip]) {
  var shift = Shift(:classic(night)), memory: Memory? = none
  obey(edit shift, winning_orders(night))
  shift.settle_line_up()
  run_to(edit shift, from_tick)
  for slip in slips {
    bather = shift.house.crew[slip.who % shift.house.crew.size]
    to: Spot = if slip.room < shift.plans.size { :room(slip.room) } else { :bench }
    move_and_remember(edit shift, edit memory, bather, to, slip.place)
    run_to(edit shift, shift.tick + slip.wait)
    for _ in 0..slip.undos { compare_undo(edit shift, memory.take()) }
  }
}

test "every undo agrees with the model, whatever was moved and whenever" (
  night: Classic,
  from_tick: Tick,
  slips: List<Slip>,
) {
  set_time_limit(120s)
  compare_slips(night, from_tick, slips)
}

test "the undo of each slip on Night 2 agrees with the model, from an empty room to a nearly full one" {
  set_time_limit(120s)
  (who, room, place) = (each(0..5), each(0..3), each(0, 4))
  for from_tick in [0, 130, 700, 1400, 2200, 2600] {
    for wait in [0, 60, 149] {
      compare_slips(:room_after_room, from_tick, [Slip { who, room, place, wait, undos: 2 }])
    }
  }
}
