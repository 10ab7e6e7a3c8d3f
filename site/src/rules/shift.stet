// One attempt at a night, from lining up to closing time.
import ./bathers { Bather }
import ./house { House, Origin, Spot, is_same_but_for }
import ./line { Event }
import ./logbook { Logbook, Mood }
import ./nights { Burst, Night, RoomPlan, Volunteer }
import ./pace { ticks_per_second }
import ./promises

// These are milliliters of flood in any one room.
pub const brim = 100_000
pub const two_star_mark = 75_000
pub const three_star_mark = 50_000

// A pipe lets go of an extra 20 liters in the two seconds after it bursts.
const surge_ticks = 2 * ticks_per_second
const surge_per_tick = 200
pub const whole_surge = surge_ticks * surge_per_tick
pub const drip_per_tick = 4

const undo_ticks = 3 * ticks_per_second

pub type Ending = saved | overflowed(room: Size)
pub type Pipe = sound(bursts_in: Int, flow: Int) | burst(flow: Int, mended_in: Int?) | mended
pub data Happening { room: Size, event: Event }
pub data PastMove { origin: Origin, tick: Size }

pub type Shift {
  pub readonly night: Night,
  pub readonly plans: List<RoomPlan>,
  pub readonly house: House,
  pub readonly logs: List<Logbook>,
  pub readonly tick: Size = 0,
  pub readonly ending: Ending? = none,
  // The move that Undo would take back, if it's still in time.
  pub readonly latest_move: PastMove? = none,
}
  claim @house.lines.size == @plans.size and @logs.size == @plans.size
  // However the water got there, the night is lost just when a room is full, and no room has ever
  // held more than its peak says.
  claim match @ending {
    some(:overflowed(room)) => room < @plans.size and @house.lines[room].flood >= brim
    else => is_under_the_brim(@house)
  }
  claim every room, line in @house.lines { line.flood <= @logs[room].peak }
  claim every method {
    every room, was in old @logs { was.peak <= @logs[room].peak }
  }
  // Before the start there's no water, and nothing is decided.
  claim if @tick == 0 {
    @ending is none and every line in @house.lines { line.leaked == 0 }
  }
  claim every method {
    @night == old @night and @plans == old @plans and @house.crew == old @house.crew
  }
  // Only advancing takes any time, and once the night has begun, only that, a move and an undo
  // change anything.
  claim every method except [advance] { @tick == old @tick }
  claim every pub method except [advance, move, undo] {
    old @tick == 0 or identical(self, old self)
  }
  // Only a move gives Undo something to take back, so no undo is ever undone, or made twice.
  claim every method except [move] { @latest_move is none or @latest_move == old @latest_move }
  claim if @latest_move is some(latest) { latest.tick <= @tick }

pub fn Shift.new(night: Night) -> Shift {
  claim result.tick == 0 and result.ending is none and result.latest_move is none
  claim result.night == night and result.plans == night.rooms()
  claim result.house.crew == night.volunteers().map(volunteer => volunteer.bather)

  plans = night.rooms()
  house = House(night.volunteers().map(volunteer => volunteer.bather), plans.size)
  var shift = Shift { night, plans, house, logs: List.filled(plans.size, Logbook()) }
  shift.line_up(night.rooms().map(plan => plan.first_line))
  shift
}

// Puts just these people in each room, before the start.
pub fn Shift.line_up(edit self, lines: [List<Bather>]) {
  proved require @tick == 0
  claim @latest_move is none

  for volunteer in @night.volunteers() { _ = @move(volunteer.bather, :bench, @house.crew.size) }
  for room, bathers in lines {
    for place, bather in bathers { _ = @move(bather, :room(room), place) }
  }

  @settle_line_up()
}

// The moves that made the line-up can no longer be taken back.
pub fn Shift.settle_line_up(edit self) {
  require @tick == 0
  claim identical(self, Shift { ..old self, latest_move: none })

  @latest_move = none
}

pub fn Shift.lines(self) -> List<List<Bather>> {
  List.filled_by(@plans.size, room => @house.people_at(:room(room)))
}

// How a room's line is doing now.
pub fn Shift.mood(self, room: Size) -> Mood {
  require room < @plans.size

  // It fits the people who are there, even if no time has passed since they were moved.
  spec people = @house.lines[room].walkers.size
  claim match result {
    :empty => people == 0
    :dry => people >= 1
    :solo => people == 1
    :settling | :rhythm | :chaos => people >= 2
  }

  claim if @logs[room].is_steadily_bunched(@tick) { result is not :settling | :rhythm }

  @logs[room].judge(@tick, @house.lines[room].walkers.size)
}

pub fn Shift.seconds(self) -> Int { @tick / ticks_per_second }

pub fn Shift.latecomers(self) -> List<Volunteer> {
  @night.volunteers()
    .filter(volunteer => volunteer.arrives > @seconds())
    .sorted_by(volunteer => volunteer.arrives)
}

pub fn Shift.has_arrived(self, bather: Bather) -> Bool {
  not @latecomers().any(volunteer => volunteer.bather == bather)
}

// Who's on the bench and ready to help, from the slowest to the fastest.
pub fn Shift.resting(self) -> List<Bather> {
  @house.people_at(:bench)
    .filter(bather => @has_arrived(bather))
    .sorted_by(bather => bather.strength)
}

pub fn Shift.move(edit self, bather: Bather, to: Spot, place: Size) -> Bool {
  claim if old @ending is not none { identical(self, old self) }
  claim result
    == (old @ending is none
      and old @has_arrived(bather)
      and promises.can_move(old @house, bather, to, place))
  claim if not result { identical(self, old self) }

  // The water that's dropped may lose the night, but no move can save it.
  claim (@ending is some(:saved)) == (old @ending is some(:saved))

  // Once the night has begun, a move is all that happens. Before that, people also spread out.
  claim if result and @tick > 0 { promises.is_one_move(old @house, @house, bather, to, place) }
  claim if result and @tick == 0 {
    any moved: House {
      promises.is_one_move(old @house, moved, bather, to, place)
        and promises.is_same_line_up(moved, @house)
    }
  }

  // It takes the place of the move before it, as the one to undo.
  spec was_on_the_bench = (old @house).find(bather) is some((:bench, _))
  claim if result and not (was_on_the_bench and to == :bench) {
    @latest_move is some(latest)
      and latest.tick == @tick
      and promises.is_origin(old @house, bather, latest.origin)
  } else {
    @latest_move == old @latest_move
  }

  if @ending is not none or not @has_arrived(bather) { return false }
  origin = @house.origin_of(bather) else return false
  if not @house.move(bather, to, place) { return false }
  @ending = follow_move(edit @house, edit @logs, @tick, origin.spot, to)

  // The bench is shown in order of strength, so to a player a change of seat is no move.
  if origin.spot != :bench or to != :bench { @latest_move = PastMove { origin, tick: @tick } }
  true
}

pub fn Shift.can_undo(self) -> Bool {
  @ending is none and @latest_move is some(latest) and @tick - latest.tick < undo_ticks
}

// Takes back the latest move, unless it's too late.
pub fn Shift.undo(edit self) -> Bool {
  claim result
    == (old @ending is none and old @latest_move is some(latest) and @tick < latest.tick + 3 * 50)
  claim result == old @can_undo()
  claim if result { @latest_move is none } else { identical(self, old self) }
  claim (@ending is some(:saved)) == (old @ending is some(:saved))
  claim if result and old @latest_move is some(latest) {
    if @tick > 0 {
      promises.is_one_undo(old @house, @house, latest.origin)
    } else {
      any moved: House {
        promises.is_one_undo(old @house, moved, latest.origin)
          and promises.is_same_line_up(moved, @house)
      }
    }
  }

  if not @can_undo() { return false }
  latest = @latest_move.take() else return false
  from = @house.move_back(latest.origin)
  @ending = follow_move(edit @house, edit @logs, @tick, from, latest.origin.spot)
  true
}

// Before the start, people spread out. After it, both lines are judged afresh, and the water that
// was dropped may have lost the night.
fn follow_move(
  edit house: House,
  edit logs: List<Logbook>,
  tick: Size,
  from: Spot,
  to: Spot,
) -> Ending? {
  if tick == 0 {
    house.spread_out()
    return none
  }

  for spot in [from, to] {
    if spot is :room(room) { logs[room].note_change(tick, house.lines[room]) }
  }

  overflow_in(house)
}

pub fn Shift.advance(edit self) -> List<Happening> {
  claim if old @ending is not none { identical(self, old self) }

  // The clock goes on by one tick, and so does every room.
  claim if old @ending is none {
    @tick == old @tick + 1 and every room, was in old @house.lines {
      promises.is_one_tick_later(was, @house.lines[room], @plans[room].drips)
    }
  }

  claim @house.bench == old @house.bench and @latest_move == old @latest_move

  // The night is lost as soon as a room is full, and saved only by lasting until closing time.
  claim if old @ending is none {
    match @ending {
      some(:overflowed(room)) => room < @plans.size and @house.lines[room].flood >= brim
      some(:saved) => is_under_the_brim(@house) and @tick >= @night.seconds() * ticks_per_second
      none => is_under_the_brim(@house) and @tick < @night.seconds() * ticks_per_second
    }
  }

  var happenings = List<Happening>()
  if @ending is not none { return happenings }
  for room in 0..@plans.size {
    invariant every other, was in old @house.lines {
      if other < room {
        promises.is_one_tick_later(was, @house.lines[other], @plans[other].drips)
      } else {
        @house.lines[other] == was
      }
    }

    let_water_in(edit @house, room, @plans[room], @tick)
    events = @house.tick(room)
    @logs[room].record(@tick + 1, @house.lines[room], events)
    for event in events { happenings.push(Happening { room, event }) }
  }

  @tick += 1
  @ending = overflow_in(@house)
  if @ending is none and @tick >= @night.seconds() * ticks_per_second { @ending = :saved }
  happenings
}

fn overflow_in(house: House) -> Ending? {
  :overflowed(try house.lines.find_where(line => line.flood >= brim))
}

spec fn is_under_the_brim(house: House) -> Bool {
  every line in house.lines { line.flood < brim }
}

fn burst_at(plan: RoomPlan, tick: Size) -> Burst? {
  plan.bursts.first_where(burst => burst.from <= tick / ticks_per_second < burst.until)
}

fn surge_end(burst: Burst) -> Int { burst.from * ticks_per_second + surge_ticks }

fn let_water_in(edit house: House, room: Size, plan: RoomPlan, tick: Size) {
  proved require room < house.lines.size
  claim promises.only_took_water(old house.lines[room], house.lines[room], plan.drips)
  claim is_same_but_for(room, old house, house) and house.crew == old house.crew

  burst = burst_at(plan, tick) else return
  surge = if tick < surge_end(burst) { surge_per_tick } else { 0 }
  house.leak(room, burst.flow / ticks_per_second + surge)
  for at in plan.drips { house.drip(room, at, drip_per_tick) }
}

pub fn Shift.pipe(self, room: Size) -> Pipe {
  plan = @plans[room]
  if burst_at(plan, @tick) is some(burst) {
    mended_in: Int? = if burst.until < @night.seconds() { burst.until - @seconds() } else { none }
    return :burst(flow: whole_flow(plan, burst), mended_in: mended_in)
  }

  next = plan.bursts.first_where(burst => burst.from > @seconds()) else return :mended
  :sound(bursts_in: next.from - @seconds(), flow: whole_flow(plan, next))
}

// Whether the burst that `pipe` tells of has any of its surge still to come.
pub fn Shift.is_surge_due(self, room: Size) -> Bool {
  @plans[room].bursts.first_where(burst => @seconds() < burst.until) is some(next)
    and @tick < surge_end(next)
}

// This counts the drips too, and is in milliliters a second.
fn whole_flow(plan: RoomPlan, burst: Burst) -> Int {
  burst.flow + plan.drips.size * drip_per_tick * ticks_per_second
}

// The highest that any room's water has been.
pub fn Shift.peak(self) -> Int { @logs.map(log => log.peak).max() else 0 }

pub fn Shift.stars(self) -> Int {
  if @ending is some(:saved) { stars_for(@peak()) } else { 0 }
}

// The stars for a night that was saved.
pub fn stars_for(peak: Int) -> Int {
  if peak <= three_star_mark { 3 } else if peak <= two_star_mark { 2 } else { 1 }
}

expect [50_000, 50_001, 75_000, 75_001].map(stars_for) == [3, 2, 2, 1]
