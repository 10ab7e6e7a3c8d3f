// A night as it's typed in the editor, what's wrong with it, and the night that it stands for.
import unicode
import ./bathers { Bather }
import ./design {
  Closing, Course, Design, Flow, Name, Plumbing, Tile, earliest_closing, latest_closing,
  longest_name, most_bursts, shortest_burst, shortest_lull,
}
import ./floor { tile_length }
import ./nights { Burst, Night, Room, RoomPlan, Volunteer }

pub data BurstDraft {
  from: Text = "",
  until: Text = "",
  rate: Text = "",
  // The flow that it was copied from, if that wasn't in tenths of a liter.
  unrounded: Int? = none,
}

pub data RoomDraft {
  key room: Room,
  bursts: List<BurstDraft> = [BurstDraft {}],
  first_drip: Tile? = none,
  second_drip: Tile? = none,
}

pub data Regular { key bather: Bather, comes: Bool, arrives: Text }
pub data Draft { name: Text, closing: Text, rooms: List<RoomDraft>, regulars: List<Regular> }

// A burst is known by its place in its room's list.
pub type Field =
  | name
  | closing
  | rooms
  | bursts(Room)
  | start(Room, Int)
  | end(Room, Int)
  | rate(Room, Int)
  | drips(Room)
  | regulars
  | arrival(Bather)

pub data Problem { field: Field, why: Text }

type Tenths = Decimal(1)

pub fn Draft.of(night: Night) -> Draft {
  regulars = Bather.all.map(bather => {
    arrives = night.volunteers().first_where(it => it.bather == bather)?.arrives
    Regular { bather, comes: arrives is not none, arrives: "{arrives else 0}" }
  })

  Draft {
    name: night.title(),
    closing: "{night.seconds()}",
    rooms: night.rooms().map(plan => room_draft(plan)),
    regulars,
  }
}

fn room_draft(plan: RoomPlan) -> RoomDraft {
  tiles = plan.drips.map(at => at / tile_length + 1)
  RoomDraft {
    room: plan.room,
    bursts: plan.bursts.map(it => BurstDraft {
      from: "{it.from}",
      until: "{it.until}",
      rate: "{Tenths.units(nearest_tenths(it.flow))}",
      unrounded: if it.flow % 100 == 0 { none } else { it.flow },
    }),
    first_drip: tiles.get(0).map(tile => Tile(tile)),
    second_drip: tiles.get(1).map(tile => Tile(tile)),
  }
}

// One of Night 3's pipes leaks 2.75 L/s, which a player's own night can't.
fn nearest_tenths(flow: Int) -> Int { (flow + 50) / 100 }

// The flow that this rate was rounded from, unless the player has chosen another rate.
pub fn BurstDraft.rounded_from(self) -> Int? {
  flow = try @unrounded
  if (try flow_in(@rate)) == nearest_tenths(flow) * 100 { flow } else { none }
}

// A whole second that some night could have.
pub fn second_in(typed: Str) -> Int? {
  second = try unicode.trim(typed).to_int()
  if 0 <= second <= latest_closing { second } else { none }
}

// In many countries, a phone's number pad has a comma and no point.
pub fn flow_in(typed: Str) -> Flow? {
  (whole, rest) = unicode.trim(typed).cut(',')
  rate = try Tenths.read(
    if rest is some(tenth) and tenth.size == 1 { "{whole}.{tenth}" } else { unicode.trim(typed) }
  )
  Flow.of(try rate.units.checked_mul(100))
}

pub fn Draft.closing_time(self) -> Closing? { Closing.of(try second_in(@closing)) }

pub fn BurstDraft.span(self) -> (Int, Int)? { (try second_in(@from), try second_in(@until)) }

// The night, unless there's a problem.
pub fn Draft.finish(self) -> Design? {
  if not @problems().is_empty() { return none }
  var rooms = List<Plumbing>(), volunteers = List<Volunteer>()
  for room in @rooms { rooms.push(try room.finish()) }
  for regular in @regulars.filter(it => it.comes) {
    volunteers.push(Volunteer { bather: regular.bather, arrives: try second_in(regular.arrives) })
  }

  Design {
    name: try Name.of(unicode.trim(@name)),
    course: Course { seconds: try @closing_time(), rooms, volunteers },
  }
}

fn RoomDraft.finish(self) -> Plumbing? {
  var bursts = List<Burst>()
  for burst in @bursts {
    (from, until) = try burst.span()
    bursts.push(Burst { from, until, flow: try flow_in(burst.rate) })
  }

  drips = [@first_drip, @second_drip].filter_map(drip => drip)
  Plumbing { room: @room, bursts: bursts.sorted_by(burst => burst.from), drips: drips.sorted() }
}

// The first is the one to start mending at.
pub fn Draft.problems(self) -> List<Problem> {
  var found = List<Problem>()
  if Name.of(unicode.trim(@name)) is none {
    note(edit found, :name, "A name needs 1 to {longest_name} characters.")
  }

  if @closing_time() is none {
    note(
      edit found,
      :closing,
      "Closing time has to be from {earliest_closing} to {latest_closing} whole seconds.",
    )
  }

  closing = @closing_time() else latest_closing
  if @rooms.is_empty() { note(edit found, :rooms, "Add at least one room.") }
  for room in @rooms { room.check(closing, edit found) }

  coming = @regulars.filter(it => it.comes)
  for regular in coming {
    if not (second_in(regular.arrives) is some(second) and second < closing) {
      note(
        edit found,
        :arrival(regular.bather),
        "{regular.bather.title} has to arrive before closing time, at a whole second from 0 to {closing - 1}.",
      )
    }
  }

  if not coming.any(it => second_in(it.arrives) == 0) {
    note(edit found, :regulars, "At least one regular has to arrive at 0.")
  }

  // Either of the two may be the mistake, so closing time is marked as well as what runs past it.
  if @closing_time() is not none and closing < @earliest_fit() <= latest_closing {
    note(
      edit found,
      :closing,
      "That's too early for these bursts and arrivals, which need {@earliest_fit()} s.",
    )
  }

  found
}

fn Draft.earliest_fit(self) -> Int {
  ends = @rooms.flat_map(room => room.bursts.filter_map(burst => second_in(burst.until)))
  arrivals = @regulars.filter(it => it.comes).filter_map(it => second_in(it.arrives))
  max(ends.max() else 0, (arrivals.max() else 0) + 1)
}

fn RoomDraft.check(self, closing: Int, edit found: List<Problem>) {
  if not (1 <= @bursts.size <= most_bursts) {
    note(edit found, :bursts(@room), "A room needs 1 to {most_bursts} bursts.")
  }

  for i, burst in @bursts {
    if @start_problem(i, closing) is some(why) { note(edit found, :start(@room, i), why) }
    if burst.end_problem(closing) is some(why) { note(edit found, :end(@room, i), why) }
    if flow_in(burst.rate) is none {
      note(edit found, :rate(@room, i), "The rate has to be from 0.5 to 12.0 L/s, in tenths.")
    }
  }

  if @first_drip is not none and @first_drip == @second_drip {
    note(edit found, :drips(@room), "The two drips have to be over different tiles.")
  }
}

// Of two bursts that are too close, it's the later one's start that's marked.
fn RoomDraft.start_problem(self, i: Size, closing: Int) -> Text? {
  from = second_in(@bursts[i].from)
    else return "The start has to be a whole second from 0 to {closing - shortest_burst}."
  for j, other in @bursts {
    (other_from, other_until) = other.span() else continue
    if (other_from, j) < (from, i) and from - other_until < shortest_lull {
      return "It has to start at least {shortest_lull} s after burst {j + 1}, which ends at {other_until} s."
    }
  }

  none
}

fn BurstDraft.end_problem(self, closing: Int) -> Text? {
  if not (second_in(@until) is some(until) and until <= closing) {
    return "It has to end by closing time, at a whole second up to {closing}."
  }

  if @span() is some((from, end)) and end - from < shortest_burst {
    return "It has to last at least {shortest_burst} s."
  }

  none
}

fn note(edit found: List<Problem>, field: Field, why: Str) { found.push(Problem { field, why }) }
