// What the bath attendant has to say about the lines.
import ./rules/bathers { Bather }
import ./rules/logbook { Logbook }
import ./rules/shift { Shift }
import ./rules/verdict { Verdict, verdict_on }
import ./wording

pub table headline(verdict: Verdict) -> Str {
  :rhythm(_)                => "Settled into rhythm"
  :chaos(_)                 => "Fell into chaos"
  :settling(_)              => "Still settling"
  :dry                      => "Ended dry"
  :lone_carrier             => "A lone carrier"
  :deserted or :nobody_came => "Left unattended"
}

pub fn on_room(shift: Shift, room: Size) -> Text {
  log = shift.logs[room]
  helpers = shift.house.crew.count(bather => shift.has_arrived(bather))
  was_short_handed = shift.ending is some(:overflowed(flooded))
    and flooded == room
    and shift.house.lines[room].walkers.size < helpers
    and verdict_on(log) is not :chaos(_)
  if was_short_handed { "{on_line(log)} The room needed more hands." } else { on_line(log) }
}

fn on_line(log: Logbook) -> Text {
  match verdict_on(log) {
    :rhythm(meeting_points) => {
      points = wording.list(meeting_points.map(at => wording.meters(at)))
      "Nobody told them where to stand, and they came to hand over at about {points} from the flood."
    }
    :chaos(order) | :settling(order) => on_order(order)
      else "They were in order, but hadn't steadied. That takes longer on a wet floor, or with people who are close in strength."
    :dry => "They had time to stand and wait for the next bucketful."
    :lone_carrier => "It takes two to make a line."
    :deserted => "Everyone had gone by the time that the water rose."
    :nobody_came => "Nobody came."
  }
}

// Names whoever is furthest out of place, and the fastest person who's stuck behind them.
fn on_order(order: [Bather]) -> Text? {
  pairs = List.filled_by(order.size, place => (order[place], fastest_of(order[..place + 1])))
  (slow, fast) = try pairs.max_by(((ahead, behind)) => behind.strength - ahead.strength)
  if slow == fast { return none }
  "{fast.title} can't get past {slow.title}, who's slower. Put the slowest at the flood, and the fastest at the drain."
}

fn fastest_of(bathers: [Bather]) -> Bather {
  bathers.max_by(bather => bather.strength) else panic("there's always someone to compare")
}

// The one thing that most needs the player's attention.
pub fn tip(shift: Shift) -> Text {
  if shift.ending is not none { return "That's the night over. The report has the charts." }
  if shift.tick == 0 {
    return "Drag the bathers or their tags into line, and press Start. The number on a tag is their strength."
  }

  rooms = List.filled_by(shift.plans.size, room => room)
  if rooms.filter_map(room => warning_for(shift, room)).first() is some(warning) { return warning }
  if shift.resting().last() is some(idle) { return "{idle.title} is on the bench, ready to help." }
  if rooms.first_where(room => has_hands_to_spare(shift, room)) is some(room) {
    return "The {shift.plans[room].room.title} is dry for now, so its people could help elsewhere."
  }

  "The gold arrows mark the latest handovers. They gather as a line finds its rhythm."
}

fn warning_for(shift: Shift, room: Size) -> Text? {
  title = shift.plans[room].room.title
  people = shift.house.people_at(:room(room))
  if shift.mood(room) == :chaos { return on_order(people) }
  if not people.is_empty() { return none }
  match shift.pipe(room) {
    :burst(_, _) => "The {title} is flooding, and nobody's there!"
    :sound(bursts_in, _) if bursts_in <= 5 => "The pipe in the {title} is about to go."
    else => none
  }
}

fn has_hands_to_spare(shift: Shift, room: Size) -> Bool {
  is_quiet = match shift.pipe(room) {
    :burst(_, _) => false
    :sound(bursts_in, _) => bursts_in > 15
    :mended => true
  }

  is_quiet and shift.mood(room) == :dry
}
