// A night of a player's own. Its limits are on its types, so one that breaks a limit can't be
// built, or read from a link or from storage. Its lists have a fixed order, so that nights which
// are the same are equal, however they were entered.
import json { Json }
import unicode
import ./floor { tile_count }
import ./nights { Burst, Room, Volunteer }

pub const longest_name = 30
pub const earliest_closing = 30
pub const latest_closing = 180
pub const most_bursts = 3
pub const most_drips = 2
pub const shortest_burst = 5
pub const shortest_lull = 5

pub type Name = Text where it == unicode.trim(it) and 1 <= it.char_count() <= longest_name
pub type Closing = Int where earliest_closing <= it <= latest_closing

// Milliliters a second, in whole tenths of a liter.
pub type Flow = Int where 500 <= it <= 12_000 and it % 100 == 0

// Tiles are numbered from the flood.
pub type Tile = Int where 1 <= it <= tile_count

pub data Plumbing { room: Room, bursts: List<Burst>, drips: List<Tile> = [] }

// All of a night but its name, which is all that a best depends on.
pub data Course { seconds: Closing, rooms: List<Plumbing>, volunteers: List<Volunteer> }
  where are_sound_rooms(rooms, seconds) and are_sound_volunteers(volunteers, seconds)

pub data Design { name: Name, course: Course }
pub Design is Json

fn are_sound_rooms(rooms: [Plumbing], closing: Closing) -> Bool {
  not rooms.is_empty()
    and Room.all.all(room => rooms.count(it => it.room == room) <= 1)
    and rooms.all(it => are_sound_bursts(it.bursts, closing) and are_sound_drips(it.drips))
}

// From the earliest to the latest.
fn are_sound_bursts(bursts: [Burst], closing: Closing) -> Bool {
  1 <= bursts.size <= most_bursts
    and bursts.all(burst => is_sound_burst(burst, closing))
    and each_leads_to_the_next(
      bursts,
      (earlier, later) => later.from - earlier.until >= shortest_lull,
    )
}

fn is_sound_burst(burst: Burst, closing: Closing) -> Bool {
  0 <= burst.from <= burst.until <= closing
    and burst.until - burst.from >= shortest_burst
    and Flow.of(burst.flow) is not none
}

// From the flood to the drain.
fn are_sound_drips(drips: [Tile]) -> Bool {
  drips.size <= most_drips and each_leads_to_the_next(drips, (nearer, further) => nearer < further)
}

// From the weakest to the strongest.
fn are_sound_volunteers(volunteers: [Volunteer], closing: Closing) -> Bool {
  volunteers.all(it => 0 <= it.arrives < closing)
    and volunteers.any(it => it.arrives == 0)
    and each_leads_to_the_next(volunteers, (a, b) => a.bather.strength < b.bather.strength)
}

fn each_leads_to_the_next<T>(items: [T], leads: fn(T, T) -> Bool) -> Bool {
  for i in 1..items.size {
    if not leads(items[i - 1], items[i]) { return false }
  }

  true
}
