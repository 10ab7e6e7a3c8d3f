// What a tick, a move and an undo may do, in the words of the brief. None of this runs: the claims
// compare the code with it. So it reads the walkers' fields itself, and doesn't use the code's
// helpers.
import ./bathers { Bather }
import ./floor { Floor, is_dripped_on, is_splashed, is_splashed_and_mopped, walk_length }
import ./house { House, Origin, Spot }
import ./line { Line, longest_line }
import ./pace { bucket_size, pace, ticks_per_second }
import ./shift { drip_per_tick }
import ./walker { Activity, Walker, reach, slippery }

// The pipe lets its water in, and then there's exactly one tick.
pub spec fn is_one_tick_later(before: Line, after: Line, drips: [Int]) -> Bool {
  opaque
  any wetted: Line {
    only_took_water(before, wetted, drips) and is_one_tick(wetted, after)
  }
}

pub spec fn only_took_water(before: Line, after: Line, drips: [Int]) -> Bool {
  after.walkers == before.walkers
    and after.bailed == before.bailed
    and after.flood >= before.flood
    and is_dripped_on(before.floor, after.floor, drips, drip_per_tick)
}

pub spec fn is_one_tick(before: Line, after: Line) -> Bool {
  opaque
  are_same_people(before.walkers, after.walkers)
    and kept_their_pace(before.walkers, after.walkers, before.floor)
    and are_accounted_for(before.walkers, after.walkers, before.floor)
    and missed_no_chance(after.walkers, before.flood)
    and after.bailed == before.bailed + water_tipped(before.walkers, after.walkers)
    and after.leaked == before.leaked
}

// The same people are listed in the same order, so nobody has passed anybody.
pub spec fn are_same_people(before: [Walker], after: [Walker]) -> Bool {
  before.size == after.size and every i in 0..after.size { after[i].bather == before[i].bather }
}

// Whoever isn't busy takes one whole stride, forward with water and back without. Only a neighbor
// or the end of the walk cuts it short.
pub spec fn kept_their_pace(before: [Walker], after: [Walker], floor: Floor) -> Bool {
  before.size == after.size and every i, was in before {
    whole = pace(was.bather.strength, was.bucket.water, floor.wetness(was.at)) / ticks_per_second
    after[i].at
      == if was.busy_ticks > 0 {
        was.at
      } else if was.bucket.water > 0 {
        min(was.at + whole, if i == after.size - 1 { walk_length } else { after[i + 1].at - reach })
      } else {
        max(was.at - whole, if i == 0 { 0 } else { before[i - 1].at + reach })
      }
  }
}

// These are the only ways in which someone's bucket changes, or they're made to stand still.
pub spec fn are_accounted_for(before: [Walker], after: [Walker], floor: Floor) -> Bool {
  before.size == after.size and every i in 0..after.size {
    carried_on(before[i], after[i])
      or met_and_traded(before, after, i)
      or met_and_traded(before, after, i - 1)
      or (i == 0 and dipped(before[i], after[i]))
      or (i == after.size - 1 and tipped(before[i], after[i]))
      or jostled(before, after, i)
      or fell(before[i], after[i], floor)
  }
}

pub spec fn carried_on(was: Walker, now: Walker) -> Bool {
  now.bucket == was.bucket and now.busy_ticks == max(was.busy_ticks - 1, 0)
}

// The walker at `i` had water and the next one had none. They now stand within reach, and have each
// other's buckets, with just what was in them.
pub spec fn met_and_traded(before: [Walker], after: [Walker], i: Int) -> Bool {
  0 <= i < after.size - 1
    and before.size == after.size
    and before[i].bucket.water > 0
    and before[i + 1].bucket.water == 0
    and after[i + 1].at - after[i].at == reach
    and after[i].bucket == before[i + 1].bucket
    and after[i + 1].bucket == before[i].bucket
    and began(before[i], after[i], :passing)
    and began(before[i + 1], after[i + 1], :passing)
}

pub spec fn dipped(was: Walker, now: Walker) -> Bool {
  now.at == 0
    and now.bucket.number == was.bucket.number
    and was.bucket.water == 0
    and now.bucket.water == bucket_size
    and began(was, now, :dipping)
}

pub spec fn tipped(was: Walker, now: Walker) -> Bool {
  now.at == walk_length
    and now.bucket.number == was.bucket.number
    and was.bucket.water > 0
    and now.bucket.water == 0
    and began(was, now, :tipping)
}

// The carrier at `i` has come right up against another.
pub spec fn jostled(before: [Walker], after: [Walker], i: Int) -> Bool {
  0 <= i < after.size - 1
    and before.size == after.size
    and before[i + 1].bucket.water > 0
    and after[i + 1].at - after[i].at == reach
    and spilled(before[i], after[i])
    and after[i].busy_ticks == 0
}

pub spec fn fell(was: Walker, now: Walker, floor: Floor) -> Bool {
  floor.wetness(was.at) >= slippery and spilled(was, now) and began(was, now, :sprawling)
}

spec fn spilled(was: Walker, now: Walker) -> Bool {
  was.busy_ticks == 0
    and now.bucket.number == was.bucket.number
    and 0 < now.bucket.water <= was.bucket.water
}

// They had finished the last thing, and now stand still for as long as this one takes.
spec fn began(was: Walker, now: Walker, activity: Activity) -> Bool {
  was.busy_ticks <= 1 and now.busy_ticks == activity.ticks
}

// Nobody who's free is left where they could hand over, fill up or tip out.
pub spec fn missed_no_chance(walkers: [Walker], flood: Int) -> Bool {
  every i, walker in walkers {
    if walker.busy_ticks > 0 {
      true
    } else if walker.bucket.water == 0 {
      not (i == 0 and walker.at == 0 and flood >= bucket_size)
    } else if i == walkers.size - 1 {
      walker.at < walk_length
    } else {
      next = walkers[i + 1]
      next.at - walker.at > reach or next.busy_ticks > 0 or next.bucket.water > 0
    }
  }
}

pub spec fn water_tipped(before: [Walker], after: [Walker]) -> Int {
  if before.last() is some(was) and after.last() is some(now) and tipped(was, now) {
    was.bucket.water
  } else {
    0
  }
}

// A move is refused only if there's no such person or room, the line is full, or they're there
// already.
pub spec fn can_move(house: House, bather: Bather, to: Spot, place: Size) -> Bool {
  (from, old_place) = house.find(bather) else return false
  if to is :room(room)
      and not (0 <= room < house.lines.size and house.lines[room].walkers.size < longest_line) {
    return false
  }

  from != to or min(place, walkers_at(house, to).size - 1) != old_place
}

// One person leaves their place and takes another, with their own bucket, emptied. No other room is
// touched, and nobody in the room that they left moves. Their water lands on the tile where they
// stood, and no other tile changes.
pub spec fn is_one_move(
  before: House,
  after: House,
  bather: Bather,
  to: Spot,
  place: Size,
) -> Bool {
  opaque
  (from, old_place) = before.find(bather) else return false
  mover = walkers_at(before, from)[old_place]
  number = mover.bucket.number

  // Nobody swaps buckets on the bench either.
  kept_their_buckets = every sitter in after.bench {
    (sitter.bather == bather and sitter.bucket.number == number) or before.bench.has(sitter)
  }

  kept_their_buckets and after.lines.size == before.lines.size and every room, was in before.lines {
    now = after.lines[room]
    stayed = if from == :room(room) {
      was.walkers[..old_place] + was.walkers[old_place + 1..]
    } else {
      was.walkers[..]
    }

    dropped = if from == :room(room) { mover.bucket.water } else { 0 }
    now.bailed == was.bailed
      and now.leaked == was.leaked
      and is_splashed(was.floor, now.floor, mover.at, dropped)
      and if to == :room(room) {
        stepped_in(stayed, now.walkers, bather, number, 0, min(place, stayed.size))
      } else if from == :room(room) {
        now.walkers == stayed
      } else {
        now == was
      }
  }
}

// This is where someone is now, and the water that they have.
pub spec fn is_origin(house: House, bather: Bather, origin: Origin) -> Bool {
  (spot, place) = house.find(bather) else return false
  walker = walkers_at(house, spot)[place]
  origin == Origin { bather, spot, place, at: walker.at, water: walker.bucket.water }
}

// One person goes back to their origin, and leaves where they are just as in a move. They get the
// water that they had there, off that tile first, and get less only if the flood has run out too.
pub spec fn is_one_undo(before: House, after: House, origin: Origin) -> Bool {
  opaque
  (from, old_place) = before.find(origin.bather) else return false
  mover = walkers_at(before, from)[old_place]
  number = mover.bucket.number

  kept_their_buckets = every sitter in after.bench {
    (sitter.bather == origin.bather and sitter.bucket.number == number) or before.bench.has(sitter)
  }

  kept_their_buckets and after.lines.size == before.lines.size and every room, was in before.lines {
    now = after.lines[room]
    stayed = if from == :room(room) {
      was.walkers[..old_place] + was.walkers[old_place + 1..]
    } else {
      was.walkers[..]
    }

    dropped = if from == :room(room) { mover.bucket.water } else { 0 }
    now.bailed == was.bailed
      and now.leaked == was.leaked
      and if origin.spot == :room(room) {
        is_splashed_and_mopped(was.floor, now.floor, mover.at, dropped, origin.at, origin.water)
          and came_back(stayed, now, origin.bather, number, origin.place, origin.at, origin.water)
      } else if from == :room(room) {
        is_splashed(was.floor, now.floor, mover.at, dropped) and now.walkers == stayed
      } else {
        now == was
      }
  }
}

// They stand on the very spot, and nobody else moves, unless a neighbor is past it or too near it.
pub spec fn came_back(
  before: [Walker],
  after: Line,
  bather: Bather,
  number: Int,
  place: Int,
  at: Int,
  water: Int,
) -> Bool {
  opaque
  if not (0 <= place <= before.size and after.walkers.size == before.size + 1) { return false }
  returner = after.walkers[place]
  is_crowded = (place > 0 and at - before[place - 1].at < reach)
    or (place < before.size and before[place].at - at < reach)

  (returner.bucket.water == water or (returner.bucket.water < water and after.flood == 0))
    and if is_crowded {
      stepped_in(before, after.walkers, bather, number, returner.bucket.water, place)
    } else {
      returner.bather == bather
        and returner.bucket.number == number
        and returner.at == at
        and returner.busy_ticks == Activity.joining.ticks
        and every i, was in before {
          after.walkers[if i < place { i } else { i + 1 }] == was
        }
    }
}

// People may have changed where they stand, but not their order, their buckets or any room's water.
// Nobody is left busy.
pub spec fn is_same_line_up(before: House, after: House) -> Bool {
  after.bench == before.bench
    and after.lines.size == before.lines.size
    and every room, was in before.lines { is_respaced(was, after.lines[room]) }
}

pub spec fn is_respaced(before: Line, after: Line) -> Bool {
  are_same_people(before.walkers, after.walkers)
    and after.leaked == before.leaked
    and after.bailed == before.bailed
    and after.floor == before.floor
    and every i, was in before.walkers {
      after.walkers[i].bucket == was.bucket and after.walkers[i].busy_ticks == 0
    }
}

pub spec fn walkers_at(house: House, spot: Spot) -> [Walker] {
  match spot {
    :room(room) if 0 <= room < house.lines.size => house.lines[room].walkers
    :room(_) => []
    :bench => house.bench
  }
}

// The newcomer lands halfway between their neighbors, and nobody else moves, if there's room for
// that. If there isn't, the others shuffle along by no more than one person's width.
pub spec fn stepped_in(
  before: [Walker],
  after: [Walker],
  bather: Bather,
  number: Int,
  water: Int,
  place: Int,
) -> Bool {
  opaque
  if not (0 <= place <= before.size and after.size == before.size + 1) { return false }
  behind = if place == 0 { 0 } else { before[place - 1].at }
  ahead = if place == before.size { walk_length } else { before[place].at }
  has_room = ahead - behind >= 2 * reach
  newcomer = after[place]

  newcomer.bather == bather
    and newcomer.bucket.number == number
    and newcomer.bucket.water == water
    and newcomer.busy_ticks == Activity.joining.ticks
    and (newcomer.at == (behind + ahead) / 2 or not has_room)
    and every i, was in before {
      shuffled(was, after[if i < place { i } else { i + 1 }], if has_room { 0 } else { reach })
    }
}

spec fn shuffled(was: Walker, now: Walker, furthest: Int) -> Bool {
  now == Walker { ..was, at: now.at } and (now.at - was.at).abs() <= furthest
}
