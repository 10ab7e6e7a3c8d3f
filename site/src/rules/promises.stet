// What a tick may do to a line, in the words of the brief. None of this runs: the claims compare
// the code with it. So it reads the walkers' fields itself, and doesn't use the code's helpers.
import ./floor { Floor, is_dripped_on, walk_length }
import ./line { Line }
import ./pace { bucket_size, pace, ticks_per_second }
import ./shift { drip_per_tick }
import ./walker { Activity, Walker, reach, slippery }

// The pipe lets its water in, and then there's exactly one tick.
pub spec fn is_one_tick_later(before: Line, after: Line, drips: [Int]) -> Bool {
  opaque
  any wetted: Line {
    only_took_water(before, wetted, drips) and is_one_tick(wetted, after)
  }
}

pub spec fn only_took_water(before: Line, after: Line, drips: [Int]) -> Bool {
  after.walkers == before.walkers
    and after.bailed == before.bailed
    and after.flood >= before.flood
    and is_dripped_on(before.floor, after.floor, drips, drip_per_tick)
}

pub spec fn is_one_tick(before: Line, after: Line) -> Bool {
  opaque
  are_same_people(before.walkers, after.walkers)
    and kept_their_pace(before.walkers, after.walkers, before.floor)
    and are_accounted_for(before.walkers, after.walkers, before.floor)
    and missed_no_chance(after.walkers, before.flood)
    and after.bailed == before.bailed + water_tipped(before.walkers, after.walkers)
    and after.leaked == before.leaked
}

// The same people are listed in the same order, so nobody has passed anybody.
pub spec fn are_same_people(before: [Walker], after: [Walker]) -> Bool {
  before.size == after.size and every i in 0..after.size { after[i].bather == before[i].bather }
}

// Whoever isn't busy takes one whole stride, forward with water and back without. Only a neighbor
// or the end of the walk cuts it short.
pub spec fn kept_their_pace(before: [Walker], after: [Walker], floor: Floor) -> Bool {
  before.size == after.size and every i, was in before {
    whole = pace(was.bather.strength, was.bucket.water, floor.wetness(was.at)) / ticks_per_second
    after[i].at
      == if was.busy_ticks > 0 {
        was.at
      } else if was.bucket.water > 0 {
        min(was.at + whole, if i == after.size - 1 { walk_length } else { after[i + 1].at - reach })
      } else {
        max(was.at - whole, if i == 0 { 0 } else { before[i - 1].at + reach })
      }
  }
}

// These are the only ways in which someone's bucket changes, or they're made to stand still.
pub spec fn are_accounted_for(before: [Walker], after: [Walker], floor: Floor) -> Bool {
  before.size == after.size and every i in 0..after.size {
    carried_on(before[i], after[i])
      or met_and_traded(before, after, i)
      or met_and_traded(before, after, i - 1)
      or (i == 0 and dipped(before[i], after[i]))
      or (i == after.size - 1 and tipped(before[i], after[i]))
      or jostled(before, after, i)
      or fell(before[i], after[i], floor)
  }
}

pub spec fn carried_on(was: Walker, now: Walker) -> Bool {
  now.bucket == was.bucket and now.busy_ticks == max(was.busy_ticks - 1, 0)
}

// The walker at `i` had water and the next one had none. They now stand within reach, and have each
// other's buckets, with just what was in them.
pub spec fn met_and_traded(before: [Walker], after: [Walker], i: Int) -> Bool {
  0 <= i < after.size - 1
    and before.size == after.size
    and before[i].bucket.water > 0
    and before[i + 1].bucket.water == 0
    and after[i + 1].at - after[i].at == reach
    and after[i].bucket == before[i + 1].bucket
    and after[i + 1].bucket == before[i].bucket
    and began(before[i], after[i], :passing)
    and began(before[i + 1], after[i + 1], :passing)
}

pub spec fn dipped(was: Walker, now: Walker) -> Bool {
  now.at == 0
    and now.bucket.number == was.bucket.number
    and was.bucket.water == 0
    and now.bucket.water == bucket_size
    and began(was, now, :dipping)
}

pub spec fn tipped(was: Walker, now: Walker) -> Bool {
  now.at == walk_length
    and now.bucket.number == was.bucket.number
    and was.bucket.water > 0
    and now.bucket.water == 0
    and began(was, now, :tipping)
}

// The carrier at `i` has come right up against another.
pub spec fn jostled(before: [Walker], after: [Walker], i: Int) -> Bool {
  0 <= i < after.size - 1
    and before.size == after.size
    and before[i + 1].bucket.water > 0
    and after[i + 1].at - after[i].at == reach
    and spilled(before[i], after[i])
    and after[i].busy_ticks == 0
}

pub spec fn fell(was: Walker, now: Walker, floor: Floor) -> Bool {
  floor.wetness(was.at) >= slippery and spilled(was, now) and began(was, now, :sprawling)
}

spec fn spilled(was: Walker, now: Walker) -> Bool {
  was.busy_ticks == 0
    and now.bucket.number == was.bucket.number
    and 0 < now.bucket.water <= was.bucket.water
}

// They had finished the last thing, and now stand still for as long as this one takes.
spec fn began(was: Walker, now: Walker, activity: Activity) -> Bool {
  was.busy_ticks <= 1 and now.busy_ticks == activity.ticks
}

// Nobody who's free is left where they could hand over, fill up or tip out.
pub spec fn missed_no_chance(walkers: [Walker], flood: Int) -> Bool {
  every i, walker in walkers {
    if walker.busy_ticks > 0 {
      true
    } else if walker.bucket.water == 0 {
      not (i == 0 and walker.at == 0 and flood >= bucket_size)
    } else if i == walkers.size - 1 {
      walker.at < walk_length
    } else {
      next = walkers[i + 1]
      next.at - walker.at > reach or next.busy_ticks > 0 or next.bucket.water > 0
    }
  }
}

pub spec fn water_tipped(before: [Walker], after: [Walker]) -> Int {
  if before.last() is some(was) and after.last() is some(now) and tipped(was, now) {
    was.bucket.water
  } else {
    0
  }
}
