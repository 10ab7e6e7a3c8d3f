// One room's bucket line, and the water that it's bailing.
import ./bathers { Bather }
import ./floor {
  Floor, Position, is_dripped_on, is_splashed, is_splashed_and_mopped, tile_length, walk_length,
}
import ./pace { Load, bucket_size, pace, ticks_per_second }
import ./promises { are_same_people }
import ./walker { Activity, Bucket, Walker, can_hand_over, reach, slippery }

// This many people fit between the flood and the drain.
pub const longest_line = walk_length / reach + 1

// These are milliliters. A spill always leaves the dregs, so that a carrier goes on forward.
const spilled_by_bump = 700
const spilled_by_jostling = 14
const spilled_by_slip = 3000
const dregs = 2000

// A handover's `pair` is the giver's place in the line, and `at` is halfway between the two.
pub type Event = dip | tip | handover(pair: Int, at: Int) | bump(at: Int) | slip(at: Int)

// The walkers are listed from the flood to the drain. Water is in milliliters.
pub type Line {
  pub readonly walkers: List<Walker> = [],
  pub readonly floor: Floor = Floor(),
  pub readonly leaked: Int = 0,
  pub readonly flood: Int = 0,
  pub readonly bailed: Int = 0,
}
  // People stand in the order that they're listed in, and never overlap.
  claim are_in_order(@walkers) and @walkers.size <= longest_line
  // Every drop that came in is in the flood, on the floor, in a bucket or down the drain.
  claim @leaked == @flood + @floor.water() + @walkers.sum(w => w.bucket.water) + @bailed
  claim 0 <= @flood <= @leaked and @bailed >= 0
  claim every walker in @walkers { is_at_ease_if_busy(walker) }
  claim every method except [tick, tip] { @bailed == old @bailed }

pub spec fn are_in_order(walkers: [Walker]) -> Bool {
  every i in 1..walkers.size { walkers[i - 1].at + reach <= walkers[i].at }
}

// Someone who's standing still for a job can't bump into anyone, or fall.
spec fn is_at_ease_if_busy(walker: Walker) -> Bool {
  walker.is_free() or (walker.held_up_ticks == 0 and walker.wobble == 0)
}

// How many of these people hold the bucket that has this number.
pub spec fn holders(walkers: [Walker], number: Int) -> Int {
  walkers.count(w => w.bucket.number == number)
}

// How many places this bather has among these people.
pub spec fn places(walkers: [Walker], bather: Bather) -> Int {
  walkers.count(w => w.bather == bather)
}

pub fn Line.new() -> Line {
  claim result.walkers.is_empty() and result.leaked == 0

  Line {}
}

pub fn Line.leak(edit self, water: Int) {
  require water >= 0
  claim @walkers == old @walkers and @leaked == old @leaked + water and @floor == old @floor

  @leaked += water
  @flood += water
}

// Lets water in over the walkway, where it lies for a while before it reaches the flood.
pub fn Line.drip(edit self, at: Position, water: Int) {
  require water >= 0
  claim @walkers == old @walkers and @leaked == old @leaked + water
  claim is_dripped_on(old @floor, @floor, [at], water) and @flood >= old @flood

  @leaked += water
  @flood += @floor.splash(at, water)
}

pub fn Line.tick(edit self) -> List<Event> {
  claim promises.is_one_tick(old self, self)
  claim every bather: Bather { places(@walkers, bather) == places(old @walkers, bather) }
  claim every number: Int { holders(@walkers, number) == holders(old @walkers, number) }

  // Water leaves only by being carried all the way to the drain.
  claim @bailed == old @bailed or (@walkers.last() is some(last) and last.at == walk_length)

  // Nobody outruns their own pace.
  claim every i, was in old @walkers {
    (@walkers[i].at - was.at).abs() * ticks_per_second
      <= pace(was.bather.strength, was.bucket.water, (old @floor).wetness(was.at))
  }

  var events = List<Event>()
  walk(edit @walkers, @floor)

  // Only the walking moves anyone.
  prove every i, was in old @walkers { (@walkers[i].at - was.at).abs() <= was.stride_on(@floor) }
  @stumble(edit events)
  prove every i, was in old @walkers {
    promises.carried_on(was, @walkers[i])
      or promises.fell(was, @walkers[i], old @floor)
      or promises.jostled(old @walkers, @walkers, i)
  }

  hand_over(edit @walkers, edit events)
  if @dip() { events.push(:dip) }
  if @tip() { events.push(:tip) }

  // The parts of is_one_tick are quicker to prove one at a time.
  prove are_same_people(old @walkers, @walkers)
  prove promises.kept_their_pace(old @walkers, @walkers, old @floor)
  prove promises.are_accounted_for(old @walkers, @walkers, old @floor)
  prove promises.missed_no_chance(@walkers, old @flood)
  prove @bailed == old @bailed + promises.water_tipped(old @walkers, @walkers)
  @flood += @floor.dry()
  events
}

// The front goes first, so that a carrier can step into the space that the one ahead has just left.
fn walk(edit walkers: List<Walker>, floor: Floor) {
  proved require are_in_order(walkers)
  claim are_in_order(walkers) and are_same_people(old walkers, walkers)
  claim promises.kept_their_pace(old walkers, walkers, floor)
  claim every i, was in old walkers { promises.carried_on(was, walkers[i]) }

  // A carrier is held up only by the one ahead, and wobbles only on a slippery tile.
  claim every i, was in old walkers {
    now = walkers[i]
    if not was.is_free() {
      now.held_up_ticks == was.held_up_ticks and now.wobble == was.wobble
    } else if was.is_carrying() {
      (now.held_up_ticks <= 0 or i == walkers.size - 1 or walkers[i + 1].at - now.at == reach)
        and (now.wobble == 0 or floor.wetness(was.at) >= slippery)
    } else {
      now.wobble == 0
    }
  }

  for i in reverse 0..walkers.size {
    low = if i == 0 { 0 } else { walkers[i - 1].at + reach }
    high = if i == walkers.size - 1 { walk_length } else { walkers[i + 1].at - reach }
    walkers[i].step(floor, low, high)
  }
}

// Whether this carrier is stuck behind a slower one.
pub fn Line.is_jostling(self, place: Int) -> Bool {
  0 <= place < @walkers.size - 1
    and @walkers[place].held_up_ticks > 0
    and @walkers[place].is_carrying()
    and @walkers[place + 1].is_carrying()
}

fn Line.stumble(edit self, edit events: List<Event>) {
  claim are_same_people(old @walkers, @walkers)
  claim every i, was in old @walkers {
    @walkers[i].at == was.at
      and @walkers[i].bucket.number == was.bucket.number
      and @walkers[i].is_carrying() == was.is_carrying()
      and @walkers[i].bucket.water <= was.bucket.water
      and if was.has_lost_footing() {
        @walkers[i].busy_ticks == Activity.sprawling.ticks
      } else {
        @walkers[i].busy_ticks == was.busy_ticks
          and (@walkers[i].bucket == was.bucket or (old self).is_jostling(i))
      }
  }

  claim @flood >= old @flood

  for place in 0..@walkers.size {
    at = @walkers[place].at
    if @walkers[place].has_lost_footing() {
      @spill(place, spilled_by_slip)
      @walkers[place].begin(:sprawling)
      events.push(:slip(at))
    } else if @is_jostling(place) {
      is_bump = @walkers[place].held_up_ticks == 1
      @spill(place, if is_bump { spilled_by_bump } else { spilled_by_jostling })
      if is_bump { events.push(:bump(at)) }
    }
  }
}

// Half of a spill lands underfoot, and half lands a tile ahead.
fn Line.spill(edit self, place: Size, most: Size) {
  require place < @walkers.size

  edit spiller = @walkers[place]
  water = (spiller.bucket.water - dregs).clamp(0, most)
  spiller.bucket.water -= water
  @flood += @floor.splash(spiller.at, water / 2)
  @flood += @floor.splash(min(spiller.at + tile_length, walk_length), water - water / 2)
}

fn hand_over(edit walkers: List<Walker>, edit events: List<Event>) {
  claim are_same_people(old walkers, walkers)
  claim every i, was in old walkers {
    walkers[i] == was
      or (was.is_free()
        and is_at_ease_if_busy(walkers[i])
        and (promises.met_and_traded(old walkers, walkers, i)
          or promises.met_and_traded(old walkers, walkers, i - 1)))
  }

  claim every i, was in old walkers { walkers[i].at == was.at }
  claim every number: Int { holders(walkers, number) == holders(old walkers, number) }

  // No chance is missed: a carrier is never left face to face with someone who could take over.
  claim every i in 1..walkers.size { not can_hand_over(walkers[i - 1], walkers[i]) }
  claim walkers.sum(w => w.bucket.water) == (old walkers).sum(w => w.bucket.water)

  for taker in 1..walkers.size {
    // Whoever has traded is busy, so no bucket goes two places in one tick.
    invariant every i, was in old walkers { walkers[i] == was or not walkers[i].is_free() }

    giver = taker - 1
    if not can_hand_over(walkers[giver], walkers[taker]) { continue }

    // A swap in place would do, but Stet 56 fails its own check of the JavaScript for that.
    (full, empty) = (walkers[giver].bucket, walkers[taker].bucket)
    walkers[giver].receive(empty)
    walkers[taker].receive(full)
    events.push(:handover(pair: giver, at: walkers[giver].at + reach / 2))
  }
}

fn Line.is_ready_to_dip(self) -> Bool {
  @walkers.first() is some(first) and first.at == 0 and first.is_free() and not first.is_carrying()
}

pub fn Line.is_waiting_for_water(self) -> Bool { @is_ready_to_dip() and @flood < bucket_size }

// The first in line fills up at the flood, as soon as there's a bucketful to be had.
fn Line.dip(edit self) -> Bool {
  claim are_same_people(old @walkers, @walkers) and @leaked == old @leaked
  claim every number: Int { holders(@walkers, number) == holders(old @walkers, number) }
  claim every i, was in old @walkers {
    if i == 0
        and was.at == 0
        and was.is_free()
        and not was.is_carrying()
        and old @flood >= bucket_size {
      promises.dipped(was, @walkers[i])
    } else {
      @walkers[i] == was
    }
  }

  if not @is_ready_to_dip() or @flood < bucket_size { return false }
  @walkers[0].bucket.water = bucket_size
  @walkers[0].begin(:dipping)
  @flood -= bucket_size
  true
}

// The last in line empties their bucket down the drain.
fn Line.tip(edit self) -> Bool {
  claim are_same_people(old @walkers, @walkers) and @leaked == old @leaked
  claim every number: Int { holders(@walkers, number) == holders(old @walkers, number) }
  claim @bailed == old @bailed + promises.water_tipped(old @walkers, @walkers)
  claim every i, was in old @walkers {
    if i == @walkers.size - 1 and was.at == walk_length and was.is_free() and was.is_carrying() {
      promises.tipped(was, @walkers[i])
    } else {
      @walkers[i] == was
    }
  }

  if @walkers.is_empty() { return false }
  edit last = @walkers[@walkers.size - 1]
  if last.at < walk_length or not last.is_carrying() or not last.is_free() { return false }
  @bailed += last.bucket.water
  last.bucket.water = 0
  last.begin(:tipping)
  true
}

// Someone who joins at this place in the line steps in halfway between their new neighbors.
pub fn entry_point(walkers: [Walker], place: Size) -> Position {
  require place <= walkers.size

  behind = if place == 0 { 0 } else { walkers[place - 1].at }
  ahead = if place == walkers.size { walk_length } else { walkers[place].at }
  (behind + ahead) / 2
}

pub fn Line.join(edit self, newcomer: Walker, place: Size) {
  require place <= @walkers.size < longest_line and not newcomer.is_carrying()
  claim promises.stepped_in(
    old @walkers,
    @walkers,
    newcomer.bather,
    newcomer.bucket.number,
    0,
    place,
  )
  claim @leaked == old @leaked and @floor == old @floor
  claim every bather: Bather {
    places(@walkers, bather) == places(old @walkers, bather) + places([newcomer], bather)
  }

  claim are_same_people(old @walkers[..place] + [newcomer] + old @walkers[place..], @walkers)
  claim every number: Int {
    holders(@walkers, number) == holders(old @walkers, number) + holders([newcomer], number)
  }

  at = entry_point(@walkers, place)
  @walkers.insert(place, Walker { bather: newcomer.bather, bucket: newcomer.bucket, at })
  @walkers[place].begin(:joining)
  spec crowded = @walkers
  make_room(edit @walkers)

  // The line fitted before, so a shuffle never grows as it's passed along.
  spec before = old @walkers
  prove every i in 0..before.size { before[i].at <= walk_length - (before.size - 1 - i) * reach }

  prove every i in 0..place { before[i].at - reach <= @walkers[i].at <= before[i].at }
  prove every i in place..before.size {
    before[i].at <= @walkers[i + 1].at and @walkers[i].at <= before[i].at
  }

  spec behind = if place == 0 { 0 } else { before[place - 1].at }
  spec ahead = if place == before.size { walk_length } else { before[place].at }
  prove if ahead - behind >= 2 * reach { are_in_order(crowded) }
}

// Someone comes back to where they left the line, if there's still room there, and gets back the
// water that they dropped. If others have dipped some of it meanwhile, they get what's left.
pub fn Line.rejoin(edit self, returner: Walker, place: Size, at: Position, dropped: Load) {
  require place <= @walkers.size < longest_line and not returner.is_carrying()
  claim promises.came_back(
    old @walkers,
    self,
    returner.bather,
    returner.bucket.number,
    place,
    at,
    dropped,
  )
  claim @leaked == old @leaked and is_splashed_and_mopped(old @floor, @floor, at, 0, at, dropped)
  claim every bather: Bather {
    places(@walkers, bather) == places(old @walkers, bather) + places([returner], bather)
  }

  claim every number: Int {
    holders(@walkers, number) == holders(old @walkers, number) + holders([returner], number)
  }

  is_clear = (place == 0 or @walkers[place - 1].at + reach <= at)
    and (place == @walkers.size or at + reach <= @walkers[place].at)
  if is_clear {
    @walkers.insert(place, Walker { bather: returner.bather, bucket: returner.bucket, at })
    @walkers[place].begin(:joining)
  } else {
    @join(returner, place)
  }

  mopped = @floor.mop(at, dropped)
  scooped = min(dropped - mopped, @flood)
  @flood -= scooped
  @walkers[place].bucket.water = mopped + scooped
}

// Someone who's pulled out of the line drops their water where they stand, and keeps the bucket.
pub fn Line.leave(edit self, place: Size) -> Walker {
  require place < @walkers.size
  claim @walkers == old @walkers[..place] + old @walkers[place + 1..]
  claim @leaked == old @leaked
  claim is_splashed(old @floor, @floor, old @walkers[place].at, old @walkers[place].bucket.water)
  claim result.bather == old @walkers[place].bather
  claim result.bucket == Bucket { number: old @walkers[place].bucket.number }

  leaver = @walkers.remove(place)
  @flood += @floor.splash(leaver.at, leaver.bucket.water)
  Walker { bather: leaver.bather, bucket: Bucket { number: leaver.bucket.number } }
}

// Shuffles people along until nobody overlaps.
fn make_room(edit walkers: List<Walker>) {
  require walkers.size <= longest_line
  claim are_in_order(walkers) and are_same_people(old walkers, walkers)
  claim every i, was in old walkers {
    low = if i == 0 { 0 } else { walkers[i - 1].at + reach }
    high = walk_length - (walkers.size - 1 - i) * reach
    walkers[i] == Walker { ..was, at: walkers[i].at }
      and walkers[i].at == min(max(was.at, low), high)
  }

  claim if are_in_order(old walkers) {
    every i, was in old walkers { walkers[i].at == was.at }
  }

  for i in 0..walkers.size {
    low = if i == 0 { 0 } else { walkers[i - 1].at + reach }
    high = walk_length - (walkers.size - 1 - i) * reach
    walkers[i].at = walkers[i].at.clamp(low, high)
  }
}

// Stands everyone at ease, evenly along the walk, to wait for the start.
pub fn Line.spread_out(edit self) {
  claim every bather: Bather { places(@walkers, bather) == places(old @walkers, bather) }
  claim promises.is_respaced(old self, self)
  claim every number: Int { holders(@walkers, number) == holders(old @walkers, number) }

  for i in 0..@walkers.size {
    @walkers[i].at = walk_length * (2 * i + 1) / (2 * @walkers.size)
    @walkers[i].begin(:walking)
  }

  make_room(edit @walkers)
}
