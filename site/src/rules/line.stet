// One room's bucket line, and the water that it's bailing.
import ./floor { Floor, Position, walk_length }
import ./pace { bucket_size }
import ./walker { Walker, can_hand_over, reach }

// This many people fit between the flood and the drain.
pub const longest_line = walk_length / reach + 1

// A handover's `pair` is the giver's place in the line, and `at` is halfway between the two.
pub type Event = dip | tip | handover(pair: Int, at: Int)

// The walkers are listed from the flood to the drain. Water is in milliliters.
pub type Line {
  pub readonly walkers: List<Walker> = [],
  pub readonly floor: Floor = Floor(),
  pub readonly leaked: Int = 0,
  pub readonly flood: Int = 0,
  pub readonly bailed: Int = 0,
}
  // People stand in the order that they're listed in, and never overlap.
  claim are_in_order(@walkers)
  // Every drop that came in is in the flood, on the floor, in a bucket or down the drain.
  claim @leaked == @flood + @floor.water() + @walkers.sum(w => w.bucket.water) + @bailed
  claim @flood >= 0

pub spec fn are_in_order(walkers: [Walker]) -> Bool {
  every i in 1..walkers.size { walkers[i - 1].at + reach <= walkers[i].at }
}

pub spec fn are_same_people(before: [Walker], after: [Walker]) -> Bool {
  before.size == after.size and every i in 0..after.size { after[i].bather == before[i].bather }
}

// How many of these people hold the bucket that has this number.
pub spec fn holders(walkers: [Walker], number: Int) -> Int {
  walkers.count(w => w.bucket.number == number)
}

// Whether the walker at `i` and the next one stand within reach, and have each other's buckets.
spec fn met_and_traded(before: [Walker], after: [Walker], i: Int) -> Bool {
  0 <= i < after.size - 1
    and before.size == after.size
    and after[i + 1].at - after[i].at == reach
    and after[i].bucket.number == before[i + 1].bucket.number
    and after[i + 1].bucket.number == before[i].bucket.number
}

spec fn traded_only_on_meeting(before: [Walker], after: [Walker]) -> Bool {
  before.size == after.size and every i in 0..after.size {
    after[i].bucket.number == before[i].bucket.number
      or met_and_traded(before, after, i)
      or met_and_traded(before, after, i - 1)
  }
}

pub fn Line.new() -> Line {
  claim result.walkers.is_empty()

  Line {}
}

pub fn Line.leak(edit self, water: Int) {
  require water >= 0
  claim @walkers == old @walkers

  @leaked += water
  @flood += water
}

pub fn Line.tick(edit self) -> List<Event> {
  // The same people are listed in the same order, so nobody has passed anybody.
  claim are_same_people(old @walkers, @walkers)
  claim traded_only_on_meeting(old @walkers, @walkers)
  claim every number: Int { holders(@walkers, number) == holders(old @walkers, number) }

  // Nobody outruns their own pace.
  claim every i, was in old @walkers {
    (@walkers[i].at - was.at).abs() <= was.stride_on(old @floor)
  }

  var events = List<Event>()
  walk(edit @walkers, @floor)
  hand_over(edit @walkers, edit events)
  if @dip() { events.push(:dip) }
  if @tip() { events.push(:tip) }
  events
}

// The front goes first, so that a carrier can step into the space that the one ahead has just left.
fn walk(edit walkers: List<Walker>, floor: Floor) {
  proved require are_in_order(walkers)
  claim are_in_order(walkers) and are_same_people(old walkers, walkers)
  claim every i, was in old walkers {
    walkers[i].bucket == was.bucket and (walkers[i].at - was.at).abs() <= was.stride_on(floor)
  }

  for i in reverse 0..walkers.size {
    low = if i == 0 { 0 } else { walkers[i - 1].at + reach }
    high = if i == walkers.size - 1 { walk_length } else { walkers[i + 1].at - reach }
    walkers[i].step(floor, low, high)
  }
}

fn hand_over(edit walkers: List<Walker>, edit events: List<Event>) {
  claim are_same_people(old walkers, walkers) and traded_only_on_meeting(old walkers, walkers)
  claim every i, was in old walkers { walkers[i].at == was.at }
  claim every number: Int { holders(walkers, number) == holders(old walkers, number) }
  claim walkers.sum(w => w.bucket.water) == (old walkers).sum(w => w.bucket.water)

  for taker in 1..walkers.size {
    // Whoever has traded is busy, so no bucket goes two places in one tick.
    invariant every i, was in old walkers { walkers[i] == was or not walkers[i].is_free() }
    invariant traded_only_on_meeting(old walkers, walkers)
    giver = taker - 1
    if not can_hand_over(walkers[giver], walkers[taker]) { continue }
    (walkers[giver].bucket, walkers[taker].bucket) = (walkers[taker].bucket, walkers[giver].bucket)
    walkers[giver].begin(:passing)
    walkers[taker].begin(:passing)
    events.push(:handover(pair: giver, at: walkers[giver].at + reach / 2))
  }
}

// The first in line fills up at the flood, as soon as there's a bucketful to be had.
fn Line.dip(edit self) -> Bool {
  if @walkers.is_empty() or @flood < bucket_size { return false }
  edit first = @walkers[0]
  if first.at > 0 or first.is_carrying() or not first.is_free() { return false }
  first.bucket.water = bucket_size
  first.begin(:dipping)
  @flood -= bucket_size
  true
}

// The last in line empties their bucket down the drain.
fn Line.tip(edit self) -> Bool {
  if @walkers.is_empty() { return false }
  edit last = @walkers[@walkers.size - 1]
  if last.at < walk_length or not last.is_carrying() or not last.is_free() { return false }
  @bailed += last.bucket.water
  last.bucket.water = 0
  last.begin(:tipping)
  true
}

// Someone who joins at this place in the line steps in halfway between their new neighbors.
pub fn entry_point(walkers: [Walker], place: Size) -> Position {
  require place <= walkers.size

  behind = if place == 0 { 0 } else { walkers[place - 1].at }
  ahead = if place == walkers.size { walk_length } else { walkers[place].at }
  (behind + ahead) / 2
}

pub fn Line.join(edit self, newcomer: Walker, place: Size) {
  require place <= @walkers.size < longest_line and not newcomer.is_carrying()
  claim are_same_people(old @walkers[..place] + [newcomer] + old @walkers[place..], @walkers)
  claim every number: Int {
    holders(@walkers, number) == holders(old @walkers, number) + holders([newcomer], number)
  }

  at = entry_point(@walkers, place)
  @walkers.insert(place, Walker { bather: newcomer.bather, bucket: newcomer.bucket, at })
  @walkers[place].begin(:joining)
  make_room(edit @walkers)
}

// Shuffles people along until nobody overlaps.
fn make_room(edit walkers: List<Walker>) {
  require walkers.size <= longest_line
  claim are_in_order(walkers) and are_same_people(old walkers, walkers)
  claim every i, was in old walkers { walkers[i].bucket == was.bucket }

  for i in 0..walkers.size {
    low = if i == 0 { 0 } else { walkers[i - 1].at + reach }
    high = walk_length - (walkers.size - 1 - i) * reach
    walkers[i].at = walkers[i].at.clamp(low, high)
  }
}
