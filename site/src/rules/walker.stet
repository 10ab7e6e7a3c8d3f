import ./bathers { Bather }
import ./floor { Floor, Position }
import ./pace { Load, stride }

// Two people have met when they're this many millimeters apart, and they never get closer.
pub const reach = 600

// A carrier falls after going this many millimeters on tiles that are at least this wet.
const longest_skid = 1300
pub const slippery = 60

// Each bucket has its own number, so that it can be followed from hand to hand.
pub data Bucket { number: Int, water: Load = 0 }

// Anything but walking keeps someone on the spot for this many ticks.
pub table Activity | ticks: Int {
  walking          | 0
  joining          | 30
  dipping          | 20
  passing          | 12
  tipping          | 20
  sprawling        | 60
}

// Everyone holds exactly one bucket, so a handover trades a full one for an empty one.
pub data Walker {
  bather: Bather,
  bucket: Bucket,
  at: Position = 0,
  activity: Activity = :walking,
  busy_ticks: Size = 0,
  // How far they moved in the latest tick, which is negative on the way back.
  last_step: Int = 0,
  // For how many steps in a row something has been in their way.
  held_up_ticks: Int = 0,
  // This builds up as they carry water over wet tiles, and it's gone once they're on dry ones.
  wobble: Int = 0,
}

pub fn Walker.is_carrying(self) -> Bool { @bucket.water > 0 }

pub fn Walker.is_free(self) -> Bool { @busy_ticks <= 0 }

pub fn Walker.has_lost_footing(self) -> Bool { @wobble >= longest_skid }

pub fn Walker.stride_on(self, floor: Floor) -> Int {
  stride(@bather.strength, @bucket.water, floor.wetness(@at))
}

pub fn Walker.begin(edit self, activity: Activity) {
  @activity = activity
  @busy_ticks = activity.ticks
  @held_up_ticks = 0
  @wobble = 0
}

pub fn Walker.receive(edit self, bucket: Bucket) {
  @bucket = bucket
  @begin(:passing)
}

// Spends a tick on whatever they're doing. They may go anywhere from `low` to `high`.
pub fn Walker.step(edit self, floor: Floor, low: Position, high: Position) {
  require low <= @at <= high
  claim @bather == old @bather and @bucket == old @bucket
  claim low <= @at <= high

  // They take a whole stride, forward with water and back without, unless there's no room for it.
  spec whole = stride(old @bather.strength, old @bucket.water, floor.wetness(old @at))
  claim if not old @is_free() {
    @at == old @at
  } else if @bucket.water > 0 {
    @at == old @at + whole or (@at == high and high - old @at < whole)
  } else {
    @at == old @at - whole or (@at == low and old @at - low < whole)
  }

  if not @is_free() {
    @busy_ticks -= 1
    @last_step = 0
    return
  }

  from = @at
  wanted = if @is_carrying() { from + @stride_on(floor) } else { from - @stride_on(floor) }
  @activity = :walking
  @at = wanted.clamp(low, high)
  @last_step = @at - from
  @held_up_ticks = if @at == wanted { 0 } else { @held_up_ticks + 1 }
  @wobble = if @is_carrying() and floor.wetness(from) >= slippery {
    @wobble + @last_step
  } else {
    0
  }
}

pub fn can_hand_over(giver: Walker, taker: Walker) -> Bool {
  taker.at - giver.at == reach
    and giver.is_carrying()
    and not taker.is_carrying()
    and giver.is_free()
    and taker.is_free()
}
