import ./bathers { Bather }
import ./floor { Floor, Position }
import ./pace { Load, stride }

// Two people have met when they're this many millimeters apart, and they never get closer.
pub const reach = 600

// The number is painted on, so that a bucket can be followed from hand to hand.
pub data Bucket { number: Int, water: Load = 0 }

// Anything but walking keeps someone on the spot for this many ticks.
pub table Activity | ticks: Int {
  walking          | 0
  joining          | 30
  dipping          | 20
  passing          | 12
  tipping          | 20
}

// Everyone holds exactly one bucket, so a handover trades a full one for an empty one.
pub data Walker {
  bather: Bather,
  bucket: Bucket,
  at: Position = 0,
  activity: Activity = :walking,
  busy_ticks: Int = 0,
  // Whether someone was in the way of their last step.
  is_held_up: Bool = false,
}

pub fn Walker.is_carrying(self) -> Bool { @bucket.water > 0 }

pub fn Walker.is_free(self) -> Bool { @busy_ticks <= 0 }

pub fn Walker.stride_on(self, floor: Floor) -> Int {
  stride(@bather.strength, @bucket.water, floor.wetness(@at))
}

pub fn Walker.begin(edit self, activity: Activity) {
  @activity = activity
  @busy_ticks = activity.ticks
  @is_held_up = false
}

// Spends a tick on whatever they're doing. They may go anywhere from `low` to `high`.
pub fn Walker.step(edit self, floor: Floor, low: Position, high: Position) {
  require low <= @at <= high
  claim @bather == old @bather and @bucket == old @bucket
  claim low <= @at <= high

  // They take a whole stride, forward with water and back without, unless there's no room for it.
  spec whole = stride(old @bather.strength, old @bucket.water, floor.wetness(old @at))
  claim if not old @is_free() {
    @at == old @at
  } else if @bucket.water > 0 {
    @at == old @at + whole or (@at == high and high - old @at < whole)
  } else {
    @at == old @at - whole or (@at == low and old @at - low < whole)
  }

  if not @is_free() {
    @busy_ticks -= 1
    return
  }

  wanted = if @is_carrying() { @at + @stride_on(floor) } else { @at - @stride_on(floor) }
  @activity = :walking
  @at = wanted.clamp(low, high)
  @is_held_up = @at != wanted
}

pub fn can_hand_over(giver: Walker, taker: Walker) -> Bool {
  taker.at - giver.at == reach
    and giver.is_carrying()
    and not taker.is_carrying()
    and giver.is_free()
    and taker.is_free()
}
