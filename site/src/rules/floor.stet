// The tiled walkway from the flood, at 0, to the drain, and the puddles that lie on it.
import ./pace { Wetness }

pub const walk_length = 8000
pub const tile_length = 500
pub const tile_count = walk_length / tile_length

// A tile is as slippery as it can be with this many milliliters on it.
const soaking = 1000
const deepest_puddle = 1400
const drying_per_tick = 2

pub type Position = Int where 0 <= it <= walk_length

pub type Floor { pub readonly puddles: List<Int> }
  claim @puddles.size == tile_count
  claim every puddle in @puddles { 0 <= puddle <= deepest_puddle }

// For a player, the tile at the flood is number 1.
pub fn middle_of(number: Int) -> Int { number * tile_length - tile_length / 2 }

// The very end of the walk belongs to the last tile.
pub spec fn is_on_tile(at: Int, tile: Int) -> Bool {
  tile * tile_length <= at < (tile + 1) * tile_length
    or (at == walk_length and tile == tile_count - 1)
}

// Whether each tile has gained no more than this much water from each drip that's over it.
pub spec fn is_dripped_on(before: Floor, after: Floor, drips: [Int], water: Int) -> Bool {
  every tile, was in before.puddles {
    was <= after.puddles[tile] <= was + water * drips.count(at => is_on_tile(at, tile))
  }
}

// Whether the tile at this spot has taken all of this water that it has room for, and the others
// are as they were.
pub spec fn is_splashed(before: Floor, after: Floor, at: Int, water: Int) -> Bool {
  every tile, was in before.puddles {
    after.puddles[tile] == if is_on_tile(at, tile) { min(was + water, deepest_puddle) } else { was }
  }
}

// The same splash, after which as much as there is of `taken` comes off the tile at `taken_at`.
pub spec fn is_splashed_and_mopped(
  before: Floor,
  after: Floor,
  at: Int,
  water: Int,
  taken_at: Int,
  taken: Int,
) -> Bool {
  every tile, was in before.puddles {
    splashed = if is_on_tile(at, tile) { min(was + water, deepest_puddle) } else { was }
    after.puddles[tile]
      == if is_on_tile(taken_at, tile) { max(splashed - taken, 0) } else { splashed }
  }
}

pub fn Floor.new() -> Floor {
  claim result.water() == 0

  Floor { puddles: List.filled(tile_count, 0) }
}

pub fn Floor.water(self) -> Int { @puddles.sum() }

pub fn Floor.wetness(self, at: Position) -> Wetness {
  // It's the share of a soaking that lies on the tile underfoot, and no other tile counts.
  claim every tile, puddle in @puddles {
    if is_on_tile(at, tile) { result == min(100, 100 * puddle / soaking) }
  }

  min(@puddles[tile_under(at)], soaking) * 100 / soaking
}

// Returns the water that the tile has no room for, which runs off.
pub fn Floor.splash(edit self, at: Position, water: Int) -> Int {
  require water >= 0
  claim result >= 0 and @water() + result == old @water() + water
  claim @wetness(at) >= old @wetness(at)
  claim is_splashed(old self, self, at, water)

  tile = tile_under(at)
  kept = min(water, deepest_puddle - @puddles[tile])
  @puddles[tile] += kept
  water - kept
}

// Takes this much water off the tile, or all that's on it, and returns how much that was.
pub fn Floor.mop(edit self, at: Position, most: Int) -> Int {
  require most >= 0
  claim 0 <= result <= most and @water() + result == old @water()
  claim is_splashed_and_mopped(old self, self, at, 0, at, most)

  tile = tile_under(at)
  mopped = min(most, @puddles[tile])
  @puddles[tile] -= mopped
  mopped
}

// Lets every puddle trickle away for a tick, and returns the water that ran off.
pub fn Floor.dry(edit self) -> Int {
  claim result >= 0 and @water() + result == old @water()
  claim every tile, was in old @puddles { @puddles[tile] == max(was - drying_per_tick, 0) }

  var runoff = 0
  for tile in 0..tile_count {
    trickle = min(@puddles[tile], drying_per_tick)
    @puddles[tile] -= trickle
    runoff += trickle
  }

  runoff
}

fn tile_under(at: Position) -> Int { min(at / tile_length, tile_count - 1) }
