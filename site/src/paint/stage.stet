// Where things are in a room's picture. It's drawn in units of its own, which are scaled so that
// the whole walk and the tallest bather fit any canvas. Spare room goes to the wall.
import ../rules/floor { walk_length }
import ../rules/shift { brim }

const least_width = 660.0
const least_height = 190.0
const basin_depth = 54.0

pub const pipe_y = 11.0

// The walkway ends here, and the open water is to the left of it.
pub const pool_edge = 112.0

pub data Stage { scale: F64, width: F64, height: F64 }

pub fn Stage.fit(width: F64, height: F64) -> Stage {
  scale = max(min(width / least_width, height / least_height), 0.01)
  Stage { scale, width: width / scale, height: height / scale }
}

// Where feet touch the walkway.
pub fn Stage.ground(self) -> F64 { @height - basin_depth }

pub fn Stage.x_of(self, millimeters: F64) -> F64 {
  start = pool_edge + 20.0
  start + (@width - 76.0 - start) * millimeters / F64(walk_length)
}

// The flood rises from a shallow pool to the top of the walkway.
pub fn Stage.water_y(self, flood: Int) -> F64 {
  @ground() + (basin_depth - 7.0) * (1.0 - F64(flood) / F64(brim))
}
