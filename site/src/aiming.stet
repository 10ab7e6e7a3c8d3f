// Which bather a point in a room is on, and which gap in the line it's in.
import page { Rect }
import ./paint/looks { look_of }
import ./paint/shapes { Point }
import ./paint/stage { Stage }
import ./rules/bathers { Bather }
import ./rules/walker { Walker }

// They're moving targets, so a press this many of the picture's units away still counts.
const slack = 26.0

pub fn bather_at(stage: Stage, walkers: [Walker], aim: Point) -> Bather? {
  nearest = try walkers.min_by(walker => (stage.x_of(F64(walker.at)) - aim.x).abs())
  look = look_of(nearest.bather)
  is_across = (stage.x_of(F64(nearest.at)) - aim.x).abs() <= look.girth + slack
  is_level = stage.ground() - look.height - slack <= aim.y <= stage.ground() + slack
  if is_across and is_level { nearest.bather } else { none }
}

// The place that `held` would have in the line if they were put down at `x`.
pub fn place_at(stage: Stage, walkers: [Walker], held: Bather, x: F64) -> Size {
  walkers.count(walker => walker.bather != held and stage.x_of(F64(walker.at)) < x)
}

// The same for a point among a line's tags, which may wrap. It counts as being in the nearest row.
pub fn place_among(tags: [(Bather, Rect)], held: Bather, aim: Point) -> Size {
  (_, nearest) = tags.min_by(((_, box)) => (box.y + box.height / 2.0 - aim.y).abs()) else return 0
  tags.count(((bather, box)) => {
    is_above = box.y + box.height / 2.0 < nearest.y
    is_below = box.y + box.height / 2.0 > nearest.y + nearest.height
    bather != held and (is_above or (not is_below and box.x + box.width / 2.0 < aim.x))
  })
}
