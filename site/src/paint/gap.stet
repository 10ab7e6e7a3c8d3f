// Shows where someone who's being dragged would step into a line.
import browser
import ../rules/house { Move }
import ../rules/line { Line, entry_point }
import ./looks { look_of }
import ./shapes { Pen, oval, point, polygon, slab }
import ./stage { Stage }

pub fn paint_gap(pen: Pen, stage: Stage, line: Line, move: Move) {
  others = line.walkers.filter(walker => walker.bather != move.bather)
  at = if line.walkers.get(move.place) is some(same) and same.bather == move.bather {
    same.at
  } else {
    entry_point(others, min(move.place, others.size))
  }

  (x, ground) = (stage.x_of(F64(at)), stage.ground())
  slab(pen, x - 20.0, ground - 108.0, 40.0, 108.0, "rgb(255 255 255 / 0.55)", radius: 14.0)
  oval(pen, x, ground, 22.0, 5.0, look_of(move.bather).towel)
  polygon(
    pen,
    [point(x - 11.0, ground - 120.0), point(x + 11.0, ground - 120.0), point(x, ground - 104.0)],
    "#0b2229",
  )
}
