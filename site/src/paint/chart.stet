// A line's whole night. Time runs across, and each bather's trail zigzags between the flood, at the
// bottom, and the drain, at the top. Under that are the line's mood and the height of the flood.
import browser
import ../rules/bathers { Bather }
import ../rules/floor { walk_length }
import ../rules/logbook { Logbook, Mood, Sample, ticks_per_sample }
import ../rules/pace { ticks_per_second }
import ../rules/shift { brim, three_star_mark, two_star_mark }
import ./looks { look_of }
import ./shapes { Pen, Point, clear_to_fit, disc, path, point, polygon, slab, words }

const paper = "#0b2229"
const faint = "#a6c4c7"
const alarm = "#ff8570"
const handover_color = "#ffffff"
const flood_color = "#2f8fbd"

const left = 48.0
const top = 8.0
const flood_height = 30.0
const axis_height = 18.0

table color_of(mood: Mood) -> Str {
  :rhythm   => "#6fdca4"
  :chaos    => alarm
  :settling => "#f0b849"
  else      => "#35606b"
}

data Plot { width: F64, height: F64, seconds: Int }

fn Plot.x_of(self, tick: Int) -> F64 {
  left + (@width - left - 14.0) * F64(tick) / F64(@seconds * ticks_per_second)
}

fn Plot.band_y(self) -> F64 { @height - axis_height - flood_height - 10.0 }

fn Plot.y_of(self, at: Int) -> F64 {
  bottom = @band_y() - 7.0
  bottom - (bottom - top) * F64(at) / F64(walk_length)
}

fn Plot.flood_y(self, flood: Int) -> F64 {
  @height - axis_height - flood_height * F64(min(flood, brim)) / F64(brim)
}

pub fn paint(pen: Pen, log: Logbook, seconds: Int) {
  (width, height) = clear_to_fit(pen)
  plot = Plot { width, height, seconds }
  slab(pen, 0.0, 0.0, width, height, paper)
  paint_flood(pen, plot, log.samples)
  paint_axes(pen, plot)
  if log.samples.is_empty() {
    words(
      pen,
      "Press Start, and every step is drawn here.",
      (left + width) / 2.0,
      plot.y_of(walk_length / 2),
      12.0,
      faint,
    )
  }

  paint_moods(pen, plot, log.samples)
  paint_changes(pen, plot, log.changes)
  paint_jostling(pen, plot, log.samples)
  for bather in Bather.all { paint_trail(pen, plot, log, bather) }
  for handover in log.handovers {
    (x, y) = (plot.x_of(handover.tick), plot.y_of(handover.at))
    disc(pen, x, y, 4.0, paper)
    disc(pen, x, y, 2.9, handover_color)
  }

  for slip in log.slips { paint_cross(pen, plot.x_of(slip.tick), plot.y_of(slip.at)) }
}

fn paint_axes(pen: Pen, plot: Plot) {
  end = plot.x_of(plot.seconds * ticks_per_second)
  for y in [plot.y_of(0), plot.y_of(walk_length), plot.flood_y(0)] {
    path(pen, [point(left, y), point(end, y)], 1.0, "#35606b")
  }

  for mark in [three_star_mark, two_star_mark] {
    path(pen, [point(left, plot.flood_y(mark)), point(end, plot.flood_y(mark))], 0.5, "#8d7a42")
  }

  words(pen, "drain", left - 6.0, plot.y_of(walk_length) + 2.0, 11.0, faint, align: :right)
  words(pen, "flood", left - 6.0, plot.y_of(0) - 2.0, 11.0, faint, align: :right)
  words(pen, "water", left - 6.0, plot.flood_y(brim / 2), 11.0, faint, align: :right)

  // On a phone, a long night's labels would run into each other.
  step = if plot.seconds > 120 { 30 } else { 20 }
  for second in 0..plot.seconds by step {
    words(pen, "{second} s", plot.x_of(second * ticks_per_second), plot.height - 8.0, 10.0, faint)
  }
}

fn paint_flood(pen: Pen, plot: Plot, samples: [Sample]) {
  last = samples.last() else return
  surface = samples.map(sample => point(plot.x_of(sample.tick), plot.flood_y(sample.flood)))
  bed = [point(plot.x_of(last.tick), plot.flood_y(0)), point(left, plot.flood_y(0))]
  polygon(pen, surface + bed, flood_color)
}

// Each stretch of one mood is a single bar.
fn paint_moods(pen: Pen, plot: Plot, samples: [Sample]) {
  var from = left
  for i, sample in samples {
    if samples.get(i + 1) is some(next) and next.mood == sample.mood { continue }
    to = plot.x_of(sample.tick)
    slab(pen, from, plot.band_y(), to - from, 7.0, color_of(sample.mood))
    from = to
  }
}

fn paint_changes(pen: Pen, plot: Plot, ticks: [Int]) {
  pen.set_line_dash([2, 4])
  for tick in ticks {
    path(pen, [point(plot.x_of(tick), top), point(plot.x_of(tick), plot.band_y())], 1.0, faint)
  }

  pen.set_line_dash(List<F64>())
}

fn paint_jostling(pen: Pen, plot: Plot, samples: [Sample]) {
  for sample in samples {
    for step in sample.footprints.filter(footprint => footprint.is_jostling) {
      disc(pen, plot.x_of(sample.tick), plot.y_of(step.at), 5.5, "#7d2f30")
    }
  }
}

// The trail breaks off when the line changes, so that being lifted doesn't look like overtaking.
fn paint_trail(pen: Pen, plot: Plot, log: Logbook, bather: Bather) {
  var stretch = List<Point>()
  for sample in log.samples {
    if log.changes.any(tick => sample.tick - ticks_per_sample <= tick < sample.tick) {
      path(pen, stretch, 1.6, look_of(bather).towel)
      stretch.clear()
    }

    step = sample.footprints.first_where(footprint => footprint.bather == bather) else continue
    stretch.push(point(plot.x_of(sample.tick), plot.y_of(step.at)))
  }

  path(pen, stretch, 1.6, look_of(bather).towel)
}

fn paint_cross(pen: Pen, x: F64, y: F64) {
  for slant in [-3.5, 3.5] {
    path(pen, [point(x - 3.5, y - slant), point(x + 3.5, y + slant)], 2.0, "#ffe18c")
  }
}
