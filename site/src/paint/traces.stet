// What recent events leave behind in a room. It's all drawn from the logbook, and `now` is in
// ticks.
import browser
import ../rules/logbook { Logbook, Mishap }
import ../rules/pace { ticks_per_second }
import ./shapes { Pen, point, polygon }
import ./stage { Stage }
import ./water

const mark_life = 14.0 * F64(ticks_per_second)
const splash_life = 0.6 * F64(ticks_per_second)

// Each handover leaves a mark that fades. They pile up on one spot as a line finds its rhythm.
pub fn paint_handover_marks(pen: Pen, stage: Stage, log: Logbook, now: F64) {
  for handover in log.handovers {
    age = (now - F64(handover.tick)) / mark_life
    if age >= 1.0 { continue }
    (x, y) = (stage.x_of(F64(handover.at)), stage.ground() + 5.0)
    pen.global_alpha = (1.0 - age) * 0.9
    polygon(pen, [point(x, y - 2.0), point(x + 7.0, y + 11.0), point(x - 7.0, y + 11.0)], "#5a3a00")
    polygon(pen, [point(x, y), point(x + 5.3, y + 10.0), point(x - 5.3, y + 10.0)], "#ffc83d")
  }

  pen.global_alpha = 1
}

pub fn paint_mishaps(pen: Pen, stage: Stage, log: Logbook, now: F64) {
  paint_splashes(pen, stage, log.bumps, now, 22.0)
  paint_splashes(pen, stage, log.slips, now, 46.0)
}

fn paint_splashes(pen: Pen, stage: Stage, mishaps: [Mishap], now: F64, size: F64) {
  for mishap in mishaps {
    age = (now - F64(mishap.tick)) / splash_life
    if age >= 1.0 { continue }
    from = point(stage.x_of(F64(mishap.at)) + 16.0, stage.ground() - 34.0 * (1.0 - age))
    water.paint_splash(pen, from, age, size, mishap.tick)
  }
}
