// A number that stands for all that has happened in a night. The report carries it, so that a test
// can tell whether a night in a browser played out exactly as the rules do outside it.
import ./rules/line { Line }
import ./rules/logbook { Logbook }
import ./rules/shift { Shift }
import ./rules/verdict { mood_of, verdict_on }

pub fn fingerprint(shift: Shift) -> Int {
  var mixed = 0
  mix(edit mixed, [shift.tick, shift.stars()])
  for line in shift.house.lines { mix_line(edit mixed, line) }
  for log in shift.logs { mix_log(edit mixed, log) }
  mixed
}

fn mix_line(edit mixed: Int, line: Line) {
  mix(edit mixed, [line.leaked, line.flood, line.bailed])
  mix(edit mixed, line.floor.puddles)
  for walker in line.walkers {
    mix(edit mixed, [Int(walker.bather), walker.at, walker.bucket.number, walker.bucket.water])
    mix(edit mixed, [Int(walker.activity), walker.busy_ticks, walker.held_up_ticks, walker.wobble])
  }
}

fn mix_log(edit mixed: Int, log: Logbook) {
  for sample in log.samples {
    mix(edit mixed, [sample.tick, sample.flood, Int(sample.mood)])
    for step in sample.footprints { mix(edit mixed, [Int(step.bather), step.at]) }
  }

  for handover in log.handovers { mix(edit mixed, [handover.tick, handover.pair, handover.at]) }
  for mishap in log.bumps + log.slips { mix(edit mixed, [mishap.tick, mishap.at]) }
  mix(edit mixed, log.changes + [log.peak, Int(mood_of(verdict_on(log)))])
}

fn mix(edit mixed: Int, numbers: [Int]) {
  for number in numbers { mixed = (mixed * 65_599 + number + 1) % 1_000_000_007 }
}
