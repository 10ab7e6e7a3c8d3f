import ./line { line_of }

pub fn log_of(bathers: [Bather], seconds: Int) -> Logbook {
  var line = line_of(bathers), log = Logbook()
  for tick in 1..=seconds * ticks_per_second {
    events = line.tick()
    log.record(tick, line, events)
  }

  log
}

// A log in which the first two people have met at these points, a second apart.
fn meetings(points: [Int]) -> Logbook {
  Logbook {
    handovers: List.filled_by(points.size, i => Handover {
      tick: 50 * (i + 1),
      pair: 0,
      at: points[i],
    }),
  }
}

test "rhythm takes three handovers within a meter, from every pair" {
  expect meetings([3000, 3000]).judge(500, 2) == :settling
  expect meetings([100, 3000, 4000, 3300]).judge(500, 2) == :rhythm
  expect meetings([100, 3000, 4001, 3300]).judge(500, 2) == :settling
  expect meetings([3000, 3000, 3000]).judge(500, 3) == :settling
}

test "a wide swing is chaos only if it isn't dying down" {
  expect meetings([1000, 4000, 1000, 4000, 1000, 4000, 1000]).judge(500, 2) == :settling
  expect meetings([1000, 4000, 1000, 4000, 1000, 3001, 1000, 3000]).judge(500, 2) == :chaos
  expect meetings([1000, 4000, 1000, 4000, 1000, 3000, 1000, 3000]).judge(500, 2) == :settling
}

test "one bump spoils a rhythm and two make chaos, until they're forgotten" {
  var log = meetings([3000, 3000, 3000])
  log.bumps.push(Mishap { tick: 100, at: 0 })
  expect log.judge(500, 2) == :settling
  log.bumps.push(Mishap { tick: 200, at: 0 })
  expect log.judge(500, 2) == :chaos and log.judge(950, 2) == :rhythm
}

// A line with steady handovers, in which two people are bunched in every other tenth from tick 10.
fn bunched_for(tenths: Size) -> Logbook {
  var log = meetings([3000, 3000, 3000])
  for tenth in 1..=2 * tenths {
    footprints =
      [Bather.bruno, :greta].map(bather => Footprint { bather, at: 0, is_jostling: tenth % 2 == 0 })
    log.samples.push(Sample { tick: 5 * tenth, flood: 0, mood: :settling, footprints })
  }

  log
}

test "three seconds of bunching in all are chaos, however many bunch, until they're forgotten" {
  expect bunched_for(29).judge(300, 2) == :rhythm and bunched_for(30).judge(300, 2) == :chaos
  expect bunched_for(30).judge(759, 2) == :chaos and bunched_for(30).judge(760, 2) == :rhythm
}

test "bunching counts only since the line last changed or waited for water" {
  (tick, mood) = each((9, Mood.chaos), (10, Mood.rhythm))
  expect Logbook { ..bunched_for(30), changes: [tick] }.judge(300, 2) == mood
  expect Logbook { ..bunched_for(30), last_wait: tick }.judge(300, 2) == mood
}

test "a line that has just changed is judged afresh" {
  var log = log_of([:bruno, :yusuf, :nana], 40)
  log.note_change(2000, line_of([:nana, :yusuf, :bruno]))
  expect log.judge(2001, 3) == :settling
}

test "a line that had to wait is bailed dry, but only until the water comes back" {
  var line = Line(), log = Logbook()
  line.join(line_of([:bruno]).walkers[0], 0)
  for tick in 1..=150 {
    events = line.tick()
    log.record(tick, line, events)
  }

  expect log.judge(151, 1) == :dry and log.judge(400, 1) == :solo
  line.leak(20_000)
  log.record(151, line, [])
  expect log.judge(151, 1) == :solo
}
