import random
import ./design { Course, Design, Plumbing, burst, one_pipe }
import ./line { Line, line_of }
import ./logbook { log_of }
import ./shift { Shift }

test "slowest first settles into rhythm, and fastest first falls into chaos" {
  expect verdict_on(log_of([:nana, :yusuf, :bruno], 40)) is :rhythm(_)
  expect verdict_on(log_of([:bruno, :yusuf, :nana], 40)) is :chaos(_)
  expect verdict_on(log_of([:bruno, :nana, :yusuf], 40)) is :chaos(_)
}

test "the verdict on a room with one bather or none is neither rhythm nor chaos" {
  expect verdict_on(log_of([], 5)) == :nobody_came
  expect verdict_on(log_of([:bruno], 5)) == :lone_carrier
  expect verdict_on(Logbook()) == :nobody_came
}

test "a line that's disbanded keeps the verdict that it earned" {
  var log = log_of([:nana, :yusuf, :bruno], 40)
  log.record(2005, Line(), [])
  expect log.samples.last()?.mood == some(:empty) and verdict_on(log) is :rhythm(_)
}

test "chaos is forgiven once a changed line has passed on three buckets" {
  var log = log_of([:bruno, :yusuf, :nana], 40), line = line_of([:nana, :yusuf, :bruno])
  log.note_change(2000, line)
  for (tick, verdict) in [(2100, Mood.chaos), (2200, :chaos), (2300, :settling)] {
    log.record(tick, line, [:handover(pair: 0, at: 1000)])
    log.record(tick + 5, Line(), [])
    expect mood_of(verdict_on(log)) == verdict
  }
}

// This watches a drawn night from outside the logbook, to say what the report may make of the first
// room.
data Watch {
  // The last rhythm or chaos that the chart shows, and what has happened since.
  judged: Mood? = none,
  has_bailed_alone: Bool = false,
  handovers: Int = 0,
  // Buckets tipped by someone alone, since anyone last came or went.
  lone_tips: Int = 0,
}

const crew: List<Bather> = [:pip, :yusuf, :bruno]

// The first room may run dry or overflow, and a second may end the night at any tick.
fn draw_night(edit rng: random.Rng) -> Shift {
  design = one_pipe(crew, 500 + 100 * rng.below(14), 30 + rng.below(61), 90)
  steam = Plumbing {
    room: :steam,
    bursts: [burst(20 + rng.below(65), 90, 500 + 100 * rng.below(30))],
  }

  course = Course { ..design.course, rooms: design.course.rooms + [steam] }
  var shift = Shift(:own(Design { ..design, course })), line = crew
  rng.shuffle(edit line)
  shift.line_up([line[..2].list()])
  shift
}

fn watch_night(seed: Int) -> (Shift, Watch) {
  var rng = random.new(seed)
  var shift = draw_night(edit rng), watch = Watch {}
  while shift.ending is none {
    if rng.below(500) == 0 {
      line = shift.lines()[0]
      _ = shift.move(
        crew[rng.below(3)],
        if rng.below(3) == 0 { :room(0) } else { :bench },
        rng.below(3),
      )
      if shift.lines()[0] != line { watch.lone_tips = 0 }
      if rng.below(5) == 0 and shift.lines()[0] != line { _ = shift.undo() }
    }

    for happening in shift.advance().filter(it => it.room == 0) {
      if happening.event is :handover(_, _) { watch.handovers += 1 }
      if happening.event is :tip and shift.lines()[0].size == 1 { watch.lone_tips += 1 }
    }

    if watch.lone_tips >= 3 { watch.has_bailed_alone = true }
    if shift.tick % 5 == 0 and shift.mood(0) is :rhythm | :chaos {
      watch = Watch { judged: shift.mood(0) }
    }
  }

  (shift, watch)
}

// Returns which rule gave the verdict.
fn expect_a_fair_verdict(seed: Int) -> Text {
  (shift, watch) = watch_night(seed)
  verdict = mood_of(verdict_on(shift.logs[0]))
  if watch.lone_tips >= 3 and shift.mood(0) == :solo {
    expect verdict == :solo
    return "alone after {watch.judged?.name else "nothing"}"
  }

  if shift.logs[0].samples.last()?.mood is some(:settling) {
    expect verdict == :settling
    return "settling"
  }

  if watch.judged is some(:rhythm) {
    expect verdict == :rhythm
    return if watch.has_bailed_alone { "rhythm, then mopped up" } else { "rhythm" }
  }

  if watch.judged is some(:chaos) and watch.has_bailed_alone {
    expect verdict is not :chaos | :rhythm
    return "chaos, forgiven"
  }

  if watch.judged is some(:chaos) and watch.handovers < 3 {
    expect verdict == :chaos
    return "chaos"
  }

  "other"
}

test "a lone carrier is never judged by an earlier line, and no other line loses its verdict" {
  set_time_limit(120s)
  met = Set.of(List.filled_by(300, seed => expect_a_fair_verdict(seed)))
  rules = [
    "alone after chaos",
    "alone after rhythm",
    "rhythm, then mopped up",
    "chaos, forgiven",
    "chaos",
  ]
  expect rules.filter(rule => not met.has(rule)).is_empty()
}
