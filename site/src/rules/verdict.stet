// How a room's line ended up, which the closing report tells. This only reads the logbook.
import ./bathers { Bather }
import ./logbook { Logbook, Mood, Sample }

// Someone who has tipped this many buckets in one spell alone is a lone carrier.
const lone_buckets = 3

// A line that's only being disbanded doesn't last long enough to pass on this many.
const fresh_start_buckets = 3

// An order and its meeting points are from the flood to the drain.
pub type Verdict =
  | nobody_came
  | deserted
  | dry
  | lone_carrier
  | settling(order: List<Bather>)
  | chaos(order: List<Bather>)
  | rhythm(meeting_points: List<Int>)

pub table mood_of(verdict: Verdict) -> Mood {
  :nobody_came or :deserted => :empty
  :dry                      => :dry
  :lone_carrier             => :solo
  :settling(_)              => :settling
  :chaos(_)                 => :chaos
  :rhythm(_)                => :rhythm
}

// The first of these rules that applies gives the verdict.
pub fn verdict_on(log: Logbook) -> Verdict {
  final = log.samples.last() else return :nobody_came

  // Whoever is still at work at the end is judged by that, and not by an earlier line.
  if ends_with_a_lone_carrier(log) { return :lone_carrier }
  if final.mood == :settling { return as_charted(log, final) }

  // People often leave a room once it's dry, so their line keeps the rhythm or chaos that it
  // earned.
  if last_judged(log) is some(judged) { return as_charted(log, judged) }

  // With no line to judge, it goes by when someone was last there. But people who left a dry room
  // get no credit for it if the water rose after they'd gone.
  attended = log.samples.last_where(sample => sample.mood != :empty) else return :nobody_came
  as_charted(log, if attended.mood == :dry and not log.is_shallow { final } else { attended })
}

// This goes by the last tick and not the last sample, since a night can end between two samples.
fn ends_with_a_lone_carrier(log: Logbook) -> Bool {
  is_lone_spell(log, log.changes.last() else 0) and not log.is_dry(log.latest_tick)
}

// Whether someone tipped enough buckets alone, between a change at this tick and the next one.
fn is_lone_spell(log: Logbook, start: Int) -> Bool {
  end = log.changes.first_where(change => change > start) else log.latest_tick
  log.lone_tips.count(tip => start < tip <= end) >= lone_buckets
}

// The last rhythm or chaos on the chart, unless it's chaos that has been forgiven.
fn last_judged(log: Logbook) -> Sample? {
  judged = try log.samples.last_where(sample => sample.mood is :rhythm | :chaos)
  is_forgiven = judged.mood == :chaos
    and (had_a_lone_carrier_since(log, judged.tick) or had_a_fresh_start_since(log, judged.tick))
  if is_forgiven { none } else { judged }
}

fn had_a_lone_carrier_since(log: Logbook, tick: Int) -> Bool {
  log.changes.any(change => change >= tick and is_lone_spell(log, change))
}

// Whether the line was changed, and then passed on enough buckets from the flood.
fn had_a_fresh_start_since(log: Logbook, tick: Int) -> Bool {
  log.changes.first_where(change => change >= tick) is some(change)
    and log.handovers.count(it => it.pair == 0 and it.tick > change) >= fresh_start_buckets
}

fn as_charted(log: Logbook, sample: Sample) -> Verdict {
  order = sample.footprints.map(footprint => footprint.bather)
  match sample.mood {
    :empty => :deserted
    :dry => :dry
    :solo => :lone_carrier
    :settling => :settling(order: order)
    :chaos => :chaos(order: order)
    :rhythm => :rhythm(meeting_points: meeting_points(log, sample))
  }
}

// Where each pair in the line had last met at that moment.
fn meeting_points(log: Logbook, sample: Sample) -> List<Int> {
  var points = List<Int>()
  for pair in 0..sample.footprints.size - 1 {
    latest = log.handovers.last_where(it => it.pair == pair and it.tick <= sample.tick)
    if latest is some(handover) { points.push(handover.at) }
  }

  points
}
