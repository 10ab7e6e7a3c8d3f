// What has happened in one room, and then the badge that says how its line is doing now. How it
// ended up is in verdict.stet.
import ./bathers { Bather }
import ./line { Event, Line }
import ./pace { bucket_size, ticks_per_second }

pub const ticks_per_sample = 5

pub table Mood | label: Str {
  empty        | "Nobody here"
  solo         | "Going it alone"
  dry          | "All dry"
  settling     | "Settling"
  rhythm       | "In rhythm"
  chaos        | "Chaos"
}

pub data Handover { tick: Int, pair: Int, at: Int }
pub data Mishap { tick: Int, at: Int }
pub data Footprint { bather: Bather, at: Int, is_jostling: Bool }
pub data Sample { tick: Int, flood: Int, mood: Mood, footprints: List<Footprint> }

pub type Logbook {
  pub readonly samples: List<Sample> = [],
  pub readonly handovers: List<Handover> = [],
  pub readonly bumps: List<Mishap> = [],
  pub readonly slips: List<Mishap> = [],
  pub readonly peak: Int = 0,
  // The ticks at which someone joined or left.
  pub readonly changes: List<Int> = [],
  // The ticks at which someone who was alone in the room tipped a bucket.
  pub readonly lone_tips: List<Int> = [],
  // When the line last stood waiting for water.
  last_wait: Int? = none,
  pub readonly is_shallow: Bool = true,
  pub readonly latest_tick: Int = 0,
}

pub fn Logbook.new() -> Logbook { Logbook {} }

// Recording

// Whoever left may have dropped their water, so the flood is read again.
pub fn Logbook.note_change(edit self, tick: Int, line: Line) {
  @changes.push(tick)
  @note_flood(line.flood)
}

fn Logbook.note_flood(edit self, flood: Int) {
  claim @peak == max(old @peak, flood)

  @peak = max(@peak, flood)
  @is_shallow = flood < 2 * bucket_size
}

pub fn Logbook.record(edit self, tick: Int, line: Line, events: [Event]) {
  claim @peak == max(old @peak, line.flood)

  // The chart never shows a steadily bunched line as settling or in rhythm.
  claim if tick % ticks_per_sample == 0 and @is_steadily_bunched(tick) {
    @samples.last() is some(sample) and sample.mood is not :settling | :rhythm
  }

  for event in events {
    match event {
      :handover(pair, at) => @handovers.push(Handover { tick, pair, at })
      :bump(at) => @bumps.push(Mishap { tick, at })
      :slip(at) => @slips.push(Mishap { tick, at })
      :tip => if line.walkers.size == 1 { @lone_tips.push(tick) }
      :dip => {}
    }
  }

  @latest_tick = tick
  @note_flood(line.flood)
  if line.is_waiting_for_water() { @last_wait = tick }
  if tick % ticks_per_sample == 0 {
    footprints = footprints_of(line)
    mood = @judge(tick, line.walkers.size, uncharted: footprints)
    @samples.push(Sample { tick, flood: line.flood, mood, footprints })
  }
}

fn footprints_of(line: Line) -> List<Footprint> {
  List.filled_by(line.walkers.size, place => Footprint {
    bather: line.walkers[place].bather,
    at: line.walkers[place].at,
    is_jostling: line.is_jostling(place),
  })
}

pub fn Logbook.seconds_in(self, mood: Mood) -> Int {
  @samples.count(sample => sample.mood == mood) * ticks_per_sample / ticks_per_second
}

// The badge

// A pair's swing is how far apart some of its handover points lie, in millimeters.
const widest_steady_swing = 1000
const narrowest_wild_swing = 1500

// Bumps and bunching count against a line for this long.
const trouble_memory = 15 * ticks_per_second
const chaotic_bunching = 3 * ticks_per_second
const wait_memory = 5 * ticks_per_second

// A line is judged only by what it has done since it last changed or had to wait. A sample's own
// bunching counts toward its mood, so one that's being taken passes its footprints as `uncharted`.
pub fn Logbook.judge(self, tick: Int, people: Size, uncharted: [Footprint] = []) -> Mood {
  if people == 0 { return :empty }
  if @is_dry(tick) { return :dry }
  if people == 1 { return :solo }

  since = max(@changes.last() else 0, @last_wait else 0)
  forgotten = max(since, tick - trouble_memory)
  recent_bumps = @bumps.count(bump => bump.tick > forgotten)
  var bunched_samples = @samples.count(it => it.tick > forgotten and is_bunched(it.footprints))
  if tick > forgotten and is_bunched(uncharted) { bunched_samples += 1 }
  pairs = List.filled_by(people - 1, pair => @points(pair, since))

  if bunched_samples * ticks_per_sample >= chaotic_bunching { return :chaos }
  if recent_bumps >= 2 or pairs.any(is_wild) { return :chaos }
  if recent_bumps == 0 and pairs.all(is_steady) { :rhythm } else { :settling }
}

pub fn Logbook.is_dry(self, tick: Int) -> Bool {
  @is_shallow and @last_wait is some(waited) and tick - waited < wait_memory
}

fn is_bunched(footprints: [Footprint]) -> Bool { footprints.any(step => step.is_jostling) }

// The chart marks bunching in 30 tenths of the last 15 seconds, since the line changed or waited.
pub spec fn Logbook.is_steadily_bunched(self, tick: Int) -> Bool {
  30 <= @samples.count(
    sample => tick - sample.tick < 15 * ticks_per_second
      and sample.tick > (@changes.last() else 0)
      and sample.tick > (@last_wait else 0)
      and any step in sample.footprints { step.is_jostling }
  )
}

fn Logbook.points(self, pair: Int, since: Int) -> List<Int> {
  @handovers
    .filter(handover => handover.pair == pair and handover.tick > since)
    .map(handover => handover.at)
}

fn is_steady(points: [Int]) -> Bool {
  points.size >= 3 and swing(points[points.size - 3..]) <= widest_steady_swing
}

// Every line swings widely at first. It's wild if four more handovers haven't cut that by a third.
fn is_wild(points: [Int]) -> Bool {
  if points.size < 8 { return false }
  earlier = swing(points[points.size - 8..points.size - 4])
  latest = swing(points[points.size - 4..])
  latest >= narrowest_wild_swing and latest * 3 > earlier * 2
}

fn swing(points: [Int]) -> Int { (points.max() else 0) - (points.min() else 0) }
