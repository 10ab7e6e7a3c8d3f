import ./bathers { Bather }
import ./pace { ticks_per_second }

// A line of these bathers, with plenty to bail. Their buckets are numbered from 0.
pub fn line_of(bathers: [Bather]) -> Line {
  var line = Line()
  line.leak(5_000_000)
  for place, bather in bathers {
    line.join(Walker { bather, bucket: Bucket { number: place } }, place)
  }

  line
}

pub fn run(edit line: Line, seconds: Int) -> List<Event> {
  var events = List<Event>()
  for _ in 0..seconds * ticks_per_second { events.append(line.tick()) }
  events
}

fn handover_points(events: [Event], wanted: Int) -> List<Int> {
  events.filter_map(event => match event {
    :handover(pair, at) if pair == wanted => some(at)
    else => none
  })
}

test "a line with nobody in it bails nothing" {
  var line = line_of([])
  expect run(edit line, 1).is_empty() and line.bailed == 0
}

test "someone alone carries each bucket the whole way" {
  var line = line_of([:bruno])

  // He joins halfway along for 30 ticks, and goes back 4000 mm in 59 strides of 68. Then he dips
  // for 20 ticks, and carries 8000 mm in 191 strides of 42.
  for _ in 0..30 + 59 + 20 + 190 { _ = line.tick() }
  expect line.bailed == 0
  expect line.tick() == [:tip]
  expect line.bailed == 10_000 and line.flood == 4_990_000
}

test "the first in line waits until there's a bucketful" {
  var line = Line()
  line.join(Walker { bather: :bruno, bucket: Bucket { number: 0 } }, 0)
  line.leak(9999)
  expect run(edit line, 5).is_empty()
  line.leak(1)
  expect line.tick() == [:dip] and line.flood == 0
}

test "a handover gives the full bucket to the one ahead, and the empty one back" {
  var line = line_of([:otto, :bruno])
  while handover_points(line.tick(), 0).is_empty() {}
  expect line.walkers.map(w => w.bucket)
    == [Bucket { number: 1 }, Bucket { number: 0, water: 10_000 }]
  expect line.walkers[1].at - line.walkers[0].at == reach
}

test "slowest first, two people find the point where their round trips take equally long" {
  var line = line_of([:otto, :bruno])
  points = handover_points(run(edit line, 90), 0)

  // Otto's strides are 19 mm out and 59 back, and Bruno's are 42 and 68. They share 7400 mm, and
  // x/19 + x/59 = (7400 - x)/42 + (7400 - x)/68 at x = 2637. Their hands meet 300 mm beyond that.
  for point in points[points.size - 3..] { expect (point - 2937).abs() < 60 }
}

test "the same people bail much less with the slowest at the drain" {
  var sorted = line_of([:nana, :yusuf, :bruno]), backward = line_of([:bruno, :yusuf, :nana])
  _ = run(edit sorted, 120)
  _ = run(edit backward, 120)
  expect backward.bailed * 100 < sorted.bailed * 80
}

test "people shuffle along to let a newcomer in" {
  var line = line_of([:pip, :nana, :otto, :mabel, :yusuf])
  expect line.walkers.map(w => w.at) == [4000, 6000, 6800, 7400, 8000]
}

fn is_mishap(event: Event) -> Bool { event is :bump(_) | :slip(_) }

test "a line that's in order stops spilling, and a backward one never does" {
  var sorted = line_of([:nana, :yusuf, :bruno]), backward = line_of([:bruno, :yusuf, :nana])
  _ = run(edit sorted, 30)
  _ = run(edit backward, 30)
  expect not run(edit sorted, 30).any(is_mishap) and sorted.floor.water() == 0
  expect run(edit backward, 30).any(is_mishap)
}

test "a bump spills 700 ml, and treading on someone's heels keeps on spilling" {
  var line = line_of([:bruno, :pip])
  loop {
    before = line.walkers[0].bucket.water
    if line.tick().any(is_mishap) {
      expect line.walkers[0].bucket.water == before - 700
      _ = line.tick()
      expect line.walkers[0].bucket.water == before - 714
      return
    }
  }
}

test "a carrier falls on a long wet stretch, and delivers what's left" {
  var line = line_of([:bruno]), events = List<Event>()
  while line.bailed == 0 {
    for at in [2000, 2500, 3000] { line.drip(at, 100) }
    events.append(line.tick())
  }

  [:dip, :slip(at), :tip] = events else panic("he should fall just once")
  expect 3300 <= at < 3400 and line.bailed == 7000
}

test "a short puddle slows a carrier without bringing them down" {
  var line = line_of([:bruno]), ticks = 0
  while line.bailed == 0 {
    line.drip(2000, 100)
    _ = line.tick()
    ticks += 1
  }

  // On a dry floor it takes him 300 ticks, of which 19 are on that tile.
  expect line.bailed == 10_000 and 315 <= ticks <= 321
}

test "someone who leaves with a full bucket wets the floor, and nothing is bailed" {
  var line = line_of([:bruno])
  _ = run(edit line, 3)
  at = line.walkers[0].at
  expect line.leave(0).bucket == Bucket { number: 0, water: 0 }
  expect line.floor.wetness(at) == 100 and line.bailed == 0
  expect line.flood + line.floor.water() == 5_000_000
}

test "someone gets their old spot back just when it's 60 cm clear of both neighbors" {
  // The others stand at 4000 and 6000.
  (place, at, spots) = each(
    (1, 4600, [4000, 4600, 6000]),
    (1, 5400, [4000, 5400, 6000]),
    (1, 4599, [4000, 5000, 6000]),
    (1, 5401, [4000, 5000, 6000]),
    (1, 3000, [4000, 5000, 6000]),
    (1, 7000, [4000, 5000, 6000]),
    (0, 0, [0, 4000, 6000]),
    (0, 3401, [2000, 4000, 6000]),
    (2, 8000, [4000, 6000, 8000]),
    (2, 6599, [4000, 6000, 7000]),
  )

  var line = line_of([:nana, :bruno])
  line.rejoin(Walker { bather: :yusuf, bucket: Bucket { number: 2 } }, place, at, 0)
  expect line.walkers.map(w => w.at) == spots[..]
  expect line.walkers[place].bather == :yusuf and line.walkers[place].busy_ticks == 30
}

test "dropped water comes back off its tile, then out of the flood, and from nowhere else" {
  (dropped, flood, after) = each(
    (10_000, 20_000, (10_000, 0, 11_000)),
    (400, 20_000, (400, 600, 20_000)),
    (10_000, 2500, (3500, 0, 0)),
    (0, 20_000, (0, 1000, 20_000)),
  )

  // Bruno now stands on the spot, so Yusuf steps in on another tile, which is wet too.
  var line = Line()
  line.join(Walker { bather: :bruno, bucket: Bucket { number: 0 } }, 0)
  line.leak(flood)
  for at in [2000, 4000] { line.drip(at, 1000) }
  line.rejoin(Walker { bather: :yusuf, bucket: Bucket { number: 1 } }, 0, 4000, dropped)
  expect (Int(line.walkers[0].bucket.water), line.floor.puddles[8], line.flood) == after
  expect line.walkers[0].at == 2000 and line.floor.puddles[4] == 1000
}

test "no order of any people jams a line for good" (bathers: List<Bather>) {
  if bathers.is_empty() { return }
  var line = line_of(bathers[..min(bathers.size, longest_line - 1)])
  _ = run(edit line, 10)
  expect run(edit line, 60).has(:tip)
}

fn flow_of(bathers: [Bather]) -> Int {
  var line = line_of(bathers)
  _ = run(edit line, 200)
  line.bailed / 200
}

test "the page's rule of thumb holds: each bails about 0.5 to 1.5 liters a second, and it adds up" {
  expect 400 <= flow_of([:pip]) <= 600 and 1400 <= flow_of([:bruno]) <= 1600
  apart = flow_of([:nana]) + flow_of([:yusuf]) + flow_of([:bruno])
  expect (flow_of([:nana, :yusuf, :bruno]) - apart).abs() * 10 < apart
}
