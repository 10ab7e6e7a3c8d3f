// What the bath attendant has to say about the lines.
import ./rules/bathers { Bather }
import ./rules/logbook { Logbook, Mood }
import ./wording

pub table headline(verdict: Mood) -> Str {
  :rhythm   => "Settled into rhythm"
  :chaos    => "Fell into chaos"
  :settling => "Never quite settled"
  :dry      => "Kept it dry"
  :solo     => "A lone carrier"
  :empty    => "No line formed"
}

pub fn on_line(log: Logbook) -> Text {
  sample = log.last_word() else return "Nobody came."
  order = sample.footprints.map(footprint => footprint.bather)
  match sample.mood {
    :rhythm => {
      points = wording.list(log.meeting_points(sample).map(at => wording.meters(at)))
      "Nobody told them where to stand, and they came to hand over at about {points} from the flood."
    }
    :chaos | :settling => on_order(order)
      else "They were in order, but hadn't steadied. That takes longer on a wet floor, or with people who are close in strength."
    :dry => "They had time to stand and wait for the next bucketful."
    :solo | :empty => "It takes two to make a line."
  }
}

// Names whoever is furthest out of place, and the fastest person who's stuck behind them.
fn on_order(order: [Bather]) -> Text? {
  pairs = List.filled_by(order.size, place => (order[place], fastest_of(order[..place + 1])))
  (slow, fast) = try pairs.max_by(((ahead, behind)) => behind.strength - ahead.strength)
  if slow == fast { return none }
  "{fast.title} can't get past {slow.title}, who's slower. Put the slowest at the flood, and the fastest at the drain."
}

fn fastest_of(bathers: [Bather]) -> Bather {
  bathers.max_by(bather => bather.strength) else panic("there's always someone to compare")
}
