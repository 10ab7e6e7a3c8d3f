// The bursts and arrivals of a night that's being edited. It leaves out any that can't be read yet.
import ./rules/design { latest_closing }
import ./rules/draft { Draft, flow_in, second_in }
import ./wording

data Arrival { key second: Int, names: List<Text> }

fn arrivals_in(draft: Draft) -> List<Arrival> {
  var names = Map<Int, List<Text>>()
  for regular in draft.regulars.filter(it => it.comes) {
    second = second_in(regular.arrives) else continue
    names.get_or_insert(second, []).push(regular.bather.title)
  }

  names
    .map((second, names_then) => Arrival { second, names: names_then })
    .sorted_by(it => it.second)
}

pub view Timeline(draft: Draft) {
  live closing = draft.closing_time() else latest_closing
  live arrivals = arrivals_in(draft)

  fn percent(seconds: Int) -> F64 { 100.0 * F64(seconds) / F64(@closing) }

  <figure class="timeline" aria-label="Timeline">
    for room in draft.rooms {
      <span>{room.room.title}</span>
      <div class="lane">
        for i, burst in room.bursts key i {
          (from, until) = burst.span() else continue
          if until <= from { continue }
          <span
            class="bar"
            role="img"
            aria-label="{room.room.title} leaks from {from} to {until} s"
            style.left="{percent(from)}%"
            style.width="{percent(until - from)}%"
          >
            if flow_in(burst.rate) is some(flow) { {wording.flow(flow)} }
          </span>
        }
      </div>
    }
    <span>"Arrivals"</span>
    <div class="lane" aria-hidden="true">
      for arrival in @arrivals if arrival.second <= @closing {
        <span class="arrival" style.left="{percent(arrival.second)}%">{arrival.names.size}</span>
      }
    </div>
    <div class="axis"><span>"0 s"</span><span>"{@closing} s"</span></div>
    <figcaption>
      for arrival in @arrivals {
        <span><b>"{arrival.second} s"</b>" {arrival.names.join(", ")}"</span>
      }
    </figcaption>
  </figure>
}
