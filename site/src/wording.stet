// How the page puts numbers and states into words.
import ./rules/shift { Pipe }

// This rounds up, so that water that's over a mark never reads as being on it.
pub fn liters(milliliters: Int) -> Text { "{milliliters.ceil_div(1000).with_commas()} L" }

pub fn flow(milliliters: Int) -> Text { "{(F64(milliliters) / 1000.0).to_fixed(1)} L/s" }

pub fn meters(millimeters: Int) -> Text { "{(F64(millimeters) / 1000.0).to_fixed(1)} m" }

pub fn stars(count: Int) -> Text { "★".repeat(count) + "☆".repeat(3 - count) }

pub fn list(items: [Text]) -> Text {
  if items.size < 2 { return items.join("") }
  "{items[..items.size - 1].join(", ")} and {items[items.size - 1]}"
}

pub fn clock(seconds: Int) -> Text { "{seconds / 60}:{(seconds % 60).zero_pad(2)}" }

pub fn pipe_news(pipe: Pipe) -> Text {
  match pipe {
    :sound(bursts_in, rate) => "Bursts in {bursts_in} s, at {flow(rate)}"
    :burst(rate, none) => "Leaking {flow(rate)}"
    :burst(rate, some(wait)) => "Leaking {flow(rate)} for {wait} s"
    :mended => "Pipe mended"
  }
}
