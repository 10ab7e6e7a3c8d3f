// How the page puts numbers and states into words.
import ./rules/shift { Pipe, brim, three_star_mark, two_star_mark }

pub fn liters(milliliters: Int) -> Text { "{whole_liters(milliliters).with_commas()} L" }

fn whole_liters(milliliters: Int) -> Int {
  // The figure that a player reads is on the same side of every mark as the water is.
  spec shown = result * 1000
  claim (shown - milliliters).abs() < 1000
  claim (shown <= three_star_mark) == (milliliters <= three_star_mark)
  claim (shown <= two_star_mark) == (milliliters <= two_star_mark)
  claim (shown < brim) == (milliliters < brim)

  rounded_up = milliliters.ceil_div(1000)
  if milliliters < brim { min(rounded_up, brim / 1000 - 1) } else { rounded_up }
}

pub fn flow(milliliters: Int) -> Text { "{(F64(milliliters) / 1000.0).to_fixed(1)} L/s" }

pub fn meters(millimeters: Int) -> Text { "{(F64(millimeters) / 1000.0).to_fixed(1)} m" }

pub fn stars(count: Int) -> Text { "★".repeat(count) + "☆".repeat(3 - count) }

pub fn list(items: [Text]) -> Text {
  if items.size < 2 { return items.join("") }
  "{items[..items.size - 1].join(", ")} and {items[items.size - 1]}"
}

pub fn clock(seconds: Int) -> Text { "{seconds / 60}:{(seconds % 60).zero_pad(2)}" }

pub fn pipe_news(pipe: Pipe) -> Text {
  match pipe {
    :sound(bursts_in, rate) => "Bursts in {bursts_in} s, at {flow(rate)}"
    :burst(rate, none) => "Leaking {flow(rate)}"
    :burst(rate, some(wait)) => "Leaking {flow(rate)} for {wait} s"
    :mended => "Pipe mended"
  }
}
