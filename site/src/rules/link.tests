import ./design { Name, broken_nights, full_house, twin_taps, twin_taps_json }

pub fn fragment_holding(text: Str) -> Text { "night={codec.base64_url(text)}" }

test "a link gives its night, and no part of one gives any" {
  name = each("T", "Tw", "Twi", `Prim & <b>"Inès"</b> #1? 50%+`, `\ 🛁  /`)
  night = Design { ..each(twin_taps(), full_house(12_000)), name }
  fragment = fragment_for(night)
  expect night_in(fragment) == night
  for size in 0..fragment.size { expect night_in(fragment[..size]) is none }
}

test "a link gives its night, whatever that night is called" (typed: Text) {
  night = Design { ..twin_taps(), name: Name.of(typed) else return }
  expect night_in(fragment_for(night)) == night
}

test "a well-formed link gives no night if that would break a limit" {
  expect night_in(fragment_holding(twin_taps_json)) == twin_taps()
  expect broken_nights().filter(text => night_in(fragment_holding(text)) is not none) == []
}
