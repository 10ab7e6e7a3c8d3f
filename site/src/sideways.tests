import test_tabs { BoundingBox, BrowserTab, css, role, wait }
import ./helpers { choose_night, is_inside, names_in, open_game }

with test_tabs

const window = BoundingBox { x: 0.0, y: 0.0, width: 844.0, height: 390.0 }

fn open_sideways(night: Int) -> BrowserTab {
  tab = open_game()
  tab.resize(844, 390)
  choose_night(tab, night)
  tab
}

fn section(place: Str) -> Text { css("section[aria-label='{place}']") }

fn tap_across(tab: BrowserTab, name: Str, place: Str) {
  tab.tap("Move {name}")
  wait(400ms)
  tab.tap(section(place))
  wait(400ms)
  expect names_in(tab, place).has(name)
}

fn expect_in_full_view(tab: BrowserTab, target: Str) {
  box = tab.bounding_box(target)
  expect is_inside(box, window)

  // Pointing fails if something else is in the way, and scrolls if the point is out of sight.
  for (across, down) in [(0.5, 0.01), (0.5, 0.99), (0.01, 0.5), (0.99, 0.5)] {
    tab.point_at(target, box.width * across, box.height * down)
    expect tab.bounding_box(target) == box
  }
}

test "a sideways phone shows the clock, Pause and a whole room, and taps reach the last room" {
  set_time_limit(120s)
  tab = open_sideways(5)
  for name in ["Pip", "Dara"] { tap_across(tab, name, "Plunge Pool") }
  tab.tap("Start")
  wait(1s)
  for target in [section("Plunge Pool"), role(:timer), "Pause"] { expect_in_full_view(tab, target) }

  tab.tap("Pause")
  tap_across(tab, "Greta", "Moon Bath")
  expect_in_full_view(tab, section("Moon Bath"))
}
