// What a phone on its side shows, and that all of it can be reached.
import test_tabs { BoundingBox, BrowserTab, css, role, wait }
import ./helpers {
  carry_to, choose_night, is_inside, release, names_in, open_game, pick_up, section, tap_across,
}

with test_tabs

const window = BoundingBox { x: 0.0, y: 0.0, width: 844.0, height: 390.0 }

fn open_sideways(night: Int) -> BrowserTab {
  tab = open_game()
  tab.resize(844, 390)
  choose_night(tab, night)
  tab
}

fn expect_in_full_view(tab: BrowserTab, target: Str) {
  box = tab.bounding_box(target)
  expect is_inside(box, window)

  // Pointing fails if something else is in the way, and scrolls if the point is out of sight.
  for (across, down) in [(0.5, 0.01), (0.5, 0.99), (0.01, 0.5), (0.99, 0.5)] {
    tab.point_at(target, box.width * across, box.height * down)
    expect tab.bounding_box(target) == box
  }
}

test "a sideways phone shows the clock, Pause and a whole room, and taps reach the last room" {
  set_time_limit(120s)
  tab = open_sideways(5)
  for name in ["Pip", "Dara"] { tap_across(tab, name, "Plunge Pool") }
  tab.tap("Start")
  wait(1s)
  for target in [section("Plunge Pool"), role(:timer), "Pause"] { expect_in_full_view(tab, target) }

  tab.tap("Pause")
  tap_across(tab, "Greta", "Moon Bath")
  expect_in_full_view(tab, section("Moon Bath"))
}

// Turns the wheel over the rooms, and lets the page come to rest.
fn scroll(tab: BrowserTab, pixels: F64) {
  tab.scroll_by(css(".rooms"), 0.0, pixels)
  wait(400ms)
}

// The room that's wholly between the controls and the bottom of the window.
fn room_in_view(tab: BrowserTab) -> Text? {
  controls = tab.bounding_box(css(".controls"))
  room = try tab.bounding_boxes(css(".room"))
    .find_where(box => is_inside(box, window) and box.y >= controls.y + controls.height)

  tab.texts(css(".room h2"))[room]
}

test "Start shows a whole room on every night, however far the page had been scrolled" {
  set_time_limit(300s)
  tab = open_sideways(each(1, 2, 3, 4, 5))
  scroll(tab, each(0.0, 170.0, 2000.0))
  tab.tap("Start")
  wait(400ms)
  room = room_in_view(tab) else panic("no room is wholly in view")
  for target in [section(room), role(:timer), "Pause"] { expect_in_full_view(tab, target) }
}

test "every room scrolls wholly into view, where a finger drags people in and out" {
  set_time_limit(300s)
  tab = open_sideways(each(2, 5))
  for room in tab.texts(css(".room h2")) {
    expect room_in_view(tab) == room
    expect_in_full_view(tab, section(room))
    for place in [room, "The bench"] {
      pick_up(tab, "Otto", :handle, hand: :finger)
      carry_to(tab, section(place), 100.0, 90.0, hand: :finger)
      release(tab, hand: :finger)
      expect names_in(tab, place).has("Otto")
    }

    scroll(tab, 250.0)
  }
}

test "taps take people between the bench and every room, and a full line still fits" {
  set_time_limit(300s)
  tab = open_sideways(5)
  for room in tab.texts(css(".room h2")) {
    for place in [room, "The bench"] { tap_across(tab, "Pip", place) }
  }

  for name in names_in(tab, "The bench") { tap_across(tab, name, "Cedar Sauna") }
  expect_in_full_view(tab, section("Cedar Sauna"))
}
