import test_tabs { BoundingBox, BrowserTab, css, role, wait }
import ./helpers { choose_night, is_inside, names_in, open_game, picture, pixel_at }

with test_tabs

const window = BoundingBox { x: 0.0, y: 0.0, width: 844.0, height: 390.0 }

fn open_sideways(night: Int) -> BrowserTab {
  tab = open_game()
  tab.resize(844, 390)
  choose_night(tab, night)
  tab
}

fn section(place: Str) -> Text { css("section[aria-label='{place}']") }

fn tap_across(tab: BrowserTab, name: Str, place: Str) {
  tab.tap("Move {name}")
  wait(400ms)
  tab.tap(section(place))
  wait(400ms)
  expect names_in(tab, place).has(name)
}

fn expect_in_full_view(tab: BrowserTab, target: Str) {
  box = tab.bounding_box(target)
  expect is_inside(box, window)

  // Pointing fails if something else is in the way, and scrolls if the point is out of sight.
  for (across, down) in [(0.5, 0.01), (0.5, 0.99), (0.01, 0.5), (0.99, 0.5)] {
    tab.point_at(target, box.width * across, box.height * down)
    expect tab.bounding_box(target) == box
  }
}

test "a sideways phone shows the clock, Pause and a whole room, and taps reach the last room" {
  set_time_limit(120s)
  tab = open_sideways(5)
  for name in ["Pip", "Dara"] { tap_across(tab, name, "Plunge Pool") }
  tab.tap("Start")
  wait(1s)
  for target in [section("Plunge Pool"), role(:timer), "Pause"] { expect_in_full_view(tab, target) }

  tab.tap("Pause")
  tap_across(tab, "Greta", "Moon Bath")
  expect_in_full_view(tab, section("Moon Bath"))
}

// Turns the wheel over the rooms, and lets the page come to rest.
fn scroll(tab: BrowserTab, pixels: F64) {
  tab.scroll_by(css(".rooms"), 0.0, pixels)
  wait(400ms)
}

// The room that's wholly between the controls and the bottom of the window.
fn room_in_view(tab: BrowserTab) -> Text? {
  controls = tab.bounding_box(css(".controls"))
  room = try tab.bounding_boxes(css(".room"))
    .find_where(box => is_inside(box, window) and box.y >= controls.y + controls.height)

  tab.texts(css(".room h2"))[room]
}

test "Start shows a whole room on every night, however far the page had been scrolled" {
  set_time_limit(300s)
  tab = open_sideways(each(1, 2, 3, 4, 5))
  scroll(tab, each(0.0, 170.0, 2000.0))
  tab.tap("Start")
  wait(400ms)
  room = room_in_view(tab) else panic("no room is wholly in view")
  for target in [section(room), role(:timer), "Pause"] { expect_in_full_view(tab, target) }
}

test "every room scrolls wholly into view, where a finger drags people in and out" {
  set_time_limit(300s)
  tab = open_sideways(each(2, 5))
  for room in tab.texts(css(".room h2")) {
    expect room_in_view(tab) == room
    expect_in_full_view(tab, section(room))
    for place in [room, "The bench"] {
      tab.finger_down("Move Otto", 10.0, 10.0)
      tab.finger_move(section(place), 100.0, 90.0)
      wait(400ms)
      tab.finger_up()
      wait(400ms)
      expect names_in(tab, place).has("Otto")
    }

    scroll(tab, 250.0)
  }
}

test "taps take people between the bench and every room, and a full line still fits" {
  set_time_limit(300s)
  tab = open_sideways(5)
  for room in tab.texts(css(".room h2")) {
    for place in [room, "The bench"] { tap_across(tab, "Pip", place) }
  }

  for name in names_in(tab, "The bench") { tap_across(tab, name, "Cedar Sauna") }
  expect_in_full_view(tab, section("Cedar Sauna"))
}

test "a bather who's dropped on the tabs doesn't land in the room that's scrolled behind them" {
  tab = open_sideways(2)
  tap_across(tab, "Bruno", "Steam Room")
  (x, y) = pixel_at(tab, "Steam Room", 4000.0, 40.0)
  tab.point_at(picture("Steam Room"), x, y)
  tab.pointer_down()
  tab.point_at(css("[role=tablist]"), 20.0, 20.0)
  expect tab.count(css(".dangling")) == 1
  tab.pointer_up()
  expect names_in(tab, "Steam Room") == ["Bruno"]
}
