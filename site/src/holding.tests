// What holding someone stops, and that it changes nothing else. Where they land once they're
// carried somewhere is in dropping.tests.
import test_tabs { BrowserTab, css, role, wait }
import ./helpers {
  Hand, Way, carry_along, carry_to, carry_to_bench, choose_night, go_to_shelf, names_in, open_game,
  open_night, pick_up, picture, pixel_at, release, send, slide_to, tag,
}

with test_tabs

test "time stands still while a tag is held, and Escape puts it back" {
  tab = open_game()
  tab.click("Start")
  wait(2500ms)
  pick_up(tab, "Bruno", :tag)
  carry_to_bench(tab)
  wait(5s)
  expect tab.texts(role(:timer)) == ["0:58"]
  tab.press("escape")
  tab.pointer_up()
  wait(2s)
  expect names_in(tab, "Plunge Pool") == ["Bruno", "Yusuf", "Nana"]
  expect tab.texts(role(:timer)) == ["0:56"]
}

test "a tag that's pressed stops time only once it lifts, and letting go there is no move" {
  set_time_limit(120s)
  tab = open_game()
  tab.click("Start")
  wait(2400ms)
  expect tab.texts(role(:timer)) == ["0:58"]
  pick_up(tab, "Yusuf", :tag)
  wait(5s)
  expect tab.texts(role(:timer)) == ["0:53"] and tab.count(css(".dangling")) == 0

  carry_to(tab, tag("Yusuf"), 16.0 + 6.0, 16.0)
  wait(5s)
  expect tab.texts(role(:timer)) == ["0:53"] and tab.count(css(".dangling")) == 1

  release(tab)
  expect names_in(tab, "Plunge Pool") == ["Bruno", "Yusuf", "Nana"] and tab.is_disabled("Undo")
  wait(2s)
  expect tab.texts(role(:timer)) == ["0:51"]
}

test "a bather in the picture stops time from the press" {
  tab = open_game()
  pick_up(tab, "Yusuf", :body(4000.0))
  tab.press("p")
  wait(5s)
  expect tab.texts(css(".clock, .start")) == ["1:00", "Pause"] and tab.count(css(".dangling")) == 0
}

test "time stands still while a tag waits to be put down" {
  tab = open_game()
  pick_up(tab, "Yusuf", each(Way.tap, :keys))
  tab.press("p")
  wait(5s)
  expect tab.texts(css(".clock, .start")) == ["1:00", "Pause"]
  tab.press("escape")
  wait(2500ms)
  expect tab.texts(role(:timer)) == ["0:58"]
}

test "time stands still while a bather is held, and goes on after an interrupted touch" {
  tab = open_game()
  pick_up(tab, "Yusuf", :body(4000.0), hand: :finger)
  carry_along(tab, "Plunge Pool", 7900.0, hand: :finger)
  tab.press_in("Start", "enter")
  wait(3s)
  expect tab.texts(role(:timer)) == ["1:00"] and tab.count(css(".dangling")) == 1
  tab.cancel_touch()
  wait(2500ms)
  expect tab.texts(role(:timer)) == ["0:58"]
  expect names_in(tab, "Plunge Pool") == ["Bruno", "Yusuf", "Nana"]
}

test "changing night with a bather in the air leaves nobody dangling, and the clock free" {
  tab = open_game()
  pick_up(tab, "Nana", :body(6667.0))
  carry_along(tab, "Plunge Pool", 2000.0)
  tab.press_in(css("[role=tab][aria-selected=true]"), "right")
  tab.pointer_up()
  tab.press("p")
  wait(2500ms)
  expect tab.count(css(".dangling")) == 0 and tab.texts(role(:timer)) == ["1:18"]
  expect names_in(tab, "Plunge Pool") == ["Greta", "Pip"]
}

test "changing night with a tag in the air doesn't leave the clock stopped" {
  tab = open_game()
  pick_up(tab, "Nana", :keys)
  choose_night(tab, 2)
  tab.press("p")
  wait(2500ms)
  expect tab.texts(role(:timer)) == ["1:18"]
}

test "going to the shelf with a tag in the air doesn't leave the clock stopped" {
  tab = open_game()
  pick_up(tab, "Nana", :keys)
  go_to_shelf(tab)
  choose_night(tab, 1)
  tab.press("p")
  wait(2500ms)
  expect tab.texts(role(:timer)) == ["0:58"]
}

// Night 5, paused at 3 s, with these people in the Plunge Pool.
fn open_paused(line: [Str], hand: Hand) -> BrowserTab {
  tab = open_night(5, hand: hand)
  send(tab, line, "Plunge Pool")
  tab.click("Start")
  wait(3200ms)
  tab.click("Pause")
  expect tab.texts(css(".clock")) == ["1:57"]
  tab
}

fn readings(tab: BrowserTab) -> List<Text> { tab.texts(css(".room h2, .tags .name, .flood")) }

test "holding a tag in a line that wraps leaves the line and its water alone" {
  set_time_limit(120s)
  line = ["Pip", "Nana", "Otto", "Mabel"]
  tab = open_paused(line, :finger)
  tab.resize(each(360, 375, 390, 412), 800)
  tab.scroll_by(css(".controls"), 0.0, 200.0)
  before = readings(tab)
  for name in line {
    for slide in [0.0, -5.0, 5.0] {
      box = tab.bounding_box(tag(name))
      pick_up(tab, name, :tag, hand: :finger)
      expect tab.count(css(".is-offered")) > 0
      if slide != 0.0 {
        slide_to(tab, box.x + 16.0 + slide, box.y + 16.0, hand: :finger)
      }

      release(tab, hand: :finger)
      expect readings(tab) == before and tab.is_disabled("Undo")
    }
  }
}

test "holding a tag on a phone's bench leaves it there" {
  tab = open_night(2, hand: :finger)
  tab.resize(360, 800)
  pick_up(tab, "Otto", :tag, hand: :finger)
  expect tab.count(css(".is-offered")) > 0
  release(tab, hand: :finger)
  expect names_in(tab, "The bench") == ["Otto", "Yusuf", "Bruno"]
  expect names_in(tab, "Steam Room").is_empty()
}

// Scrolls the page until this point of a target is at this height in the window, and presses it.
// Returns where that is.
fn press_at_height(tab: BrowserTab, target: Str, point: (F64, F64), height: F64) -> (F64, F64) {
  tab.scroll_by(css(".controls"), 0.0, -2000.0)
  tab.scroll_by(css(".controls"), 0.0, tab.bounding_box(target).y + point.1 - height)
  tab.point_at(target, point.0, point.1)

  // A handle shrinks a little while it's pressed, so it's measured first.
  box = tab.bounding_box(target)
  expect (box.y + point.1 - height).abs() < 1.0
  tab.pointer_down()
  (box.x + point.0, box.y + point.1)
}

// Five stand in the third room, and their tags take two rows on a phone.
fn open_crowd(width: Int, height: Int) -> BrowserTab {
  tab = open_night(5)
  send(tab, ["Pip", "Nana", "Otto", "Mabel", "Inès"], "Cedar Sauna")
  tab.press("p")
  tab.press("p")
  tab.resize(width, height)
  tab
}

test "letting go within 8 px of a press is no move, even at the edge of something else" {
  set_time_limit(120s)
  (width, height) = each((360, 800), (1240, 370))
  tab = open_crowd(width, height)
  before = readings(tab)

  // A phone's bench covers the rooms, and a tag near the foot of a window scrolls it.
  var edge = F64(height)
  var presses: List<(Text, (F64, F64))> = [
    (tag("Otto"), (16.0, 30.0)), ("Move Mabel", (12.0, 30.0)),
  ]
  if width == 360 {
    edge = tab.bounding_box(css(".bench")).y
    presses.push((picture("Cedar Sauna"), pixel_at(tab, "Cedar Sauna", 4000.0, 40.0)))
  }

  for (target, point) in presses {
    for (across, down) in [(0.0, 7.9), (-7.9, 0.0), (5.5, 5.5)] {
      (x, y) = press_at_height(tab, target, point, edge - 3.0)
      rooms = tab.bounding_box(css(".rooms"))
      slide_to(tab, x + across, min(y + down, F64(height) - 1.0))
      wait(1s)
      expect tab.bounding_box(css(".rooms")) == rooms
      release(tab)
      expect readings(tab) == before and tab.is_disabled("Undo")

      // Nor does it count as a click, which would leave the tag waiting to be put down.
      expect tab.count(css(".is-offered")) == 0
    }
  }
}

test "letting go 9 px from a press is a move, unless the pointer comes back" {
  set_time_limit(120s)
  tab = open_crowd(360, 800)
  edge = tab.bounding_box(css(".bench")).y
  for (last, place) in [(6.0, "Cedar Sauna"), (9.0, "The bench")] {
    (x, y) = press_at_height(tab, tag("Otto"), (16.0, 16.0), edge - 3.0)
    for down in [40.0, last] { slide_to(tab, x, y + down) }
    release(tab)
    expect names_in(tab, place).has("Otto")
  }
}

test "if the page is scrolled under a finger that stays still, the drop goes to what's there now" {
  set_time_limit(120s)
  tab = open_crowd(360, 800)
  tab.scroll_by(css(".controls"), 0.0, 2000.0)
  room = tab.bounding_box(css("#room-2"))
  pick_up(tab, "Otto", :body(4000.0), hand: :finger)
  tab.scroll_by(css(".controls"), 0.0, tab.bounding_box(css("#room-1")).y - room.y)
  release(tab, hand: :finger)
  expect names_in(tab, "Steam Room") == ["Otto"]
}
