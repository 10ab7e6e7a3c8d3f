// Holding someone stops time, and changes nothing else.
import test_tabs { BrowserTab, css, wait }
import ./helpers { Hand, names_in, open_night, picture, pixel_at, send, tag }

with test_tabs

// Night 5, paused at 3 s, with these people in the Plunge Pool.
fn open_paused(line: [Str], hand: Hand) -> BrowserTab {
  tab = open_night(5, hand)
  send(tab, line, "Plunge Pool")
  tab.click("Start")
  wait(3200ms)
  tab.click("Pause")
  expect tab.texts(css(".clock")) == ["1:57"]
  tab
}

fn readings(tab: BrowserTab) -> List<Text> { tab.texts(css(".room h2, .tags .name, .flood")) }

test "holding a tag in a line that wraps leaves the line and its water alone" {
  set_time_limit(120s)
  line = ["Pip", "Nana", "Otto", "Mabel"]
  tab = open_paused(line, :finger)
  tab.resize(each(360, 375, 390, 412), 800)
  tab.scroll_by(css(".controls"), 0.0, 200.0)
  before = readings(tab)
  for name in line {
    for slide in [0.0, -5.0, 5.0] {
      box = tab.bounding_box(tag(name))
      Hand.finger.hold(tab, tag(name), 16.0, 16.0)
      expect tab.count(css(".is-offered")) > 0
      if slide != 0.0 { Hand.finger.slide(tab, box.x + 16.0 + slide, box.y + 16.0) }
      Hand.finger.let_go(tab)
      expect readings(tab) == before and tab.is_disabled("Undo")
    }
  }
}

test "holding a tag on a phone's bench leaves it there" {
  tab = open_night(2, :finger)
  tab.resize(360, 800)
  Hand.finger.hold(tab, tag("Otto"), 16.0, 16.0)
  expect tab.count(css(".is-offered")) > 0
  Hand.finger.let_go(tab)
  expect names_in(tab, "The bench") == ["Otto", "Yusuf", "Bruno"]
  expect names_in(tab, "Steam Room").is_empty()
}

// Scrolls the page until this point of a target is at this height in the window, and holds it.
// Returns where that is.
fn hold_at(tab: BrowserTab, target: Str, point: (F64, F64), height: F64) -> (F64, F64) {
  tab.scroll_by(css(".controls"), 0.0, -2000.0)
  tab.scroll_by(css(".controls"), 0.0, tab.bounding_box(target).y + point.1 - height)
  tab.point_at(target, point.0, point.1)
  box = tab.bounding_box(target)
  expect (box.y + point.1 - height).abs() < 1.0
  tab.pointer_down()
  (box.x + point.0, box.y + point.1)
}

// Five stand in the third room, and their tags take two rows on a phone.
fn open_crowd(width: Int, height: Int) -> BrowserTab {
  tab = open_night(5, :mouse)
  send(tab, ["Pip", "Nana", "Otto", "Mabel", "Inès"], "Cedar Sauna")
  tab.press("p")
  tab.press("p")
  tab.resize(width, height)
  tab
}

test "letting go within 8 px of a press is no move, even at the edge of something else" {
  set_time_limit(120s)
  (width, height) = each((360, 800), (1240, 370))
  tab = open_crowd(width, height)
  before = readings(tab)

  // A phone's bench covers the rooms, and a tag near the foot of a window scrolls it.
  var edge = F64(height)
  var grips: List<(Text, (F64, F64))> = [(tag("Otto"), (16.0, 30.0)), ("Move Mabel", (12.0, 30.0))]
  if width == 360 {
    edge = tab.bounding_box(css(".bench")).y
    grips.push((picture("Cedar Sauna"), pixel_at(tab, "Cedar Sauna", 4000.0, 40.0)))
  }

  for (target, point) in grips {
    for (across, down) in [(0.0, 7.9), (-7.9, 0.0), (5.5, 5.5)] {
      (x, y) = hold_at(tab, target, point, edge - 3.0)
      rooms = tab.bounding_box(css(".rooms"))
      Hand.mouse.slide(tab, x + across, min(y + down, F64(height) - 1.0))
      wait(1s)
      expect tab.bounding_box(css(".rooms")) == rooms
      Hand.mouse.let_go(tab)
      expect readings(tab) == before and tab.is_disabled("Undo")

      // Nor does it count as a click, which would leave the tag waiting to be put down.
      expect tab.count(css(".is-offered")) == 0
    }
  }
}

test "letting go 9 px from a press is a move, unless the pointer comes back" {
  set_time_limit(120s)
  tab = open_crowd(360, 800)
  edge = tab.bounding_box(css(".bench")).y
  for (last, place) in [(6.0, "Cedar Sauna"), (9.0, "The bench")] {
    (x, y) = hold_at(tab, tag("Otto"), (16.0, 16.0), edge - 3.0)
    for down in [40.0, last] { Hand.mouse.slide(tab, x, y + down) }
    Hand.mouse.let_go(tab)
    expect names_in(tab, place).has("Otto")
  }
}

test "if the page is scrolled under a finger that stays still, the drop goes to what's there now" {
  set_time_limit(120s)
  tab = open_crowd(360, 800)
  tab.scroll_by(css(".controls"), 0.0, 2000.0)
  room = tab.bounding_box(css("#room-2"))
  (x, y) = pixel_at(tab, "Cedar Sauna", 4000.0, 40.0)
  Hand.finger.hold(tab, picture("Cedar Sauna"), x, y)
  tab.scroll_by(css(".controls"), 0.0, tab.bounding_box(css("#room-1")).y - room.y)
  Hand.finger.let_go(tab)
  expect names_in(tab, "Steam Room") == ["Otto"]
}
