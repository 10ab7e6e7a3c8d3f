// Holding someone stops time, and changes nothing else.
import test_tabs { BrowserTab, css, wait }
import ./helpers { Hand, names_in, open_night, send, tag }

with test_tabs

// Night 5, paused at 3 s, with these people in the Plunge Pool.
fn open_paused(line: [Str], hand: Hand) -> BrowserTab {
  tab = open_night(5, hand)
  send(tab, line, "Plunge Pool")
  tab.click("Start")
  wait(3200ms)
  tab.click("Pause")
  expect tab.texts(css(".clock")) == ["1:57"]
  tab
}

fn readings(tab: BrowserTab) -> List<Text> { tab.texts(css(".room h2, .tags .name, .flood")) }

test "holding a tag in a line that wraps leaves the line and its water alone" {
  set_time_limit(120s)
  line = ["Pip", "Nana", "Otto", "Mabel"]
  tab = open_paused(line, :finger)
  tab.resize(each(360, 375, 390, 412), 800)
  tab.scroll_by(css(".controls"), 0.0, 200.0)
  before = readings(tab)
  for name in line {
    for slide in [0.0, -5.0, 5.0] {
      box = tab.bounding_box(tag(name))
      Hand.finger.hold(tab, tag(name), 16.0, 16.0)
      expect tab.count(css(".is-offered")) > 0
      if slide != 0.0 { Hand.finger.slide(tab, box.x + 16.0 + slide, box.y + 16.0) }
      Hand.finger.let_go(tab)
      expect readings(tab) == before and tab.is_disabled("Undo")
    }
  }
}

test "holding a tag on a phone's bench leaves it there" {
  tab = open_night(2, :finger)
  tab.resize(360, 800)
  Hand.finger.hold(tab, tag("Otto"), 16.0, 16.0)
  expect tab.count(css(".is-offered")) > 0
  Hand.finger.let_go(tab)
  expect names_in(tab, "The bench") == ["Otto", "Yusuf", "Bruno"]
  expect names_in(tab, "Steam Room").is_empty()
}
