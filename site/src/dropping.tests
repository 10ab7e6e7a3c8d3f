// Where someone lands when they're dragged and let go.
import test_tabs { BrowserTab, css, role, wait }
import ./helpers { Hand, names_in, open_night, picture, pixel_at, send, tag, tags_in }

with test_tabs

fn drop_on(tab: BrowserTab, hand: Hand, target: Str) {
  box = tab.bounding_box(target)
  hand.slide(tab, box.x + box.width / 2.0, box.y + box.height / 2.0)
  hand.let_go(tab)
}

fn scroll_page_to(tab: BrowserTab, pixels: F64) {
  tab.scroll_by(css(".controls"), 0.0, pixels + tab.bounding_box(css("html")).y)
  wait(400ms)
}

test "a tag that's dropped on the bench doesn't join the room behind it" {
  set_time_limit(120s)
  (width, height, hand) =
    each((360, 800, Hand.finger), (390, 844, :finger), (768, 1024, :finger), (900, 700, :mouse))
  tab = open_night(4, hand)
  send(tab, ["Bruno"], "Steam Room")
  tab.resize(width, height)
  scroll_page_to(tab, 0.0)
  expect names_in(tab, "Steam Room") == ["Bruno"]
  hand.hold(tab, tag("Bruno"), 16.0, 16.0)
  drop_on(tab, hand, tags_in("The bench"))
  expect names_in(tab, "The bench").has("Bruno") and tab.count(css(".room .tag")) == 0
}

test "a bather who's dropped on the clock doesn't join the room behind it" {
  set_time_limit(120s)
  tab = open_night(4, :finger)
  send(tab, ["Bruno"], "Plunge Pool")
  tab.resize(360, 800)
  scroll_page_to(tab, 450.0)
  expect tab.bounding_box(role(:timer)).overlaps(tab.bounding_box(css("#room-0")))
  (x, y) = pixel_at(tab, "Plunge Pool", 4000.0, 40.0)
  Hand.finger.hold(tab, picture("Plunge Pool"), x, y)
  expect tab.count(css(".dangling")) == 1
  drop_on(tab, :finger, role(:timer))
  expect names_in(tab, "Plunge Pool") == ["Bruno"]
}

test "a tag that's dropped on the title or the clock stays put, and the bench's heading is the bench" {
  tab = open_night(1, :mouse)
  tab.resize(1366, 768)
  for target in [css("h1"), role(:timer)] {
    Hand.mouse.hold(tab, tag("Yusuf"), 16.0, 16.0)
    drop_on(tab, :mouse, target)
    expect names_in(tab, "Plunge Pool") == ["Bruno", "Yusuf", "Nana"] and tab.is_disabled("Undo")
  }

  Hand.mouse.hold(tab, tag("Yusuf"), 16.0, 16.0)
  words = tab.bounding_box(css(".bench h2"))
  Hand.mouse.slide(tab, words.x + 20.0, words.y + 10.0)
  Hand.mouse.let_go(tab)
  expect names_in(tab, "The bench") == ["Yusuf"]
    and names_in(tab, "Plunge Pool") == ["Bruno", "Nana"]
}
