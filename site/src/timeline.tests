import test_tabs { BoundingBox, BrowserTab, css }
import ./helpers { is_inside, open_shelf }
import ./rules/design { full_house, twin_taps }

with test_tabs

// Where each of these is on a timeline that's this many seconds long, from its left to its right.
fn spans(tab: BrowserTab, target: Str, seconds: F64) -> List<(F64, F64)> {
  axis = tab.bounding_box(css(".axis"))
  tab.bounding_boxes(css(target)).map(
    box => (
      ((box.x - axis.x) / axis.width * seconds).round(),
      ((box.x + box.width - axis.x) / axis.width * seconds).round(),
    )
  )
}

test "the timeline follows the bursts, the arrivals and closing time as they're typed" {
  tab = open_shelf([(twin_taps(), none)])
  tab.click("Edit Twin Taps")
  expect spans(tab, ".bar", 60.0) == [(0.0, 20.0), (30.0, 60.0)]
  expect tab.texts(css(".bar, figcaption span"))
    == ["3.0 L/s", "4.0 L/s", "0 s Pip, Mabel, Dara", "25 s Bruno"]

  tab.type("Closing time (s)", "100")
  tab.type("Moon Bath burst 1 end", "soon")
  tab.type("Moon Bath burst 2 start", "45")
  tab.type("Pip arrives at", "70")
  tab.click("Dara comes")
  expect spans(tab, ".bar", 100.0) == [(45.0, 60.0)]
  expect tab.texts(css("figcaption span")) == ["0 s Mabel", "25 s Bruno", "70 s Pip"]
  (left, right) = spans(tab, ".arrival", 100.0)[2]
  expect left + right == 140.0
}

test "the timeline stays in sight on any screen, and never covers the field that's reached by Tab" {
  set_time_limit(120s)
  (width, height) = each((1280, 800), (360, 800), (844, 390), (568, 320))
  tab = open_shelf([(full_house(1000), none)])
  tab.resize(width, height)
  tab.click("Edit Full House")
  window = BoundingBox { x: 0.0, y: 0.0, width: F64(width), height: F64(height) }
  tab.focus("Bruno arrives at")
  for _ in 0..30 {
    tab.press("shift+tab")
    timeline = tab.bounding_box(css(".timeline"))
    expect is_inside(timeline, window) and not timeline.overlaps(tab.bounding_box(css(":focus")))
  }

  expect not tab.overflows_horizontally(css("html, .editor"))
}
