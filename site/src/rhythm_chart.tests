import test_tabs { BrowserTab, css, wait }
import ./helpers { hex, open_game, sort_first_night }
import ./rules/playing { play }

with test_tabs

const paper = "#0b2229"

// The color at a second of the first night, and this many pixels above the chart's bottom edge.
fn color_at(tab: BrowserTab, second: F64, up: F64) -> Text {
  box = tab.bounding_box(css(".chart"))
  hex(tab.color_at(css(".chart"), 48.0 + (box.width - 62.0) * second / 60.0, box.height - up))
}

// The walk is drawn from 65 pixels above the bottom to 8 below the top.
fn height_of(tab: BrowserTab, millimeters: Int) -> F64 {
  65.0 + (tab.bounding_box(css(".chart")).height - 73.0) * F64(millimeters) / 8000.0
}

test "the chart has a dot at the time and place of each handover, and turns green in rhythm" {
  tab = open_game()
  sort_first_night(tab)
  tab.click("Start")
  wait(36s)
  tab.click("Pause")

  shift = play(:classic(:first_drip), lines: [[:nana, :yusuf, :bruno]], seconds: 35)
  expect shift.logs[0].handovers.size > 15
  for handover in shift.logs[0].handovers {
    expect color_at(tab, F64(handover.tick) / 50.0, height_of(tab, handover.at)) == "#ffffff"
  }

  // Bruno's red trail runs through where he was. A thin line's edges are blended with the paper.
  box = tab.bounding_box(css(".chart"))
  for sample in shift.logs[0].samples.filter(sample => sample.tick % 250 == 0) {
    x = 48.0 + (box.width - 62.0) * F64(sample.tick) / 3000.0
    color = tab.color_at(css(".chart"), x, box.height - height_of(tab, sample.footprints[2].at))
    expect color.r > 120 and color.g < 100
  }

  expect [10.0, 33.0, 45.0].map(second => color_at(tab, second, 55.0))
    == ["#f0b849", "#6fdca4", paper]
}

test "the chart of a backward line turns red as the water climbs, and is wiped by starting over" {
  tab = open_game()
  tab.click("Start")
  wait(35s)
  tab.click("Pause")
  expect color_at(tab, 20.0, 55.0) == "#ff8570"

  // The water's strip is 30 pixels for 100 liters, so this is 60 liters up it.
  expect color_at(tab, 10.0, 36.0) == paper and color_at(tab, 34.0, 36.0) == "#2f8fbd"
  tab.click("Start over")
  tab.click("Leave")
  wait(400ms)
  expect color_at(tab, 20.0, 55.0) == paper
}
