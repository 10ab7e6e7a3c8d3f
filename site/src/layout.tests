import test_tabs { BrowserTab, css, wait }
import ./helpers { choose_night, drag_tag, names_in, open_game }

with test_tabs

// The walkers and the water are in the canvas.
fn expect_tags_to_cover_nothing(tab: BrowserTab) {
  parts = tab.bounding_boxes(css(".room :is(h2, .pipe, .mood, .flood), .room > canvas"))
  for tag in tab.bounding_boxes(css(".room .sortable-row")) {
    expect parts.filter(part => part.overlaps(tag)) == []
  }
}

test "six or eight tags leave the Plunge Pool's figures and picture clear" {
  set_time_limit(120s)
  tab = open_game()
  tab.resize(each(1080, 390), 800)
  choose_night(tab, 5)
  line = ["Pip", "Nana", "Otto", "Mabel", "Kenji", "Dara", "Inès", "Greta"][..each(6, 8)]
  for name in line { drag_tag(tab, name, "Plunge Pool") }
  tab.click("Start")
  wait(1s)
  expect names_in(tab, "Plunge Pool").join(" ") == line.join(" ") and tab.count(css(".mood")) == 4
  expect_tags_to_cover_nothing(tab)
}
