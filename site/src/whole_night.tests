import test_tabs { BrowserTab, css, wait }
import ./helpers { choose_night, drag_tag, names_in, open_game }

with test_tabs

// Each of these goes to the drain end of the line, so they're given slowest first.
fn send(tab: BrowserTab, names: [Str], room: Str) {
  for name in names { drag_tag(tab, name, room) }
}

// Lets the night run for this many of its seconds, at double speed.
fn run(tab: BrowserTab, seconds: Int) {
  tab.press("p")
  wait(500ms * seconds + 200ms)
  if tab.count(css(".report")) == 0 { tab.press("p") }
}

test "the last night can be won by moving people from room to room as the pipes go" {
  set_time_limit(180s)
  tab = open_game()
  choose_night(tab, 5)
  tab.press("f")
  send(tab, ["Pip", "Mabel", "Kenji", "Dara"], "Plunge Pool")
  send(tab, ["Nana", "Inès", "Greta"], "Steam Room")
  send(tab, ["Otto"], "Cedar Sauna")
  run(tab, 31)
  send(tab, ["Yusuf"], "Cedar Sauna")
  run(tab, 18)
  send(tab, ["Pip", "Mabel", "Dara"], "Moon Bath")
  send(tab, ["Kenji"], "Cedar Sauna")
  run(tab, 12)
  send(tab, ["Bruno"], "Moon Bath")
  expect names_in(tab, "Moon Bath") == ["Pip", "Mabel", "Dara", "Bruno"]
  run(tab, 27)
  send(tab, ["Nana", "Inès", "Greta"], "Plunge Pool")
  run(tab, 34)

  expect tab.texts(css(".report h2")) == ["The bathhouse is saved"]
  expect tab.texts(css(".report .stars")) == ["★★★"]
  expect tab.count(css(".report .chart")) == 4 and not tab.is_visible("Next night")
}
