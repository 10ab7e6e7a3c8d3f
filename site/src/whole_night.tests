import test_tabs { css }
import ./helpers { choose_night, names_in, open_game, run, send }

with test_tabs

test "the last night can be won by moving people from room to room as the pipes go" {
  set_time_limit(180s)
  tab = open_game()
  choose_night(tab, 5)
  tab.press("f")
  send(tab, ["Pip", "Mabel", "Kenji", "Dara"], "Plunge Pool")
  send(tab, ["Nana", "Inès", "Greta"], "Steam Room")
  send(tab, ["Otto"], "Cedar Sauna")
  run(tab, 31)
  send(tab, ["Yusuf"], "Cedar Sauna")
  run(tab, 18)
  send(tab, ["Pip", "Mabel", "Dara"], "Moon Bath")
  send(tab, ["Kenji"], "Cedar Sauna")
  run(tab, 12)
  send(tab, ["Bruno"], "Moon Bath")
  expect names_in(tab, "Moon Bath") == ["Pip", "Mabel", "Dara", "Bruno"]
  run(tab, 27)
  send(tab, ["Nana", "Inès", "Greta"], "Plunge Pool")
  run(tab, 34)

  expect tab.texts(css(".report h2")) == ["The bathhouse is saved"]
  expect tab.texts(css(".report .stars")) == ["★★★"]
  expect tab.texts(css(".report h3")) == ["Plunge Pool", "Steam Room", "Cedar Sauna", "Moon Bath"]
  expect tab.count(css(".report .chart")) == 4 and not tab.is_visible("Next night")
}
