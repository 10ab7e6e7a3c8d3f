import test_tabs { css, wait }
import ./helpers { choose_night, names_in, open_game, run, send, sort_first_night }

with test_tabs

test "Night 1 goes as the example in README.md says" {
  set_time_limit(120s)
  tab = open_game()
  expect tab.texts(css(".room .tag")) == ["Bruno 10", "Yusuf 5", "Nana 2"]
  tab.click("Start")
  wait(20s)
  expect tab.texts(css(".mood")) == ["Chaos"]
  wait(16s)
  expect tab.texts(css(".report :is(h2, .summary)"))
    == ["The Plunge Pool overflowed", "You held out for 35 of 60 seconds."]
  expect tab.has_text(css(".remark"), "Bruno can't get past Nana")

  tab.click("Try again")
  sort_first_night(tab)
  expect names_in(tab, "Plunge Pool") == ["Nana", "Yusuf", "Bruno"]
  tab.click("Start")
  wait(30s)
  expect tab.texts(css(".mood")) == ["In rhythm"]
  wait(31s)
  expect tab.texts(css(".report :is(.stars, h2, .mood)"))
    == ["★★★", "The bathhouse is saved", "Settled into rhythm"]
  expect tab.has_text(css(".summary"), "The water peaked at 47 L")
  tab.click("Next night")
  expect tab.texts(css(".briefing h2")) == ["Room after Room"]
}

test "the last night can be won by moving people from room to room as the pipes go" {
  set_time_limit(180s)
  tab = open_game()
  choose_night(tab, 5)
  tab.press("f")
  send(tab, ["Pip", "Mabel", "Kenji", "Dara"], "Plunge Pool")
  send(tab, ["Nana", "Inès", "Greta"], "Steam Room")
  send(tab, ["Otto"], "Cedar Sauna")
  run(tab, 31)
  send(tab, ["Yusuf"], "Cedar Sauna")
  run(tab, 18)
  send(tab, ["Pip", "Mabel", "Dara"], "Moon Bath")
  send(tab, ["Kenji"], "Cedar Sauna")
  run(tab, 12)
  send(tab, ["Bruno"], "Moon Bath")
  expect names_in(tab, "Moon Bath") == ["Pip", "Mabel", "Dara", "Bruno"]
  run(tab, 27)
  send(tab, ["Nana", "Inès", "Greta"], "Plunge Pool")
  run(tab, 34)

  expect tab.texts(css(".report h2")) == ["The bathhouse is saved"]
  expect tab.texts(css(".report .stars")) == ["★★★"]
  expect tab.texts(css(".report h3")) == ["Plunge Pool", "Steam Room", "Cedar Sauna", "Moon Bath"]
  expect tab.count(css(".report .chart")) == 4 and not tab.is_visible("Next night")
}
