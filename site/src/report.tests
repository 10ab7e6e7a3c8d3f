import test_tabs { css, role, wait }
import ./helpers {
  choose_night, drag_tag, hex, names_in, open_game, open_shelf, play_to_the_end, run, send,
  sort_first_night,
}
import ./rules/design { one_pipe }

with test_tabs

test "a line that's in order saves the first night, and the report says where it settled" {
  tab = open_game()
  sort_first_night(tab)
  play_to_the_end(tab)
  expect tab.texts(css(".report h2")) == ["The bathhouse is saved"]
  expect tab.texts(css(".report .stars")) == ["★★★"]
  expect tab.texts(css(".report .mood")) == ["Settled into rhythm"]

  // Their strides out and back are 14 and 58, 28 and 62, and 42 and 68 mm, and they pause for 32,
  // 24 and 32 ticks. So their round trips all take 150 ticks when Nana walks 1326 mm and Yusuf
  // 2423. That's a bucket every three seconds, once the first has come through.
  expect tab.has_text(css(".remark"), "about 1.6 m and 4.6 m from the flood")
  expect tab.texts(css(".figures div"))
    == ["Bailed 190 L", "Peak 47 L", "In rhythm 39 s", "Bumps 0", "Falls 0"]

  tab.click("Next night")
  expect tab.texts(css(".briefing h2")) == ["Room after Room"] and tab.count(css(".report")) == 0
}

test "Night 1 earns one star with Bruno at the flood, and then three with the slowest there" {
  set_time_limit(120s)
  tab = open_game()
  drag_tag(tab, "Yusuf", "Plunge Pool")
  expect names_in(tab, "Plunge Pool") == ["Bruno", "Nana", "Yusuf"]
  play_to_the_end(tab)
  expect tab.texts(css(".report :is(.stars, .summary, .mood)"))
    == ["★☆☆", "The water peaked at 78 L. Keep it to 75 L for a second star.", "Fell into chaos"]
  tab.click("Close")
  expect tab.texts(css(".tip, .best"))
    == ["That's the night over. The report has the charts.", "Your best: 78 L"]

  tab.click("Start over")
  drag_tag(tab, "Bruno", "Plunge Pool")
  expect names_in(tab, "Plunge Pool") == ["Nana", "Yusuf", "Bruno"]
  run(tab, 60)
  expect tab.texts(css(".report :is(.stars, .summary)"))
    == ["★★★", "The water peaked at 47 L. It never passed the three-star mark."]
}

test "left backward, the line overflows, and the report says who was in the way" {
  tab = open_game()
  play_to_the_end(tab)
  expect tab.texts(css(".report h2")) == ["The Plunge Pool overflowed"]
  expect tab.texts(css(".summary")) == ["You held out for 35 of 60 seconds."]
  expect tab.texts(css(".report .mood")) == ["Fell into chaos"]
  expect tab.has_text(css(".remark"), "Bruno can't get past Nana")
  expect tab.texts(css(".figures dd"))[3..] == ["10", "5"]
  expect tab.texts(css(".choices button")).has("Try again") and not tab.is_visible("Next night")

  tab.press("space")
  expect tab.count(css(".report")) == 1
  tab.click("Try again")
  expect tab.texts(role(:timer)) == ["1:00"] and tab.is_visible("Start")
}

test "each room gets its own chart and verdict, and the one that overflowed is named" {
  tab = open_game()
  choose_night(tab, 2)
  drag_tag(tab, "Greta", "Plunge Pool")
  drag_tag(tab, "Bruno", "Plunge Pool")
  play_to_the_end(tab)

  // The second pipe bursts at 20 s with 20 L, and then takes 22 s to let in the other 80.
  expect tab.texts(css(".report h2")) == ["The Steam Room overflowed"]
  expect tab.texts(css(".summary")) == ["You held out for 42 of 80 seconds."]
  expect tab.texts(css(".report h3")) == ["Steam Room", "Plunge Pool"]
  expect tab.texts(css(".figures"))[0] == "Bailed 0 L Peak 101 L In rhythm 0 s Bumps 0 Falls 0"
  expect tab.texts(css(".remark"))[0] == "Nobody came. The room needed more hands."

  // The charts end where the night did. Near there, only the first has water as high as 80 L.
  (first, second) =
    (css(".line-report:first-of-type .chart"), css(".line-report:last-of-type .chart"))
  box = tab.bounding_box(first)
  expect hex(tab.color_at(first, box.width - 45.0, box.height - 42.0)) == "#2f8fbd"
  expect hex(tab.color_at(second, box.width - 45.0, box.height - 42.0)) == "#0b2229"
}

test "the report can be closed and opened again, and a night that's over stays as it ended" {
  tab = open_game()
  play_to_the_end(tab)
  tab.press("escape")
  wait(2s)
  expect tab.count(css(".report")) == 0 and tab.texts(role(:timer)) == ["0:25"]
  expect tab.attribute(css(".room .tags"), "inert") is not none
  tab.click("Report")
  expect tab.count(css(".report")) == 1
}

test "dropped buckets that fill a room end the night there and then, even while it's paused" {
  tab = open_game()
  tab.click("Start")
  wait(35s)
  tab.click("Pause")
  for name in ["Bruno", "Yusuf", "Nana"] {
    if tab.count(css(".report")) == 0 { drag_tag(tab, name, "The bench") }
  }

  expect tab.texts(css(".flood")) == ["105 L"]
  expect tab.texts(css(".report h2")) == ["The Plunge Pool overflowed"]
  expect tab.texts(css(".figures dd"))[1] == "105 L" and tab.is_focused(css(".report h2"))
}

test "a room that has everyone in it already isn't said to need more hands" {
  tab = open_game()
  tab.click("Double speed")
  tab.click("Start")
  wait(14200ms)
  tab.click("Pause")
  sort_first_night(tab)
  tab.click("Resume")
  wait(6s)
  expect tab.texts(css(".report h2")) == ["The Plunge Pool overflowed"]
  expect tab.has_text(css(".remark"), "They were in order")
  expect not tab.has_text(css(".remark"), "more hands")
}

test "a line that only ever bunched is reported as chaos" {
  tab = open_game()
  choose_night(tab, 2)
  play_to_the_end(tab)
  expect tab.texts(css(".summary")) == ["You held out for 30 of 80 seconds."]
  expect tab.texts(css(".report .mood"))[0] == "Fell into chaos"
}

test "the room that overflowed is listed first, and the others keep their order" {
  set_time_limit(120s)
  tab = open_game()
  choose_night(tab, 5)
  send(tab, ["Pip", "Mabel", "Kenji", "Dara"], "Plunge Pool")
  send(tab, ["Nana", "Otto", "Greta"], "Steam Room")
  play_to_the_end(tab)
  expect tab.texts(css(".report h2")) == ["The Cedar Sauna overflowed"]
  expect tab.texts(css(".summary")) == ["You held out for 58 of 120 seconds."]
  expect tab.texts(css(".report h3")) == ["Cedar Sauna", "Plunge Pool", "Steam Room", "Moon Bath"]
}

test "someone who has long been bailing alone isn't blamed for the line that they were in" {
  set_time_limit(120s)
  tab = open_shelf([(one_pipe([:pip, :bruno], 1400, 30, 30), none)])
  tab.click("Play One Pipe")
  send(tab, ["Bruno", "Pip"], "Plunge Pool")
  tab.press("f")
  run(tab, 10)
  expect tab.texts(css(".clock, .mood")) == ["0:20", "Chaos"]
  drag_tag(tab, "Pip", "The bench")
  run(tab, 20)
  expect tab.texts(css(".report .mood, .remark"))
    == ["A lone carrier", "It takes two to make a line."]
}
