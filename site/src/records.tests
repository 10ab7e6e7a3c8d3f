import test_tabs { css, wait }
import ./helpers { open_game, play_to_the_end, sort_first_night }

with test_tabs

test "the best result outlasts a worse one and a reload" {
  set_time_limit(120s)
  tab = open_game()
  expect tab.texts(css(".night-stars"))[0] == "☆☆☆" and tab.count(css(".best")) == 0
  sort_first_night(tab)
  play_to_the_end(tab)

  tab.reload()
  tab.set_frame_rate(5)
  tab.click("Start")
  wait(5s)
  tab.click("Pause")
  sort_first_night(tab)
  tab.click("Double speed")
  tab.click("Resume")
  wait(30s)
  expect tab.texts(css(".report .stars")) == ["★★☆"]
  expect tab.has_text(css(".summary"), "Keep it to 50 L for a third star.")

  tab.reload()
  expect tab.texts(css(".night-stars")) == ["★★★", "☆☆☆", "☆☆☆", "☆☆☆", "☆☆☆"]
  expect tab.texts(css(".best")) == ["Your best: 47 L"]
}

test "a night that's lost earns nothing" {
  tab = open_game()
  play_to_the_end(tab)
  tab.reload()
  expect tab.texts(css(".night-stars"))[0] == "☆☆☆" and tab.count(css(".best")) == 0
}

test "the game can be played with records that can't be read, and with no room to save" {
  tab = open_game()
  tab.store(:local, "records", "not json")
  tab.reload()
  tab.set_frame_rate(5)
  tab.set_storage_full(true)
  sort_first_night(tab)
  play_to_the_end(tab)
  expect tab.texts(css(".report .stars")) == ["★★★"]
}
