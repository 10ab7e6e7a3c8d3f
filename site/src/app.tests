import test_tabs { css, role, wait }
import ./helpers { choose_night, drag_tag, names_in, open_game }

with test_tabs

test "the clock runs only between Start and Pause" {
  tab = open_game()
  wait(2s)
  expect tab.texts(role(:timer)) == ["1:00"] and tab.texts(css(".flood")) == ["0 L"]
  tab.click("Start")
  wait(3500ms)
  tab.click("Pause")
  expect tab.texts(role(:timer)) == ["0:57"]
  wait(5s)
  expect tab.texts(role(:timer)) == ["0:57"]
  tab.click("Resume")
  wait(2s)
  expect tab.texts(role(:timer)) == ["0:55"]
}

test "no time passes while the tab is hidden" {
  tab = open_game()
  tab.click("Start")
  wait(1500ms)
  tab.hide()
  wait(60s)
  tab.show()
  wait(200ms)
  expect tab.texts(role(:timer)) == ["0:59"]
}

test "double speed runs the clock twice as fast" {
  tab = open_game()
  tab.click("Double speed")
  tab.click("Start")
  wait(5400ms)
  expect tab.texts(role(:timer)) == ["0:50"]
}

test "starting over brings back the opening line-up, and not the later changes" {
  tab = open_game()
  expect tab.is_disabled("Start over")
  drag_tag(tab, "Nana", "Plunge Pool", to_front: true)
  tab.click("Start")
  wait(4s)
  drag_tag(tab, "Bruno", "The bench")
  tab.click("Start over")
  tab.click("Leave")
  wait(2s)
  expect names_in(tab, "Plunge Pool") == ["Nana", "Bruno", "Yusuf"]
  expect tab.texts(role(:timer)) == ["1:00"] and tab.texts(css(".flood")) == ["0 L"]
}

test "another night can be chosen in the middle of one, even one with fewer rooms" {
  tab = open_game()
  choose_night(tab, 5)
  expect tab.texts(css(".room h2")) == ["Plunge Pool", "Steam Room", "Cedar Sauna", "Moon Bath"]
  tab.click("Start")
  wait(2s)
  choose_night(tab, 2)
  tab.click("Leave")
  wait(1s)
  expect tab.texts(css(".pipe"))
    == ["Leaking 3.6 L/s for 40 s +20 L surge", "Bursts in 20 s, at 3.6 L/s +20 L surge"]
  expect tab.texts(role(:timer)) == ["1:20"] and tab.is_visible("Start")
}

test "choosing the night that's being played doesn't throw it away" {
  tab = open_game()
  tab.click("Start")
  wait(2500ms)
  choose_night(tab, 1)
  expect tab.texts(role(:timer)) == ["0:58"] and tab.is_visible("Pause")
}

test "a latecomer counts down, and then sits on the bench" {
  tab = open_game()
  choose_night(tab, 3)
  drag_tag(tab, "Dara", "Cedar Sauna")
  expect tab.texts(css(".latecomer small")) == ["here in 20 s", "here in 35 s"]
  tab.click("Start")
  wait(21500ms)
  expect tab.texts(css(".latecomer small")) == ["here in 14 s"]
  expect names_in(tab, "The bench") == ["Nana", "Otto", "Mabel", "Inès"]
}

test "the sound stays off once it's turned off" {
  tab = open_game()
  expect tab.attribute("Sound", "aria-pressed") == "true"
  tab.click("Sound")
  tab.reload()
  expect tab.attribute("Sound", "aria-pressed") == "false"
}

test "nothing that's pressed at random breaks the page" {
  set_time_limit(120s)
  open_game().run_random_steps(40)
}

test "a leak's rate counts the drips on the walkway" {
  tab = open_game()
  choose_night(tab, 3)
  expect tab.texts(css(".pipe"))[0] == "Leaking 3.3 L/s +20 L surge"
}
