import test_tabs { css, role, wait }
import ./helpers { open_game }

with test_tabs

test "the clock runs only between Start and Pause" {
  tab = open_game()
  wait(2s)
  expect tab.texts(role(:timer)) == ["1:00"] and tab.texts(css(".flood")) == ["0 L"]
  tab.click("Start")
  wait(3500ms)
  tab.click("Pause")
  expect tab.texts(role(:timer)) == ["0:57"]
  wait(5s)
  expect tab.texts(role(:timer)) == ["0:57"]
  tab.click("Resume")
  wait(2s)
  expect tab.texts(role(:timer)) == ["0:55"]
}

test "no time passes while the tab is hidden" {
  tab = open_game()
  tab.click("Start")
  wait(1500ms)
  tab.hide()
  wait(60s)
  tab.show()
  wait(200ms)
  expect tab.texts(role(:timer)) == ["0:59"]
}
