import test_tabs { css, role, wait }
import ./helpers { drag_tag, open_game, picture }

with test_tabs

test "the shortcuts do what the help says" {
  tab = open_game()
  tab.press("f")
  tab.press("p")
  wait(2900ms)
  tab.press("p")
  expect tab.texts(role(:timer)) == ["0:55"] and tab.is_visible("Resume")
  tab.press("m")
  expect tab.attribute("Sound", "aria-pressed") == "false"
  tab.press("r")
  tab.click("Leave")
  expect tab.texts(role(:timer)) == ["1:00"]
  tab.press("?")
  expect tab.count(css(".help")) == 1
  expect tab.has_text(css(".help"), "a surge lets in an extra 20 L")
}

test "the night waits while the help is open" {
  tab = open_game()
  tab.click("Start")
  wait(1500ms)
  tab.click("How to play")
  wait(10s)
  tab.click("Got it")
  wait(1s)
  expect tab.texts(role(:timer)) == ["0:58"]
}

test "the play area is framed when it's tabbed to, and not by a key that follows the mouse" {
  tab = open_game()
  frame = css(".night:focus-visible")
  if each(true, false) {
    drag_tag(tab, "Nana", "The bench")
  } else {
    tab.click(picture("Plunge Pool"))
  }

  tab.press("p")
  expect tab.is_visible("Pause") and tab.count(frame) == 0
  tab.press_in("Pause", "tab")
  expect tab.count(frame) == 1
}
