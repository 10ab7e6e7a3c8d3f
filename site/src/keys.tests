import test_tabs { css, role, wait }
import ./helpers { choose_night, drag_tag, names_in, open_game, picture }

with test_tabs

test "the shortcuts do what the help says" {
  tab = open_game()
  tab.press("f")
  tab.press("p")
  wait(2900ms)
  tab.press("p")
  expect tab.texts(role(:timer)) == ["0:55"] and tab.is_visible("Resume")
  tab.press("m")
  expect tab.attribute("Sound", "aria-pressed") == "false"
  tab.press("r")
  tab.click("Leave")
  expect tab.texts(role(:timer)) == ["1:00"]
  tab.press("?")
  expect tab.count(css(".help")) == 1
  expect tab.has_text(css(".help"), "a surge lets in an extra 20 L")
}

test "the night waits while the help is open" {
  tab = open_game()
  tab.click("Start")
  wait(1500ms)
  tab.click("How to play")
  wait(10s)
  tab.click("Got it")
  wait(1s)
  expect tab.texts(role(:timer)) == ["0:58"]
}

test "the arrows take a tag from one room to the next" {
  tab = open_game()
  choose_night(tab, 2)
  tab.press_in("Move Greta", "space")
  tab.press("down")
  tab.press("space")
  expect names_in(tab, "Plunge Pool") == ["Pip"] and names_in(tab, "Steam Room") == ["Greta"]
}

test "changing night with a tag in the air doesn't leave the clock stopped" {
  tab = open_game()
  tab.press_in("Move Nana", "space")
  choose_night(tab, 2)
  tab.press("p")
  wait(2500ms)
  expect tab.texts(role(:timer)) == ["1:18"]
}

test "the play area is framed when it's tabbed to, and not by a key that follows the mouse" {
  tab = open_game()
  frame = css(".night:focus-visible")
  if each(true, false) {
    drag_tag(tab, "Nana", "The bench")
  } else {
    tab.click(picture("Plunge Pool"))
  }

  tab.press("p")
  expect tab.is_visible("Pause") and tab.count(frame) == 0
  tab.press_in("Pause", "tab")
  expect tab.count(frame) == 1
}
