import test_tabs { css, role, wait }
import ./helpers { choose_night, color_in, drag_tag, names_in, nana, open_game, tag, tags_in }

with test_tabs

test "the tags give each bather's name and strength, from the flood to the drain" {
  tab = open_game()
  expect names_in(tab, "Plunge Pool") == ["Bruno", "Yusuf", "Nana"]
  expect tab.texts(css(".room .strength")) == ["10", "5", "2"]
  expect names_in(tab, "The bench").is_empty()
}

test "dragging tags reorders the line, and the bathers in the picture" {
  tab = open_game()
  drag_tag(tab, "Nana", "Plunge Pool", to_front: true)
  expect names_in(tab, "Plunge Pool") == ["Nana", "Bruno", "Yusuf"]
  expect color_in(tab, "Plunge Pool", 1386.0, 26.0) == nana
  drag_tag(tab, "Bruno", "Plunge Pool")
  expect names_in(tab, "Plunge Pool") == ["Nana", "Yusuf", "Bruno"]
}

test "the bench lists people from the slowest, and sends them back to work" {
  tab = open_game()
  drag_tag(tab, "Bruno", "The bench")
  drag_tag(tab, "Nana", "The bench")
  expect names_in(tab, "The bench") == ["Nana", "Bruno"]
    and names_in(tab, "Plunge Pool") == ["Yusuf"]
  drag_tag(tab, "Bruno", "Plunge Pool")
  expect names_in(tab, "The bench") == ["Nana"]
    and names_in(tab, "Plunge Pool") == ["Yusuf", "Bruno"]
}

test "the keys move a tag along its line" {
  tab = open_game()
  tab.press_in("Move Bruno", "space")
  tab.press("right")
  tab.press("space")
  expect names_in(tab, "Plunge Pool") == ["Yusuf", "Bruno", "Nana"]
}

test "time stands still while a tag is held, and Escape puts it back" {
  tab = open_game()
  tab.click("Start")
  wait(2500ms)
  tab.hover(tag("Bruno"))
  tab.pointer_down()
  tab.point_at(tags_in("The bench"), 30.0, 20.0)
  wait(5s)
  expect tab.texts(role(:timer)) == ["0:58"]
  tab.press("escape")
  tab.pointer_up()
  wait(2s)
  expect names_in(tab, "Plunge Pool") == ["Bruno", "Yusuf", "Nana"]
  expect tab.texts(role(:timer)) == ["0:56"]
}

test "a click on a tag's handle, and then on an empty room, sends them there" {
  tab = open_game()
  choose_night(tab, 2)
  tab.click("Move Bruno")
  wait(400ms)
  tab.point_at(css("#room-1"), 400.0, 80.0)
  tab.pointer_down()
  tab.pointer_up()
  wait(400ms)
  expect names_in(tab, "Steam Room") == ["Bruno"]
}

test "taps alone take someone to every room and back to the bench, on any screen" {
  set_time_limit(120s)
  tab = open_game()
  tab.resize(each(390, 1400), 1600)
  choose_night(tab, 5)
  for place in ["Plunge Pool", "Steam Room", "Cedar Sauna", "Moon Bath", "The bench"] {
    tab.tap("Move Pip")
    wait(400ms)
    tab.tap(css("section[aria-label='{place}']"))
    wait(400ms)
    expect names_in(tab, place).has("Pip")
  }
}
