// What the tags show, and moving them by taps and keys. Drags are in dropping.tests.
import test_tabs { css, wait }
import ./helpers {
  choose_night, color_in, drag_tag, names_in, nana, open_game, pick_up, tap_across,
}

with test_tabs

test "the tags give each bather's name and strength, from the flood to the drain" {
  tab = open_game()
  expect names_in(tab, "Plunge Pool") == ["Bruno", "Yusuf", "Nana"]
  expect tab.texts(css(".room .strength")) == ["10", "5", "2"]
  expect names_in(tab, "The bench").is_empty()
}

test "the bench lists people from the slowest, and sends them back to work" {
  tab = open_game()
  drag_tag(tab, "Bruno", "The bench")
  drag_tag(tab, "Nana", "The bench")
  expect names_in(tab, "The bench") == ["Nana", "Bruno"]
    and names_in(tab, "Plunge Pool") == ["Yusuf"]
  drag_tag(tab, "Bruno", "Plunge Pool")
  expect names_in(tab, "The bench") == ["Nana"]
    and names_in(tab, "Plunge Pool") == ["Yusuf", "Bruno"]
}

test "the keys move a tag along its line" {
  tab = open_game()
  pick_up(tab, "Bruno", :keys)
  tab.press("right")
  tab.press("space")
  expect names_in(tab, "Plunge Pool") == ["Yusuf", "Bruno", "Nana"]
}

test "the arrows take a tag from one room to the next" {
  tab = open_game()
  choose_night(tab, 2)
  pick_up(tab, "Greta", :keys)
  tab.press("down")
  tab.press("space")
  expect names_in(tab, "Plunge Pool") == ["Pip"] and names_in(tab, "Steam Room") == ["Greta"]
}

test "a tag that the keys carry is marked in a room's picture, and not on the bench" {
  tab = open_game()
  pick_up(tab, "Nana", :keys)
  tab.press("left")
  wait(400ms)

  // The mark is halfway between Bruno, at 1333, and Yusuf, at 4000.
  expect color_in(tab, "Plunge Pool", 2666.0, 0.0) == nana and tab.count(css("[data-gap]")) == 0
  tab.press("down")
  wait(400ms)
  expect tab.count(css(".aimed-at")) == 0
  tab.press("space")
  expect names_in(tab, "The bench") == ["Nana"]
}

test "a click on a tag's handle, and then on an empty room, sends them there" {
  tab = open_game()
  choose_night(tab, 2)
  tab.click("Move Bruno")
  wait(400ms)
  tab.point_at(css("#room-1"), 400.0, 80.0)
  tab.pointer_down()
  tab.pointer_up()
  wait(400ms)
  expect names_in(tab, "Steam Room") == ["Bruno"]
}

test "taps alone take someone to every room and back to the bench, on any screen" {
  set_time_limit(120s)
  tab = open_game()
  tab.resize(each(390, 1400), 1600)
  choose_night(tab, 5)
  for place in ["Plunge Pool", "Steam Room", "Cedar Sauna", "Moon Bath", "The bench"] {
    tap_across(tab, "Pip", place)
  }
}
