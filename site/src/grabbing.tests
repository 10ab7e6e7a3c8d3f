import test_tabs { BrowserTab, css, role, wait }
import ./helpers {
  choose_night, color_in, names_in, nana, open_game, picture, pixel_at, tag, tags_in,
}

with test_tabs

fn point_along(tab: BrowserTab, room: Str, millimeters: F64, up: F64 = 40.0) {
  (x, y) = pixel_at(tab, room, millimeters, up)
  tab.point_at(picture(room), x, y)
  wait(200ms)
}

fn pick_up(tab: BrowserTab, room: Str, millimeters: F64) {
  point_along(tab, room, millimeters)
  tab.pointer_down()
}

test "a bather lands in the gap that was marked for them" {
  tab = open_game()
  pick_up(tab, "Plunge Pool", 6667.0)
  point_along(tab, "Plunge Pool", 2000.0)

  // The mark is halfway between Bruno, at 1333, and Yusuf, at 4000.
  expect color_in(tab, "Plunge Pool", 2666.0, 0.0) == nana and tab.count(css(".dangling")) == 1
  tab.pointer_up()
  expect names_in(tab, "Plunge Pool") == ["Bruno", "Nana", "Yusuf"]
  expect tab.count(css(".dangling")) == 0
}

test "a bather can be carried to another room, and to the bench" {
  tab = open_game()
  choose_night(tab, 2)
  pick_up(tab, "Plunge Pool", 2000.0)
  point_along(tab, "Steam Room", 4000.0)
  tab.pointer_up()
  expect names_in(tab, "Plunge Pool") == ["Pip"] and names_in(tab, "Steam Room") == ["Greta"]

  pick_up(tab, "Plunge Pool", 4000.0)
  expect tab.count(css(".aimed-at")) == 0
  tab.point_at(tags_in("The bench"), 10.0, 10.0)
  expect tab.count(css(".aimed-at")) == 1
  tab.pointer_up()
  expect tab.count(css(".aimed-at")) == 0
  expect names_in(tab, "The bench") == ["Pip", "Otto", "Yusuf", "Bruno"]
}

test "a tag that's dropped on a room's picture joins that room, where it was dropped" {
  tab = open_game()
  choose_night(tab, 2)
  for (name, room, at) in [
    ("Otto", "Steam Room", 4000.0), ("Bruno", "Steam Room", 7000.0),
    ("Yusuf", "Plunge Pool", 4000.0),
  ] {
    tab.hover(tag(name))
    tab.pointer_down()
    point_along(tab, room, at + 100.0, up: 150.0)
    point_along(tab, room, at, up: 150.0)
    tab.pointer_up()
    wait(400ms)
  }

  expect names_in(tab, "Steam Room") == ["Otto", "Bruno"]
  expect names_in(tab, "Plunge Pool") == ["Greta", "Yusuf", "Pip"]
}

test "a drag that misses everyone, ends nowhere or is called off changes nothing" {
  tab = open_game()
  pick_up(tab, "Plunge Pool", 2700.0)
  point_along(tab, "Plunge Pool", 7900.0)
  tab.pointer_up()

  pick_up(tab, "Plunge Pool", 1333.0)
  point_along(tab, "Plunge Pool", 7900.0)
  tab.point_at(css("h1"), 5.0, 5.0)
  tab.pointer_up()

  pick_up(tab, "Plunge Pool", 1333.0)
  point_along(tab, "Plunge Pool", 7900.0)
  tab.press("escape")
  tab.pointer_up()
  expect names_in(tab, "Plunge Pool") == ["Bruno", "Yusuf", "Nana"]
  expect tab.count(css(".dangling")) == 0
}

test "time stands still while a bather is held, and goes on after an interrupted touch" {
  tab = open_game()
  (x, y) = pixel_at(tab, "Plunge Pool", 4000.0, 40.0)
  tab.finger_down(picture("Plunge Pool"), x, y)
  wait(1s)
  tab.finger_move(picture("Plunge Pool"), x + 300.0, y)
  tab.press_in("Start", "enter")
  wait(3s)
  expect tab.texts(role(:timer)) == ["1:00"] and tab.count(css(".dangling")) == 1
  tab.cancel_touch()
  wait(2500ms)
  expect tab.texts(role(:timer)) == ["0:58"]
  expect names_in(tab, "Plunge Pool") == ["Bruno", "Yusuf", "Nana"]
}

test "changing night with a bather in the air leaves nobody dangling, and the clock free" {
  tab = open_game()
  pick_up(tab, "Plunge Pool", 6667.0)
  point_along(tab, "Plunge Pool", 2000.0)
  tab.press_in(css("[role=tab][aria-selected=true]"), "right")
  tab.pointer_up()
  tab.press("p")
  wait(2500ms)
  expect tab.count(css(".dangling")) == 0 and tab.texts(role(:timer)) == ["1:18"]
  expect names_in(tab, "Plunge Pool") == ["Greta", "Pip"]
}
