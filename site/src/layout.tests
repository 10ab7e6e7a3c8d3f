import test_tabs { BrowserTab, css, wait }
import ./helpers {
  choose_night, drag_tag, is_inside, names_in, open_game, open_night, open_shelf, run, send,
}
import ./rules/design { full_house }

with test_tabs

// The walkers and the water are in the canvas.
fn expect_tags_to_cover_nothing(tab: BrowserTab) {
  parts = tab.bounding_boxes(css(".room :is(h2, .pipe, .mood, .flood), .room > canvas"))
  for tag in tab.bounding_boxes(css(".room .sortable-row")) {
    expect parts.filter(part => part.overlaps(tag)) == []
  }
}

test "six or eight tags leave the Plunge Pool's figures and picture clear" {
  set_time_limit(300s)
  tab = open_game()
  tab.resize(each(1080, 390), 800)
  choose_night(tab, 5)
  line = ["Pip", "Nana", "Otto", "Mabel", "Kenji", "Dara", "Inès", "Greta"][..each(6, 8)]
  send(tab, line, "Plunge Pool")
  tab.click("Start")
  wait(1s)
  expect names_in(tab, "Plunge Pool").join(" ") == line.join(" ") and tab.count(css(".mood")) == 4
  expect_tags_to_cover_nothing(tab)
}

test "at 1280 by 800, a line of four on the last night keeps its names, in one row" {
  set_time_limit(120s)
  tab = open_game()
  choose_night(tab, 5)
  send(
    tab,
    each(["Pip", "Mabel", "Kenji", "Dara"], ["Nana", "Mabel", "Kenji", "Greta"]),
    "Plunge Pool",
  )
  tab.press("p")
  names = tab.bounding_boxes(css("#room-0 .name"))
  expect names.size == 4 and names.all(name => name.width > 15.0 and name.y == names[0].y)
  expect_tags_to_cover_nothing(tab)
}

// A face alone is 32 px wide.
fn names_showing(tab: BrowserTab, place: Str) -> Int {
  tab.bounding_boxes(css("section[aria-label='{place}'] .tags .tag")).count(box => box.width > 32.0)
}

test "a room's tags show their names up to a length of line that suits the screen, and then only faces" {
  set_time_limit(120s)
  (night, width, height, most) = each(
    (5, 1366, 768, 4),
    (5, 844, 390, 4),
    (5, 1100, 800, 3),
    (5, 360, 800, 3),
    (5, 800, 1000, 5),
    (4, 1366, 768, 5),
  )

  tab = open_night(night)
  line = names_in(tab, "The bench")[..most + 1].list()
  for name in line[..most] { drag_tag(tab, name, "Plunge Pool") }
  tab.resize(width, height)
  expect names_showing(tab, "Plunge Pool") == most
  expect (names_showing(tab, "The bench") == 0) == (width == 360)
  drag_tag(tab, line[most], "Plunge Pool")
  expect names_in(tab, "Plunge Pool").size == most + 1 and names_showing(tab, "Plunge Pool") == 0
}

// Phones both ways up, each side of each width at which the layout changes, and low windows.
const screens = [
  (360, 740), (568, 320), (600, 800), (601, 800), (844, 390), (1060, 800), (1061, 800), (1061, 450),
  (1239, 800), (1240, 450), (1366, 650), (1720, 800),
]

test "every night fits a phone" {
  tab = open_game()
  tab.resize(360, 740)
  for night in 1..=5 {
    choose_night(tab, night)
    expect not tab.overflows_horizontally(css("html"))
  }
}

test "all six tabs show on every screen, and push the controls down on none where five didn't" {
  tab = open_game()
  for (width, height) in screens[..] + [(320, 640), (590, 320), (640, 360), (820, 390)] {
    tab.resize(width, height)
    expect not tab.overflows_horizontally(css("html, [role=tablist]"))
    if width > 1060 or (width >= 590 and height <= 500) {
      expect tab.bounding_box(css(".masthead")).height < 50.0
    }
  }
}

fn expect_readable_rooms_on_every_screen(tab: BrowserTab) {
  for (width, height) in screens {
    tab.resize(width, height)
    expect_tags_to_cover_nothing(tab)

    // Nor do the tags get their space by leaving the room, or by squeezing its picture away.
    rooms = tab.bounding_boxes(css(".room"))
    for tag in tab.bounding_boxes(css(".room .sortable-row")) {
      expect rooms.count(room => is_inside(tag, room)) == 1
    }

    expect tab.bounding_boxes(css(".room > canvas")).all(picture => picture.height >= 90.0)
    expect not tab.overflows_horizontally(css("html"))
  }
}

test "no tag covers anything, on any night and any screen, as a line grows" {
  set_time_limit(300s)
  tab = open_game()
  choose_night(tab, each(1, 2, 3, 4))
  run(tab, 1)
  room = tab.texts(css(".room h2"))[0]
  for name in tab.texts(css(".sortable-row .name")) {
    drag_tag(tab, name, room)
    expect_readable_rooms_on_every_screen(tab)
  }

  expect names_in(tab, "The bench").is_empty()
}

test "no tag covers anything on the last night, up to a line of all ten" {
  set_time_limit(300s)
  tab = open_game()
  choose_night(tab, 5)
  tab.press("f")

  // The tenth arrives after a minute.
  send(tab, ["Pip", "Mabel", "Kenji", "Dara"], "Plunge Pool")
  send(tab, ["Nana", "Inès", "Greta"], "Steam Room")
  send(tab, ["Otto"], "Cedar Sauna")
  run(tab, 61)
  for name in tab.texts(css(".sortable-row .name")) {
    drag_tag(tab, name, "Moon Bath")
    expect_readable_rooms_on_every_screen(tab)
  }

  expect names_in(tab, "Moon Bath").size == 10
}

test "no tag covers anything on a player's own night, where all ten can be in a line with fewer rooms" {
  set_time_limit(300s)
  var night = full_house(1000)
  night.course.rooms.truncate(each(1, 2, 3))
  tab = open_shelf([(night, none)])
  tab.click("Play Full House")
  run(tab, 1)
  for name in names_in(tab, "The bench") { drag_tag(tab, name, "Moon Bath") }
  expect names_in(tab, "Moon Bath").size == 10
  expect_readable_rooms_on_every_screen(tab)
}
