import test_tabs { css, role, wait }
import ./helpers {
  choose_night, go_to_shelf, names_in, numbered, open_game, open_shelf, run, send, shelved,
}
import ./rules/design { full_house, twin_taps }

with test_tabs

test "a fresh browser's shelf says that it's empty, and no shortcut reaches the night behind it" {
  tab = open_game()
  go_to_shelf(tab)
  expect tab.has_text(css(".shelf"), "The shelf is empty") and tab.count(role(:timer)) == 0
  tab.press("p")
  wait(2s)
  choose_night(tab, 1)
  expect tab.texts(role(:timer)) == ["1:00"] and tab.is_visible("Start")
}

test "a kept night plays as the five do, and keeps a best of its own" {
  set_time_limit(180s)
  tab = open_shelf([(twin_taps(), none), (twin_taps(), 80_000)])
  tab.click(css("#play-night-0"))
  expect tab.texts(css(".briefing h2")) == ["Twin Taps"] and tab.count(css(".best")) == 0
  expect tab.texts(css(".pipe")) == ["Leaking 3.2 L/s for 20 s +20 L surge"]
  expect names_in(tab, "The bench") == ["Pip", "Mabel", "Dara"]
  expect tab.texts(css(".latecomer small")) == ["here in 25 s"]
  send(tab, ["Pip", "Mabel", "Dara"], "Moon Bath")
  tab.press("f")
  run(tab, 22)
  expect tab.texts(css(".pipe")) == ["Bursts in 8 s, at 4.2 L/s +20 L surge"]
  run(tab, 39)
  expect tab.texts(css(".report .stars, .report .mood")) == ["★★☆", "Settled into rhythm"]
  expect tab.texts(css(".figures dd"))[..2] == ["160 L", "52 L"]
    and not tab.is_visible("Next night")

  tab.click("Try again")
  expect names_in(tab, "Moon Bath") == ["Pip", "Mabel", "Dara"]
  send(tab, ["Mabel", "Pip"], "Moon Bath")
  run(tab, 39)
  expect tab.texts(css(".summary")) == ["You held out for 37 of 60 seconds."]
  expect tab.texts(css(".figures dd"))[3..] == ["8", "4"]
  expect tab.texts(css(".best")) == ["Your best: 52 L"]

  tab.reload()
  go_to_shelf(tab)
  expect shelved(tab) == ["Twin Taps ★★☆ Best: 52 L", "Twin Taps ★☆☆ Best: 80 L"]
  expect tab.stored(:local, "records") is none
}

test "going to the shelf from a night in progress asks, and a no changes nothing" {
  set_time_limit(120s)
  tab = open_shelf([(twin_taps(), none)])
  tab.click("Play Twin Taps")
  send(tab, ["Pip", "Mabel", "Dara"], "Moon Bath")
  tab.press("f")
  tab.click("Start")
  wait(5s)
  go_to_shelf(tab)
  expect tab.is_visible("Leave this night?")
  tab.click("Keep playing")
  wait(26s)
  expect tab.texts(css(".figures dd"))[..2] == ["160 L", "52 L"]

  tab.click("Try again")
  tab.click("Start")
  tab.press_in(css("[aria-selected=true]"), "enter")
  tab.click("Leave")
  expect shelved(tab) == ["Twin Taps ★★☆ Best: 52 L"]
  choose_night(tab, 2)
  expect tab.texts(role(:timer)) == ["1:20"] and not tab.is_visible("Leave this night?")
}

test "deleting asks first, and leaves each other night its best" {
  tab = open_shelf(numbered(twin_taps(), 20))
  rows = List.filled_by(20, i => "N{i + 1} ★★★ Best: {i + 1} L")
  tab.click("Delete N7")
  tab.click("Cancel")
  expect shelved(tab) == rows
  tab.click("Delete N7")
  tab.click(css("dialog button", text: "Delete"))
  tab.reload()
  go_to_shelf(tab)
  expect shelved(tab) == rows[..6] + rows[7..]
}

test "a stored night that breaks a limit isn't offered, and the others are" {
  tab = open_shelf(numbered(twin_taps(), 3))
  stored = tab.stored(:local, "shelf") else panic("nothing is stored")
  tab.store(
    :local,
    "shelf",
    stored.replace(`"N2","course":{"seconds":60`, `"N2","course":{"seconds":181`),
  )
  tab.reload()
  go_to_shelf(tab)
  expect shelved(tab) == ["N1 ★★★ Best: 1 L", "N3 ★★★ Best: 3 L"]
  tab.store(:local, "shelf", "not json")
  tab.reload()
  go_to_shelf(tab)
  expect tab.has_text(css(".shelf"), "The shelf is empty")
}

test "a night from the foot of a long shelf opens at its top, on a phone" {
  tab = open_shelf(numbered(full_house(1000), 20))
  tab.resize(360, 800)
  tab.tap("Play N20")
  wait(400ms)
  expect tab.bounding_box(css(".briefing h2")).y > 100.0
}
