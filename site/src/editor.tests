import json
import test_tabs { BrowserTab, css, role, wait }
import ./helpers {
  choose_night, copy_night, go_to_shelf, names_in, numbered, open_game, open_shelf, play_to_the_end,
  send, shelved,
}
import ./rules/bathers { Bather }
import ./rules/design { Design, full_house, twin_taps }
import ./rules/shelf { Shelf }

with test_tabs

fn stored_designs(tab: BrowserTab) -> List<Design> {
  json.decode<Shelf>(tab.stored(:local, "shelf") else "\{}").nights
    .values()
    .map(kept => kept.design)
}

fn type_burst(tab: BrowserTab, burst: Str, from: Str, until: Str, rate: Str) {
  tab.type("{burst} start", from)
  tab.type("{burst} end", until)
  tab.type("{burst} rate", rate)
}

test "a copy of Night 1 starts on the bench, and its best isn't Night 1's" {
  set_time_limit(120s)
  tab = open_shelf([])
  copy_night(tab, 1)
  expect tab.is_focused("Name") and tab.value("Name") == "The First Drip"
  tab.type("Name", "Again")
  tab.click("Save")
  expect tab.is_focused("Play Again")
  tab.click("Play Again")
  expect names_in(tab, "The bench") == ["Nana", "Yusuf", "Bruno"]
  send(tab, ["Nana", "Yusuf", "Bruno"], "Plunge Pool")
  play_to_the_end(tab)
  expect tab.has_text(css(".summary"), "peaked at 47 L") and not tab.is_visible("Next night")

  tab.reload()
  go_to_shelf(tab)
  expect shelved(tab) == ["Again ★★★ Best: 47 L"] and tab.texts(css(".night-stars"))[0] == "☆☆☆"
}

test "Twin Taps can be made, with its bursts in either order" {
  tab = open_shelf([])
  copy_night(tab, 1)
  tab.type("Name", "Twin Taps")
  tab.click("Remove the Plunge Pool")
  tab.click("Save")
  expect tab.texts(css(".problem")) == ["Add at least one room."]
  tab.click("Add the Moon Bath")
  type_burst(tab, "Moon Bath burst 1", "1", "2", "3")
  for _ in 0..2 { tab.click("Add a burst to the Moon Bath") }
  expect not tab.is_visible("Add a burst to the Moon Bath")
    and not tab.is_visible("Add the Moon Bath")
  type_burst(tab, "Moon Bath burst 2", "30", "60", "4.0")
  type_burst(tab, "Moon Bath burst 3", "0", "20", "3.0")
  tab.click("Remove Moon Bath burst 1")
  tab.type("Moon Bath drip 1", "Tile 8 (3.75 m)")
  for name in ["Nana", "Yusuf", "Pip", "Mabel", "Dara"] { tab.click("{name} comes") }
  tab.type("Bruno arrives at", "25")
  tab.click("Save")
  expect stored_designs(tab) == [twin_taps()]
}

test "Save refuses a broken limit, says why beside the field, and keeps what was typed" {
  set_time_limit(120s)
  tab = open_shelf([(twin_taps(), 52_000)])
  before = tab.stored(:local, "shelf")
  rate = "The rate has to be from 0.5 to 12.0 L/s, in tenths."
  refusals = [
    ("Name", "   ", "A name needs 1 to 30 characters."),
    ("Name", "1234567890123456789012345678901", "A name needs 1 to 30 characters."),
    ("Closing time (s)", "59", "That's too early for these bursts and arrivals, which need 60 s."),
    ("Closing time (s)", "181", "Closing time has to be from 30 to 180 whole seconds."),
    (
      "Moon Bath burst 2 start",
      "24",
      "It has to start at least 5 s after burst 1, which ends at 20 s.",
    ),
    ("Moon Bath burst 1 end", "4", "It has to last at least 5 s."),
    ("Moon Bath burst 1 rate", "0.4", rate),
    ("Moon Bath burst 1 rate", "12.1", rate),
    ("Moon Bath burst 1 rate", "3.25", rate),
    ("Moon Bath burst 1 rate", "fast", rate),
    (
      "Bruno arrives at",
      "60",
      "Bruno has to arrive before closing time, at a whole second from 0 to 59.",
    ),
  ]

  for (field, typed, why) in refusals {
    tab.click("Edit Twin Taps")
    expect tab.count(css(".problem")) == 0
    tab.type(field, typed)
    tab.click("Save")
    expect tab.texts(css("#{tab.attribute(field, "aria-describedby") else ""}")) == [why]
    expect tab.value(field) == typed and tab.is_focused(css("[aria-invalid=true]:focus"))
    tab.click("Cancel")
  }

  tab.click("Edit Twin Taps")
  for name in ["Pip", "Mabel", "Dara"] { tab.type("{name} arrives at", "1") }
  tab.click("Save")
  expect tab.texts(css("#regulars .problem")) == ["At least one regular has to arrive at 0."]
  tab.click("Cancel")
  expect tab.stored(:local, "shelf") == before and shelved(tab) == ["Twin Taps ★★☆ Best: 52 L"]
}

test "Save marks every wrong field at once, and the focus goes to the burst's start" {
  tab = open_shelf([])
  copy_night(tab, 1)
  type_burst(tab, "Plunge Pool burst 1", "soon", "61", "3.9")
  for drip in [1, 2] { tab.type("Plunge Pool drip {drip}", "Tile 8 (3.75 m)") }
  tab.click("Save")
  expect tab.texts(css(".problem")) == [
    "That's too early for these bursts and arrivals, which need 61 s.",
    "The start has to be a whole second from 0 to 55.",
    "It has to end by closing time, at a whole second up to 60.",
    "The two drips have to be over different tiles.",
  ]
  expect tab.count(css("[aria-invalid=true]")) == 4 and tab.is_focused("Plunge Pool burst 1 start")
}

test "Save accepts what only just keeps a limit, and any such change clears the best" {
  set_time_limit(120s)
  (field, typed) = each(
    ("Closing time (s)", "180"),
    ("Moon Bath burst 2 start", "25"),
    ("Moon Bath burst 1 end", "5"),
    ("Moon Bath burst 1 rate", "0.5"),
    ("Moon Bath burst 1 rate", "12.0"),
    ("Bruno arrives at", "59"),
    ("Bruno arrives at", "26"),
  )

  tab = open_shelf([(twin_taps(), 52_000)])
  tab.click("Edit Twin Taps")
  tab.type(field, typed)
  tab.click("Save")
  expect shelved(tab) == ["Twin Taps ☆☆☆ No best yet"]
  tab.click("Edit Twin Taps")
  expect tab.value(field) == typed
}

test "a new name sets off no shortcut, shows as it was typed, and keeps the best" {
  name = `Prim & <b>"Inès"</b> #1? 50%+`
  tab = open_shelf([(twin_taps(), 52_000)])
  tab.click("Edit Twin Taps")
  for key in ["m", "?", "f", "p"] { tab.press_in("Moon Bath drip 2", key) }
  tab.type("Name", name)
  tab.press("enter")
  expect shelved(tab) == ["{name} ★★☆ Best: 52 L"] and tab.count(css(".help")) == 0
  tab.click("Play {name}")
  expect tab.texts(css(".briefing h2, .best")) == [name, "Your best: 52 L"]
  expect tab.attribute("Sound", "aria-pressed") == "true"
  expect tab.attribute("Double speed", "aria-pressed") == "false"
}

test "the keys alone make a night and play it" {
  tab = open_shelf([])
  tab.press_in("New night", "enter")
  for key in ["down", "enter"] { tab.press(key) }
  tab.press_in("Add a burst to the Plunge Pool", "enter")
  for key in ["5", "0", "tab", "6", "0", "tab", "2"] { tab.press(key) }
  tab.press_in("Nana comes", "space")
  for key in ["tab", "7", "enter", "enter"] { tab.press(key) }
  expect tab.texts(css(".briefing h2, .latecomer small")) == ["Room after Room", "here in 7 s"]
  expect tab.count(css(".night:focus-visible")) == 0
}

test "what's typed waits through a visit to another night, which is left only after asking" {
  tab = open_shelf([])
  copy_night(tab, 3)
  tab.type("Name", "Half done")
  tab.type("Moon Bath burst 1 rate", "2.75")
  choose_night(tab, 1)
  tab.click("Start")
  go_to_shelf(tab)
  tab.click("Leave")
  tab.click("Save")
  expect tab.value("Name") == "Half done" and tab.is_focused("Moon Bath burst 1 rate")
  expect tab.value("Moon Bath burst 1 rate") == "2.75" and stored_designs(tab).is_empty()
}

test "a copy of Night 3 says that its rate was rounded, and is ready to save" {
  tab = open_shelf([])
  copy_night(tab, 3)
  rate = "Moon Bath burst 1 rate"
  expect tab.value(rate) == "2.8" and tab.texts(css(".rounded")) == ["Rounded from 2.75"]
  expect tab.attribute(rate, "aria-describedby") == tab.attribute(css(".rounded"), "id")
  tab.click("Save")
  tab.click("Play Mind the Floor")
  expect tab.texts(css(".pipe"))[1] == "Bursts in 15 s, at 3.2 L/s +20 L surge"
  go_to_shelf(tab)
  tab.click("Edit Mind the Floor")
  expect tab.value(rate) == "2.8" and tab.count(css(".rounded")) == 0
}

test "the note on rounding goes with the rate that it's about" {
  tab = open_shelf([])
  copy_night(tab, 3)
  for (typed, notes) in [("2.7", 0), ("fast", 0), ("2,8", 1)] {
    tab.type("Moon Bath burst 1 rate", typed)
    expect tab.count(css(".rounded")) == notes
  }

  tab.click("Add a burst to the Moon Bath")
  type_burst(tab, "Moon Bath burst 2", "0", "5", "2.8")
  expect tab.count(css(".rounded")) == 1
  tab.click("Remove Moon Bath burst 1")
  expect tab.count(css(".rounded")) == 0
}

test "a full shelf takes no new night, even one that was begun before another tab filled it" {
  set_time_limit(120s)
  tab = open_shelf(numbered(twin_taps(), 19))
  other = open_game()
  go_to_shelf(other)
  for it in [tab, other] { copy_night(it, 1) }
  other.click("Save")
  expect other.is_disabled("New night") and other.has_text(css(".shelf"), "The shelf is full.")
  tab.click("Save")
  expect tab.has_text(css(".editor"), "The shelf is full.") and stored_designs(tab).size == 20

  other.click("Edit N1")
  other.type("Name", "First")
  other.click("Save")
  expect shelved(other)[0] == "First ★★★ Best: 1 L"
}

test "a night that another tab changes in mid-play gets no best from that play, and shows none" {
  set_time_limit(120s)
  tab = open_shelf([(twin_taps(), 80_000)])
  tab.click("Play Twin Taps")
  send(tab, ["Pip", "Mabel", "Dara"], "Moon Bath")
  other = open_game()
  go_to_shelf(other)
  other.click("Edit Twin Taps")
  other.type("Bruno arrives at", "26")
  other.click("Save")
  expect tab.count(css(".best")) == 0
  play_to_the_end(tab)
  expect tab.has_text(css(".summary"), "52 L") and shelved(other) == ["Twin Taps ☆☆☆ No best yet"]
}

test "if the browser won't save, the page says so, and the night can still be played" {
  tab = open_shelf([])
  tab.set_storage_full(true)
  copy_night(tab, 2)
  tab.click("Save")
  expect tab.has_text(css(".shelf [role=alert]"), "This browser won't save")
  tab.click("Play Room after Room")
  tab.click("Start")
  wait(2500ms)
  expect tab.texts(role(:timer)) == ["1:18"]
}

test "the largest night can be made on a phone, either way up, with no sideways scrolling" {
  set_time_limit(240s)
  (width, height) = each((360, 800), (844, 390))
  tab = open_shelf([])
  tab.resize(width, height)
  copy_night(tab, 1)
  tab.type("Name", "Full House")
  tab.type("Closing time (s)", "180")
  tab.tap("Remove the Plunge Pool")
  for room in ["Moon Bath", "Cedar Sauna", "Steam Room", "Plunge Pool"] {
    tab.tap("Add the {room}")
    for i, (from, until) in [("0", "55"), ("60", "115"), ("120", "180")] {
      if i > 0 { tab.tap("Add a burst to the {room}") }
      type_burst(tab, "{room} burst {i + 1}", from, until, "1.0")
    }

    tab.type("{room} drip 1", "Tile 1 (0.25 m)")
    tab.type("{room} drip 2", "Tile 16 (7.75 m)")
  }

  for bather in Bather.all {
    // Each box scrolls to where the last one was, and a quick tap there would be a double press.
    wait(1s)
    if not tab.is_checked("{bather.title} comes") { tab.tap("{bather.title} comes") }
  }

  expect not tab.overflows_horizontally(css("html, .editor, [role=tablist]"))
  tab.tap("Save")
  expect stored_designs(tab) == [full_house(1000)]
  expect not tab.overflows_horizontally(css("html, .shelf"))
}

test "removing a room or a burst leaves the others as they were, and a room is added last" {
  tab = open_shelf([])
  copy_night(tab, 5)
  tab.click("Remove the Steam Room")
  tab.press_in("Remove Plunge Pool burst 1", "enter")
  expect tab.is_focused("Add a burst to the Plunge Pool")
  tab.click("Add the Steam Room")
  type_burst(tab, "Steam Room burst 1", "1", "6", "2")
  tab.click("Save")
  expect stored_designs(tab)[0].course.rooms
      .map(it => (it.room.title, it.bursts[0].from, it.drips.size))
    == [("Plunge Pool", 95, 0), ("Cedar Sauna", 30, 0), ("Moon Bath", 55, 1), ("Steam Room", 1, 0)]
}

test "nothing that's pressed or typed at random breaks the editor" {
  set_time_limit(120s)
  tab = open_shelf([(twin_taps(), 52_000)])
  copy_night(tab, 5)
  tab.run_random_steps(60)
}

const question = "This night was changed in another tab. Replace it?"

// A copy of Night 1 called "Mine" is open in the first tab's editor, and on the second's shelf.
fn open_mine_twice() -> (BrowserTab, BrowserTab) {
  tab = open_shelf([])
  copy_night(tab, 1)
  tab.type("Name", "Mine")
  tab.click("Save")
  tab.click("Edit Mine")
  other = open_game()
  go_to_shelf(other)
  (tab, other)
}

fn change_mine(tab: BrowserTab, field: Str, typed: Str) {
  tab.click("Edit Mine")
  tab.type(field, typed)
  tab.click("Save")
}

fn play_mine(tab: BrowserTab) {
  tab.click("Play Mine")
  send(tab, ["Nana", "Yusuf", "Bruno"], "Plunge Pool")
  play_to_the_end(tab)
  tab.click("Close")
  go_to_shelf(tab)
}

fn rates(tab: BrowserTab) -> List<Int> {
  stored_designs(tab).map(design => design.course.rooms[0].bursts[0].flow)
}

test "Save asks each time before it replaces another tab's rate and best" {
  set_time_limit(120s)
  (tab, other) = open_mine_twice()
  change_mine(other, "Plunge Pool burst 1 rate", "3.0")
  play_mine(other)
  tab.type("Name", "Renamed")
  for way_out in ["Keep editing", "escape"] {
    tab.click("Save")
    expect tab.is_visible(question)
    if way_out == "escape" { tab.press("escape") } else { tab.click(way_out) }
    expect not tab.is_visible(question) and tab.value("Name") == "Renamed"
    expect shelved(other) == ["Mine ★★★ Best: 15 L"] and rates(other) == [3000]
  }

  tab.click("Save")
  tab.click("Replace")
  for it in [tab, other] {
    expect shelved(it) == ["Renamed ☆☆☆ No best yet"] and rates(it) == [3900]
  }

  expect tab.is_focused("Play Renamed")
}

test "a best from another tab is no difference, and Save keeps it without asking" {
  set_time_limit(120s)
  (tab, other) = open_mine_twice()
  play_mine(other)
  tab.type("Name", "Renamed")
  tab.click("Save")
  expect shelved(tab) == ["Renamed ★★★ Best: 47 L"]
}

test "Save asks before it replaces a name from another tab" {
  (tab, other) = open_mine_twice()
  change_mine(other, "Name", "Theirs")
  tab.type("Name", "Renamed")
  tab.click("Save")
  expect tab.is_visible(question) and shelved(other) == ["Theirs ☆☆☆ No best yet"]
}

test "Save doesn't ask if another tab has changed the night and then changed it back" {
  (tab, other) = open_mine_twice()
  change_mine(other, "Name", "Theirs")
  other.click("Edit Theirs")
  other.type("Name", "Mine")
  other.click("Save")
  tab.type("Name", "Renamed")
  tab.click("Save")
  expect not tab.is_visible(question) and shelved(other) == ["Renamed ☆☆☆ No best yet"]
}

test "editing afresh takes up another tab's change, and then Save doesn't ask" {
  (tab, other) = open_mine_twice()
  change_mine(other, "Plunge Pool burst 1 rate", "3.0")
  tab.click("Save")
  expect tab.is_visible(question)
  for button in ["Keep editing", "Cancel", "Edit Mine"] { tab.click(button) }
  expect tab.value("Plunge Pool burst 1 rate") == "3.0"
  tab.click("Save")
  expect not tab.is_visible(question) and tab.is_focused("Play Mine") and rates(tab) == [3000]
}

test "Replace leaves the editor open if the night has gone and the shelf has filled up meanwhile" {
  set_time_limit(120s)
  tab = open_shelf(numbered(twin_taps(), 20))
  tab.click("Edit N1")
  expect tab.texts(css(".editor h2")) == ["Edit this night"]
  tab.type("Name", "Renamed")
  other = open_game()
  go_to_shelf(other)
  other.click("Edit N1")
  other.type("Name", "Theirs")
  other.click("Save")
  tab.click("Save")
  expect tab.is_visible(question)

  for button in ["Delete Theirs", "Delete"] { other.click(button) }
  copy_night(other, 1)
  other.click("Save")
  tab.click("Replace")
  expect tab.value("Name") == "Renamed"
  expect tab.texts(css(".editor :is(h2, .problem)"))
    == ["A new night", "The shelf is full. Delete a night to make room for another."]

  for button in ["Delete N2", "Delete"] { other.click(button) }
  tab.click("Save")
  expect shelved(tab)[18..] == ["The First Drip ☆☆☆ No best yet", "Renamed ☆☆☆ No best yet"]
}

test "a night that another tab deletes is saved as a new one, even while Save is asking" {
  (tab, other) = open_mine_twice()
  is_asking = each(false, true)
  if is_asking {
    change_mine(other, "Closing time (s)", "70")
    tab.click("Save")
  }

  other.click("Delete Mine")
  other.click("Delete")
  tab.click(if is_asking { "Replace" } else { "Save" })
  expect shelved(other) == ["Mine ☆☆☆ No best yet"] and stored_designs(tab)[0].course.seconds == 60
}

test "Save asks about a change that this tab hasn't heard of yet" {
  tab = open_shelf([(twin_taps(), 52_000)])
  tab.click("Edit Twin Taps")
  theirs = (tab.stored(:local, "shelf") else "").replace("Twin Taps", "Theirs")
  tab.store(:local, "shelf", theirs, is_heard: false)
  tab.click("Save")
  expect tab.is_visible(question) and tab.is_focused("Keep editing")
  expect tab.stored(:local, "shelf") == theirs
}

test "a tab's own saves are no reason to ask, even if the browser won't keep them" {
  tab = open_shelf([(twin_taps(), none)])
  tab.set_storage_full(each(false, true))
  for (from, to) in [("Twin Taps", "Once"), ("Once", "Twice")] {
    tab.click("Edit {from}")
    tab.type("Name", to)
    tab.click("Save")
    expect shelved(tab) == ["{to} ☆☆☆ No best yet"]
  }
}
