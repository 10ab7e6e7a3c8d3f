import test_tabs { BrowserTab, css, role, wait }
import ./fingerprint { replay }
import ./helpers {
  Way, carry_to_bench, choose_night, names_in, open_game, pick_up, sort_first_night,
}

with test_tabs

fn selected_tab() -> Text { css("[role=tab][aria-selected=true]") }

fn is_asking(tab: BrowserTab) -> Bool { tab.is_visible("Leave this night?") }

fn readings(tab: BrowserTab) -> List<Text> {
  tab.texts(css("[aria-selected=true] .night-name, .clock, .start, .flood"))
}

test "a night that was interrupted by the question ends exactly as it would have" {
  set_time_limit(120s)
  tab = open_game()
  sort_first_night(tab)
  tab.click("Start")
  wait(10s)
  tab.press("r")
  before = readings(tab)
  wait(5s)
  for key in ["p", "r", "f", "m", "?"] { tab.press(key) }
  expect is_asking(tab) and readings(tab) == before and tab.count(css(".help")) == 0

  tab.press("escape")
  expect tab.attribute("Sound", "aria-pressed") == "true"
  expect tab.attribute("Double speed", "aria-pressed") == "false"
  wait(51s)
  undisturbed = replay(:classic(:first_drip), [(0, :nana, :room(0), 0), (0, :bruno, :room(0), 2)])
  expect tab.attribute(css(".report > header"), "data-fingerprint") == "{undisturbed}"
  expect tab.has_text(css(".summary"), "peaked at 47 L")
  tab.click("Try again")
  expect not is_asking(tab) and readings(tab) == ["Night 1", "1:00", "Start", "0 L"]
}

test "every way of leaving a night asks, whether it's running or paused" {
  set_time_limit(300s)
  (way, reached) = each(
    ("click", "Night 3"),
    ("tap", "Night 3"),
    ("right", "Night 2"),
    ("end", "Your nights"),
    ("button", "Night 1"),
    ("r", "Night 1"),
  )
  is_paused = each(false, true)
  tab = open_game()
  tab.click("Start")
  wait(1500ms)
  if is_paused { tab.click("Pause") }

  before = readings(tab)
  try_to_leave(tab, way)
  wait(2s)
  expect is_asking(tab) and tab.is_focused("Keep playing") and readings(tab) == before
  tab.press("enter")
  expect not is_asking(tab) and readings(tab) == before
  wait(1500ms)
  expect (readings(tab) == before) == is_paused

  try_to_leave(tab, way)
  tab.click("Leave")
  expect readings(tab)[0] == reached and tab.is_visible("Start") == (reached != "Your nights")
}

fn try_to_leave(tab: BrowserTab, way: Str) {
  match way {
    "click" => choose_night(tab, 3)
    "tap" => tab.tap(css(".night-name", text: "Night 3"))
    "button" => tab.click(role(:button, "Start over"))
    else => tab.press_in(selected_tab(), way)
  }
}

test "a night that's kept has its own tab selected, and one that's lining up is left freely" {
  tab = open_game()
  choose_night(tab, 2)
  tab.click("Start")
  tab.click("Pause")
  choose_night(tab, 2)
  expect not is_asking(tab)
  tab.press_in(selected_tab(), "right")
  tab.click("Keep playing")
  wait(200ms)
  expect readings(tab)[..3] == ["Night 2", "1:20", "Resume"] and tab.is_focused(selected_tab())

  choose_night(tab, 4)
  tab.click("Leave")
  wait(200ms)
  expect readings(tab)[..3] == ["Night 4", "1:40", "Start"] and tab.is_focused(selected_tab())
  choose_night(tab, 1)
  expect not is_asking(tab) and readings(tab)[0] == "Night 1"
}

test "someone who's in the air when the question comes is put back" {
  set_time_limit(300s)
  way = each(Way.body(4000.0), :tag, :tap, :keys)
  tab = open_game()
  tab.click("Start")
  tab.click("Pause")
  pick_up(tab, "Yusuf", way)
  if way.is_press() { carry_to_bench(tab) }
  wait(400ms)
  expect tab.count(css(".dangling, .is-offered")) > 0
  tab.press("r")
  if way.is_press() { tab.pointer_up() }
  wait(400ms)
  expect tab.is_focused("Keep playing")
  tab.press("escape")
  expect not is_asking(tab) and names_in(tab, "Plunge Pool") == ["Bruno", "Yusuf", "Nana"]
  tab.press("p")
  wait(1500ms)
  expect readings(tab)[1] == "0:59"
}
