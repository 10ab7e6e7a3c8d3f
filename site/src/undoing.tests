import test_tabs { BoundingBox, BrowserTab, css, wait }
import ./helpers {
  Hand, Way, carry_to, carry_to_bench, choose_night, drag_tag, is_inside, release, names_in,
  open_game, open_night, open_shelf, pick_up, picture, press_on, run, section, send,
  sort_first_night,
}
import ./rules/design { twin_taps }

with test_tabs

fn line_in(tab: BrowserTab) -> Text { names_in(tab, "Plunge Pool").join(" ") }

// Night 1 in the right order, paused at 10 s, with Yusuf just dropped on the bench.
fn open_slip() -> BrowserTab {
  tab = open_game()
  sort_first_night(tab)
  run(tab, 10)
  drag_tag(tab, "Yusuf", "The bench")
  tab
}

test "while lining up, U takes back the latest move once, and Start leaves nothing to undo" {
  set_time_limit(120s)
  tab = open_game()
  expect line_in(tab) == "Bruno Yusuf Nana" and tab.is_disabled("Undo")
  sort_first_night(tab)
  for _ in 0..2 { tab.press_in("Move Yusuf", "space") }
  wait(10s)
  expect not tab.is_disabled("Undo")
  for _ in 0..2 {
    tab.press("u")
    expect line_in(tab) == "Nana Bruno Yusuf" and tab.is_disabled("Undo")
  }

  wait(400ms)
  drag_tag(tab, "Bruno", "Plunge Pool")
  tab.click("Start")
  expect tab.is_disabled("Undo")
  tab.click("Double speed")
  wait(31s)
  expect tab.has_text(css(".summary"), "peaked at 47 L")
}

test "a slip in a pause is undone a minute later, with its spot and its water" {
  set_time_limit(120s)
  tab = open_slip()
  expect tab.texts(css(".clock, .flood")) == ["0:50", "18 L"]
  wait(60s)
  tab.click("Undo")
  wait(400ms)
  expect line_in(tab) == "Nana Yusuf Bruno" and tab.is_disabled("Undo")
  expect tab.texts(css(".clock, .start, .flood")) == ["0:50", "Resume", "9 L"]

  // The keys still work, though the button that had the focus is disabled.
  for key in ["f", "p"] { tab.press(key) }
  wait(26s)
  expect tab.has_text(css(".summary"), "peaked at 48 L")
  expect tab.texts(css(".report .stars")) == ["★★★"]
}

test "Undo lasts through Resume, for three of the night's seconds at either speed" {
  set_time_limit(120s)
  tab = open_slip()
  is_fast = each(false, true)
  if is_fast { tab.press("f") }
  tab.press("p")
  wait(if is_fast { 1400ms } else { 2800ms })
  expect not tab.is_disabled("Undo")
  wait(200ms)
  tab.press("u")
  expect tab.is_disabled("Undo") and line_in(tab) == "Nana Bruno"
}

test "a move is taken back however it was made, while the night runs on" {
  set_time_limit(120s)
  tab = open_game()
  choose_night(tab, 2)
  tab.click("Start")
  wait(400ms)
  way = each(Way.body(4860.0), :tag, :tap, :keys)
  pick_up(tab, "Pip", way)
  match way {
    :tap => tab.tap(section("Steam Room"))
    :keys => for key in ["down", "space"] { tab.press(key) }
    else => {
      carry_to(tab, picture("Steam Room"), 400.0, 80.0)
      release(tab)
    }
  }

  wait(400ms)
  expect names_in(tab, "Steam Room") == ["Pip"]
  tab.press("u")
  expect line_in(tab) == "Greta Pip" and names_in(tab, "Steam Room").is_empty()
  expect tab.is_visible("Pause")
}

test "U does nothing while someone is held, in any way" {
  set_time_limit(120s)
  (way, is_carried) = each<(Way, Bool)>(
    (:body(8000.0), true),
    (:tag, true),
    (:tag, false),
    (:tap, false),
    (:keys, false),
  )
  tab = open_slip()
  pick_up(tab, "Bruno", way)
  if is_carried { carry_to_bench(tab) }
  wait(400ms)
  expect tab.is_disabled("Undo")
  tab.press("u")
  tab.press("escape")
  if way.is_press() { tab.pointer_up() }
  wait(400ms)
  expect line_in(tab) == "Nana Bruno"
  tab.press("u")
  expect line_in(tab) == "Nana Yusuf Bruno"
}

test "a tap or a click on Undo does nothing while a tag waits to be put down" {
  set_time_limit(120s)
  tab = open_slip()
  pick_up(tab, "Bruno", each(Way.tap, :keys))
  hand = each(Hand.finger, :mouse)
  press_undo(tab, hand)
  expect line_in(tab) == "Nana Bruno"
  tab.press("escape")
  press_undo(tab, hand)
  expect line_in(tab) == "Nana Yusuf Bruno"
}

// This presses where the button is, whether or not it's disabled.
fn press_undo(tab: BrowserTab, hand: Hand) {
  box = tab.bounding_box(css(".controls"))
  (x, y) = (tab.bounding_box("Undo").x - box.x + 10.0, box.height / 2.0)
  press_on(tab, css(".controls"), x, y, hand: hand)
  if hand == :mouse { wait(200ms) }
  release(tab, hand: hand)
  wait(600ms)
}

test "U waits while the page asks about leaving, and another attempt has nothing to undo" {
  set_time_limit(120s)
  tab = open_slip()
  tab.press("r")
  tab.press("u")
  tab.click("Keep playing")
  expect line_in(tab) == "Nana Bruno"
  tab.press("u")
  expect line_in(tab) == "Nana Yusuf Bruno"

  wait(400ms)
  drag_tag(tab, "Nana", "The bench")
  tab.press("r")
  tab.click("Leave")
  tab.press("u")
  expect line_in(tab) == "Nana Yusuf Bruno" and tab.is_disabled("Undo")
  wait(400ms)
  drag_tag(tab, "Nana", "The bench")
  choose_night(tab, 2)
  expect tab.is_disabled("Undo")
}

test "an undo that overflows a room brings up the report, even in a pause" {
  set_time_limit(120s)
  tab = open_game()
  choose_night(tab, 2)
  drag_tag(tab, "Greta", "The bench")
  send(tab, ["Yusuf", "Bruno"], "Plunge Pool")
  send(tab, ["Otto"], "Steam Room")
  run(tab, 47)
  send(tab, ["Yusuf"], "Steam Room")
  run(tab, 2)
  expect tab.texts(css(".flood")) == ["3 L", "95 L"]
  tab.click("Undo")
  expect tab.texts(css(".report h2")) == ["The Steam Room overflowed"]
}

test "on a player's own night, Undo returns someone to the bench, even after a shuffle there" {
  tab = open_shelf([(twin_taps(), none)])
  tab.click("Play Twin Taps")
  send(tab, ["Mabel"], "Moon Bath")
  drag_tag(tab, "Pip", "The bench")
  tab.click("Undo")
  expect names_in(tab, "The bench") == ["Pip", "Mabel", "Dara"]
}

test "How to play lists Undo and its key" {
  tab = open_game()
  tab.press("?")
  expect tab.has_text(css(".help"), "Undo takes back your latest move")
  expect tab.texts(css(".help :is(dt, dd)"))[4..6] == ["Undo", "U"]
}

test "the clock, Undo and Pause are in sight on a phone, either way up, with a finger or a mouse" {
  set_time_limit(120s)
  tab = open_night(5, hand: each(Hand.finger, :mouse))
  tab.click("Start")
  for (width, height) in [(360, 800), (844, 390), (320, 640), (568, 320)] {
    tab.resize(width, height)
    window = BoundingBox { x: 0.0, y: 0.0, width: F64(width), height: F64(height) }
    boxes = tab.bounding_boxes(css(".clock, .controls button"))
    expect boxes.size == 7 and tab.is_visible("Undo") and tab.is_visible("Pause")
    for i, box in boxes {
      expect is_inside(box, window) and box.width >= 32.0
      expect not boxes[..i].any(other => other.overlaps(box))
    }

    expect not tab.overflows_horizontally(css("html, .controls, .start"))
  }
}
