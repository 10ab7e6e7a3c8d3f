import json
import test_tabs {
  BoundingBox, BrowserTab, TestColor, becomes_true, css, open_blank_tab, open_tab, wait,
}
import ./rules/design { Design }
import ./rules/shelf { Peak, Shelf }

// Few frames make a long night quick to test, and the rules play out the same at any rate.
pub fn open_game() -> BrowserTab {
  tab = open_tab("/")
  tab.set_frame_rate(5)
  wait(200ms)
  tab
}

pub type Hand = mouse | finger

pub fn open_night(number: Int, hand: Hand = :mouse) -> BrowserTab {
  tab = open_blank_tab()
  if hand == :finger { tab.add_touch_screen() }
  tab.visit("/")
  tab.set_frame_rate(5)
  choose_night(tab, number)
  tab
}

pub fn picture(room: Str) -> Text { css("canvas[aria-label='The {room}']") }

// The pixel that's this far along a room's walk, and this many of the picture's units above it.
pub fn pixel_at(tab: BrowserTab, room: Str, millimeters: F64, up: F64) -> (F64, F64) {
  box = tab.bounding_box(picture(room))
  scale = min(box.width / 660.0, box.height / 190.0)
  x = 132.0 * scale + (box.width - 208.0 * scale) * millimeters / 8000.0
  (x, box.height - (54.0 + up) * scale)
}

pub fn hex(color: TestColor) -> Text { "#{color.r.hex(2)}{color.g.hex(2)}{color.b.hex(2)}" }

pub fn color_in(tab: BrowserTab, room: Str, millimeters: F64, up: F64) -> Text {
  (x, y) = pixel_at(tab, room, millimeters, up)
  hex(tab.color_at(picture(room), x, y))
}

// The colors of some bathers' towels.
pub const nana = "#c79bf2"
pub const yusuf = "#3ec98a"
pub const bruno = "#f0524f"

pub fn tag(name: Str) -> Text { css(".sortable-row .tag", showing: name) }

// A place is a room's title, or "The bench".
pub fn section(place: Str) -> Text { css("section[aria-label='{place}']") }

pub fn tags_in(place: Str) -> Text { css("section[aria-label='{place}'] .tags") }

// The names on the tags in a room or on "The bench", in order.
pub fn names_in(tab: BrowserTab, place: Str) -> List<Text> {
  tab.texts(css("section[aria-label='{place}'] .tags .name"))
}

pub fn place_of(tab: BrowserTab, name: Str) -> Text {
  tab.attribute(css("section:has([aria-label='Move {name}'])"), "aria-label")
    else panic("every section has a label")
}

// The ways to pick someone up. A body is pressed this many millimeters along its room's walk.
pub type Way = body(F64) | tag | handle | tap | keys

// A press lasts until `release`. After a tap or the keys, a tag waits to be put down.
pub fn Way.is_press(self) -> Bool { self is not :tap | :keys }

// A mouse that presses someone lifts them only once it moves.
pub fn pick_up(tab: BrowserTab, name: Str, way: Way, hand: Hand = :mouse) {
  match way {
    :body(millimeters) => {
      room = place_of(tab, name)
      (x, y) = pixel_at(tab, room, millimeters, 40.0)
      press_on(tab, picture(room), x, y, hand: hand)
    }
    :tag => press_on(tab, tag(name), 16.0, 16.0, hand: hand)
    :handle => press_on(tab, "Move {name}", 12.0, 16.0, hand: hand)
    :tap => tab.tap("Move {name}")
    :keys => tab.press_in("Move {name}", "space")
  }

  // A finger has to rest on a body or a tag to lift it, and two quick taps would be a double press.
  if way is :tap or (hand == :finger and way is :body(_) | :tag) { wait(400ms) }
}

pub fn press_on(tab: BrowserTab, target: Str, x: F64, y: F64, hand: Hand = :mouse) {
  if hand == :finger {
    tab.finger_down(target, x, y)
  } else {
    tab.point_at(target, x, y)
    tab.pointer_down()
  }
}

// Moves a press to this point of a target, which is scrolled into sight if need be.
pub fn carry_to(tab: BrowserTab, target: Str, x: F64, y: F64, hand: Hand = :mouse) {
  if hand == :finger { tab.finger_move(target, x, y) } else { tab.point_at(target, x, y) }
  wait(200ms)
}

pub fn carry_to_bench(tab: BrowserTab) { carry_to(tab, tags_in("The bench"), 30.0, 20.0) }

// Moves a press to this far along a room's picture.
pub fn carry_along(
  tab: BrowserTab,
  room: Str,
  millimeters: F64,
  up: F64 = 40.0,
  hand: Hand = :mouse,
) {
  (x, y) = pixel_at(tab, room, millimeters, up)
  carry_to(tab, picture(room), x, y, hand: hand)
}

// Moves a press to this point of the window, and scrolls nothing.
pub fn slide_to(tab: BrowserTab, x: F64, y: F64, hand: Hand = :mouse) {
  carry_to(tab, css("html"), x, y - tab.bounding_box(css("html")).y, hand: hand)
}

pub fn release(tab: BrowserTab, hand: Hand = :mouse) {
  if hand == :finger { tab.finger_up() } else { tab.pointer_up() }
  wait(400ms)
}

// Drags a tag to one end of a room's line, or of the bench.
pub fn drag_tag(tab: BrowserTab, name: Str, place: Str, to_front: Bool = false) {
  pick_up(tab, name, :tag)
  box = tab.bounding_box(tags_in(place))
  carry_to(tab, tags_in(place), if to_front { 4.0 } else { box.width - 4.0 }, box.height - 15.0)
  release(tab)
}

// Each of these goes to the drain end of the line, so they're given slowest first.
pub fn send(tab: BrowserTab, names: [Str], room: Str) {
  for name in names { drag_tag(tab, name, room) }
}

// Puts the first night's line in order, slowest first.
pub fn sort_first_night(tab: BrowserTab) {
  drag_tag(tab, "Nana", "Plunge Pool", to_front: true)
  drag_tag(tab, "Bruno", "Plunge Pool")
}

// Moves someone by a tap on their handle, and another on their new place.
pub fn tap_across(tab: BrowserTab, name: Str, place: Str) {
  pick_up(tab, name, :tap)
  tab.tap(section(place))
  wait(400ms)
  expect names_in(tab, place).has(name)
}

pub fn choose_night(tab: BrowserTab, number: Int) {
  tab.click(css(".night-name", text: "Night {number}"))
  wait(200ms)
}

pub fn play_to_the_end(tab: BrowserTab) {
  tab.click("Double speed")
  tab.click("Start")
  expect becomes_true(70s, () => tab.count(css(".report")) == 1)
  wait(200ms)
}

// Lets the night run for this many of its seconds, at whichever speed it's set to, and pauses it.
pub fn run(tab: BrowserTab, seconds: Int) {
  is_fast = tab.attribute("Double speed", "aria-pressed") == "true"
  tab.press("p")
  wait(if is_fast { 500ms * seconds + 200ms } else { 1s * seconds })
  if tab.count(css(".report")) == 0 { tab.press("p") }
}

// Boxes are placed by fractions of a pixel, and scrolled by whole ones.
pub fn is_inside(inner: BoundingBox, outer: BoundingBox) -> Bool {
  inner.x > outer.x - 1.0
    and inner.y > outer.y - 1.0
    and inner.x + inner.width < outer.x + outer.width + 1.0
    and inner.y + inner.height < outer.y + outer.height + 1.0
}

pub fn go_to_shelf(tab: BrowserTab) {
  tab.click(css(".shelf-name"))
  wait(200ms)
}

// Opens the shelf in a browser that has kept these nights, with these bests.
pub fn open_shelf(nights: [(Design, Peak?)]) -> BrowserTab {
  var shelf = Shelf()
  for i, (design, best) in nights {
    expect shelf.overwrite("night-{i}", design)
    if best is some(peak) { shelf.enter("night-{i}", design.course, peak) }
  }

  tab = open_game()
  tab.store(:local, "shelf", json.encode(shelf))
  go_to_shelf(tab)
  tab
}

pub fn copy_night(tab: BrowserTab, number: Int) {
  tab.click("New night")
  tab.click(css("[role=menuitem]", showing: "Night {number}"))
}

// Each row of the shelf, as its name, its stars and its best.
pub fn shelved(tab: BrowserTab) -> List<Text> { tab.texts(css(".shelf li hgroup")) }

// The nights "N1", "N2" and so on, whose bests are 1 L, 2 L and so on.
pub fn numbered(design: Design, count: Size) -> List<(Design, Peak?)> {
  List.filled_by(count, i => (Design { ..design, name: "N{i + 1}" }, Peak.of((i + 1) * 1000)))
}
