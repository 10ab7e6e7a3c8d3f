import json
import test_tabs {
  BoundingBox, BrowserTab, TestColor, becomes_true, css, open_blank_tab, open_tab, wait,
}
import ./rules/design { Design }
import ./rules/shelf { Peak, Shelf }

// Few frames make a long night quick to test, and the rules play out the same at any rate.
pub fn open_game() -> BrowserTab {
  tab = open_tab("/")
  tab.set_frame_rate(5)
  wait(200ms)
  tab
}

pub type Hand = mouse | finger

pub fn open_night(number: Int, hand: Hand) -> BrowserTab {
  tab = open_blank_tab()
  if hand == :finger { tab.add_touch_screen() }
  tab.visit("/")
  tab.set_frame_rate(5)
  choose_night(tab, number)
  tab
}

// Presses this point of a target, and stays there for long enough to lift it by touch.
pub fn Hand.hold(self, tab: BrowserTab, target: Str, x: F64, y: F64) {
  if self == :finger {
    tab.finger_down(target, x, y)
  } else {
    tab.point_at(target, x, y)
    tab.pointer_down()
  }

  wait(400ms)
}

// Slides to this point of the window.
pub fn Hand.slide(self, tab: BrowserTab, x: F64, y: F64) {
  down = y - tab.bounding_box(css("html")).y
  if self == :finger {
    tab.finger_move(css("html"), x, down)
  } else {
    tab.point_at(css("html"), x, down)
  }

  wait(200ms)
}

pub fn Hand.let_go(self, tab: BrowserTab) {
  if self == :finger { tab.finger_up() } else { tab.pointer_up() }
  wait(400ms)
}

pub fn picture(room: Str) -> Text { css("canvas[aria-label='The {room}']") }

// The pixel that's this far along a room's walk, and this many of the picture's units above it.
pub fn pixel_at(tab: BrowserTab, room: Str, millimeters: F64, up: F64) -> (F64, F64) {
  box = tab.bounding_box(picture(room))
  scale = min(box.width / 660.0, box.height / 190.0)
  x = 132.0 * scale + (box.width - 208.0 * scale) * millimeters / 8000.0
  (x, box.height - (54.0 + up) * scale)
}

pub fn hex(color: TestColor) -> Text { "#{color.r.hex(2)}{color.g.hex(2)}{color.b.hex(2)}" }

pub fn color_in(tab: BrowserTab, room: Str, millimeters: F64, up: F64) -> Text {
  (x, y) = pixel_at(tab, room, millimeters, up)
  hex(tab.color_at(picture(room), x, y))
}

// The colors of some bathers' towels.
pub const nana = "#c79bf2"
pub const yusuf = "#3ec98a"
pub const bruno = "#f0524f"

pub fn tag(name: Str) -> Text { css(".sortable-row .tag", showing: name) }

pub fn tags_in(place: Str) -> Text { css("section[aria-label='{place}'] .tags") }

// The names on the tags in a room or on "The bench", in order.
pub fn names_in(tab: BrowserTab, place: Str) -> List<Text> {
  tab.texts(css("section[aria-label='{place}'] .tags .name"))
}

// Drags a tag to one end of a room's line, or of the bench.
pub fn drag_tag(tab: BrowserTab, name: Str, place: Str, to_front: Bool = false) {
  tab.hover(tag(name))
  tab.pointer_down()
  for nudge in [8.0, 4.0] {
    // The list may have grown a row to make space for the tag.
    box = tab.bounding_box(tags_in(place))
    tab.point_at(
      tags_in(place),
      if to_front { nudge } else { box.width - nudge },
      box.height - 15.0,
    )
    wait(200ms)
  }

  tab.pointer_up()
  wait(400ms)
}

pub fn choose_night(tab: BrowserTab, number: Int) {
  tab.click(css(".night-name", text: "Night {number}"))
  wait(200ms)
}

// Puts the first night's line in order, slowest first.
pub fn sort_first_night(tab: BrowserTab) {
  drag_tag(tab, "Nana", "Plunge Pool", to_front: true)
  drag_tag(tab, "Bruno", "Plunge Pool")
}

pub fn play_to_the_end(tab: BrowserTab) {
  tab.click("Double speed")
  tab.click("Start")
  expect becomes_true(70s, () => tab.count(css(".report")) == 1)
  wait(200ms)
}

// Each of these goes to the drain end of the line, so they're given slowest first.
pub fn send(tab: BrowserTab, names: [Str], room: Str) {
  for name in names { drag_tag(tab, name, room) }
}

// Lets the night run for this many of its seconds, at double speed.
pub fn run(tab: BrowserTab, seconds: Int) {
  tab.press("p")
  wait(500ms * seconds + 200ms)
  if tab.count(css(".report")) == 0 { tab.press("p") }
}

// Boxes are placed by fractions of a pixel, and scrolled by whole ones.
pub fn is_inside(inner: BoundingBox, outer: BoundingBox) -> Bool {
  inner.x > outer.x - 1.0
    and inner.y > outer.y - 1.0
    and inner.x + inner.width < outer.x + outer.width + 1.0
    and inner.y + inner.height < outer.y + outer.height + 1.0
}

pub fn go_to_shelf(tab: BrowserTab) {
  tab.click(css(".shelf-name"))
  wait(200ms)
}

// Opens the shelf in a browser that has kept these nights, with these bests.
pub fn open_shelf(nights: [(Design, Peak?)]) -> BrowserTab {
  var shelf = Shelf()
  for i, (design, best) in nights {
    expect shelf.save("night-{i}", design)
    if best is some(peak) { shelf.enter("night-{i}", design.course, peak) }
  }

  tab = open_game()
  tab.store(:local, "shelf", json.encode(shelf))
  go_to_shelf(tab)
  tab
}

pub fn copy_night(tab: BrowserTab, number: Int) {
  tab.click("New night")
  tab.click(css("[role=menuitem]", showing: "Night {number}"))
}

// Each row of the shelf, as its name, its stars and its best.
pub fn shelved(tab: BrowserTab) -> List<Text> { tab.texts(css(".shelf li hgroup")) }

// The nights "N1", "N2" and so on, whose bests are 1 L, 2 L and so on.
pub fn numbered(design: Design, count: Size) -> List<(Design, Peak?)> {
  List.filled_by(count, i => (Design { ..design, name: "N{i + 1}" }, Peak.of((i + 1) * 1000)))
}
