import test_tabs { BrowserTab, TestColor, css, open_tab, wait }

// Few frames make a long night quick to test, and the rules play out the same at any rate.
pub fn open_game() -> BrowserTab {
  tab = open_tab("/")
  tab.set_frame_rate(5)
  wait(200ms)
  tab
}

pub fn picture(room: Str) -> Text { css("canvas[aria-label='The {room}']") }

// The pixel that's this far along a room's walk, and this many of the picture's units above it.
pub fn pixel_at(tab: BrowserTab, room: Str, millimeters: F64, up: F64) -> (F64, F64) {
  box = tab.bounding_box(picture(room))
  scale = min(box.width / 660.0, box.height / 190.0)
  x = 132.0 * scale + (box.width - 208.0 * scale) * millimeters / 8000.0
  (x, box.height - (54.0 + up) * scale)
}

pub fn hex(color: TestColor) -> Text { "#{color.r.hex(2)}{color.g.hex(2)}{color.b.hex(2)}" }

pub fn color_in(tab: BrowserTab, room: Str, millimeters: F64, up: F64) -> Text {
  (x, y) = pixel_at(tab, room, millimeters, up)
  hex(tab.color_at(picture(room), x, y))
}

// The colors of some bathers' towels.
pub const nana = "#c79bf2"
pub const yusuf = "#3ec98a"
pub const bruno = "#f0524f"
