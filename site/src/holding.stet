// Who the player is holding, where they'd land, and what that stops.
import browser
import extra/sortable
import extra/sortable/dragging
import ./game
import ./paint/shapes { Point, point }
import ./pointing
import ./rules/bathers { Bather }
import ./rules/house { Move, Spot }

// A pointer presses a tag or a body, and drags it once it has lifted. After a tap or a key on a
// tag's handle, the tag waits to be put down instead.
//
// Time stops so that nobody has to aim at a moving line. A body is a moving target, so it stops
// time from the press. Any press stops Undo, so that nobody is whisked from under a finger.
pub table Hold | stops_time: Bool | stops_undo: Bool {
  nobody       | false            | false
  pressed_tag  | false            | true
  pressed_body | true             | true
  dragged      | true             | true
  waiting      | true             | true
}

// The keys can pick up a tag while the pointer has someone too, and then a drag comes first.
pub live hold: Hold = if @dragged is not none {
  :dragged
} else if @is_waiting {
  :waiting
} else if not @drag.is_pressed {
  :nobody
} else {
  if @part == :body { :pressed_body } else { :pressed_tag }
}

// What would happen if they were put down now.
pub live landing: Move? = if @dragged is not none {
  @under_pointer
} else {
  @board.planned.map(move => move_of(move))
}

// Taps and keys, which extra/sortable follows

// There's a list for each room, and then one for the bench.
live lists = game.shift.lines() + [game.shift.resting()]

pub live board = sortable.board(
  @lists,
  bather => bather,
  bather => bather.title,
  flow: :across,
  on.move: game.move(move_of(value)),
)

pub live is_waiting = @board.holding is not none

pub fn list_of(spot: Spot) -> Size {
  match spot {
    :room(room) => room
    :bench => game.shift.plans.size
  }
}

fn move_of(move: sortable.Move<Bather>) -> Move {
  to: Spot = if move.to.list < game.shift.plans.size { :room(move.to.list) } else { :bench }
  Move { bather: move.id, to, place: move.to.index }
}

// Presses and drags

pub type Part = body | tag

// A pointer that's within this many pixels of where it pressed hasn't gone anywhere.
const tremor = 8.0

// What the latest press was on, where that was, and how far everything was scrolled.
pub var part = Part.body
var pressed_at = point(0.0, 0.0)
var scrolled_then: List<F64> = []

pub var dragged: Bather? = none
var under_pointer: Move? = none

live drag = dragging.drag<Bather>(
  on.lift: lift(value),
  on.follow: aim(),
  on.drop: put_down(),
  on.cancel: end_drag(),
)

pub fn pointer() -> Point { point(@drag.pointer.x, @drag.pointer.y) }

pub fn dragged_by(part: Part) -> Bather? {
  if @part == part { @dragged } else { none }
}

pub fn press_picture(event: PointerEvent, room: Size) {
  if pointing.bather_under(event, room) is some(bather) { press(event, bather, :body) }
}

pub fn press_tag(event: PointerEvent, bather: Bather, on_handle: Bool) {
  // While a tag waits to be put down, a press is the tap that says where, and is for the board.
  if @is_waiting { return }
  event.stop_propagation()
  press(event, bather, :tag, on_handle: on_handle)
}

fn press(event: PointerEvent, bather: Bather, part: Part, on_handle: Bool = false) {
  if not @drag.begin(bather, event.handle, on_handle: on_handle) { return }
  @part = part
  @pressed_at = point(event.client_x, event.client_y)
  @scrolled_then = scrolled()
}

fn scrolled() -> List<F64> {
  document.query_selector_all("html, .rooms, .sidebar").map(box => box.scroll_top)
}

fn is_where_it_pressed() -> Bool {
  (@drag.pointer.x - @pressed_at.x).hypot(@drag.pointer.y - @pressed_at.y) <= tremor
    and scrolled() == @scrolled_then
}

fn lift(bather: Bather) {
  @dragged = bather

  // Otherwise letting go of a handle would click it, and lift its tag again.
  if document.query_selector("div.stage") is some(stage) { @drag.capture_in(stage) }
  aim()
}

// The page can scroll under a pointer that stays still, and a tag scrolls it from near an edge.
task follow_the_page {
  run while @dragged is not none

  var last_frame = await Window.next_frame()
  loop {
    now = await Window.next_frame()
    if @part == :tag and not is_where_it_pressed() and pointing.scroller(pointer()) is some(box) {
      @drag.scroll_near_edges(box, now - last_frame)
    }

    last_frame = now
    aim()
  }
}

fn aim() { @under_pointer = move_to_pointer() }

fn move_to_pointer() -> Move? {
  bather = try @dragged
  if not is_where_it_pressed() {
    return pointing.move_to(pointer(), bather, is_tag: @part == :tag)
  }

  (spot, place) = try game.shift.house.find(bather)
  Move { bather, to: spot, place }
}

fn put_down() {
  aim()
  if @under_pointer is some(move) { game.move(move) }
  end_drag()
}

pub fn end_drag() {
  @drag.stop()
  @dragged = none
  @under_pointer = none
}
