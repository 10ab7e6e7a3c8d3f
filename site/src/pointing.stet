// What shows under the pointer. This measures the page, and aiming.stet does the sums.
import browser
import page { Rect }
import ./aiming
import ./game
import ./paint/shapes { Point, point }
import ./paint/stage { Stage }
import ./rules/bathers { Bather }
import ./rules/house { Move }

pub fn bather_under(event: PointerEvent, room: Size) -> Bather? {
  if game.phase == :closed { return none }
  stage = Stage.fit(event.width, event.height)
  walkers = game.shift.house.lines[room].walkers
  aiming.bather_at(stage, walkers, point(event.x / stage.scale, event.y / stage.scale))
}

// The move that takes someone to this point of the window, if a room or the bench shows there.
pub fn move_to(pointer: Point, bather: Bather, is_tag: Bool) -> Move? {
  if shows(pointer, ".bench") { return Move { bather, to: :bench, place: 0 } }
  for room in 0..game.shift.plans.size {
    if shows(pointer, "#room-{room}") {
      return Move { bather, to: :room(room), place: try place_in(room, pointer, bather, is_tag) }
    }
  }

  none
}

// The part of the page that a tag scrolls from here.
pub fn scroller(pointer: Point) -> HTMLElement? {
  selector = if shows(pointer, ".sidebar") { ".sidebar" } else { "#rooms" }
  document.query_selector(selector)?.as<HTMLElement>()
}

// Whether this is what the player sees under the pointer, which it isn't if it's covered, or
// scrolled out of sight.
fn shows(pointer: Point, selector: Str) -> Bool {
  document.element_from_point(pointer.x, pointer.y)?.closest(selector) is not none
}

fn place_in(room: Size, pointer: Point, bather: Bather, is_tag: Bool) -> Size? {
  box = try page.rect("#room-{room} > canvas")
  if is_tag and pointer.y > box.y + box.height {
    return aiming.place_among(tag_boxes(room), bather, pointer)
  }

  stage = Stage.fit(box.width, box.height)
  walkers = game.shift.house.lines[room].walkers
  aiming.place_at(stage, walkers, bather, (pointer.x - box.x) / stage.scale)
}

fn tag_boxes(room: Size) -> List<(Bather, Rect)> {
  game.shift.house.people_at(:room(room))
    .filter_map(bather => (bather, try page.rect(".sortable-row:has(#tag-{bather.name})")))
}
