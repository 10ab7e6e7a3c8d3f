// Picking a bather up out of a room's picture, and putting them down in any room or on the bench.
import browser
import page
import extra/sortable/dragging
import ./aiming
import ./game
import ./paint/portrait
import ./paint/shapes { point }
import ./paint/stage { Stage }
import ./rules/bathers { Bather }
import ./rules/house { Move, Spot }

pub var held: Bather? = none

// What would happen if the player let go now.
pub var planned: Move? = none

live drag = dragging.drag<Bather>(
  on.lift: lift(value),
  on.follow: aim(),
  on.drop: put_down(),
  on.cancel: let_go(),
)

pub live is_pressed = @drag.is_pressed

pub fn bather_under(event: PointerEvent, room: Size) -> Bather? {
  if game.phase == :closed { return none }
  stage = Stage.fit(event.width, event.height)
  walkers = game.shift.house.lines[room].walkers
  aiming.bather_at(stage, walkers, point(event.x / stage.scale, event.y / stage.scale))
}

pub fn press(event: PointerEvent, room: Size) {
  if bather_under(event, room) is some(bather) { @drag.begin(bather, event.handle) }
}

fn lift(bather: Bather) {
  @held = bather
  aim()
}

fn aim() {
  @planned = if @held is some(bather) { move_to_pointer(bather) } else { none }
}

fn put_down() {
  if @planned is some(move) { game.move(move) }
  let_go()
}

pub fn let_go() {
  @drag.stop()
  @held = none
  @planned = none
}

fn move_to_pointer(bather: Bather) -> Move? {
  (x, y) = (@drag.pointer.x, @drag.pointer.y)

  // On a sideways phone, the rooms and the bench scroll out of sight behind the masthead.
  if is_within(".masthead", x, y) { return none }
  if is_within(".bench", x, y) { return Move { bather, to: :bench, place: 0 } }
  for room, line in game.shift.house.lines {
    if not is_within("#room-{room}", x, y) { continue }
    box = try page.rect("#room-{room} > canvas")
    stage = Stage.fit(box.width, box.height)
    place = aiming.place_at(stage, line.walkers, bather, (x - box.x) / stage.scale)
    return Move { bather, to: :room(room), place }
  }

  none
}

fn is_within(selector: Str, x: F64, y: F64) -> Bool {
  page.rect(selector) is some(box)
    and box.x <= x <= box.x + box.width
    and box.y <= y <= box.y + box.height
}

// Whoever is held dangles from the pointer, above everything else on the page.
pub view Dangling() {
  if @held is some(bather) {
    <canvas
      class="dangling"
      width="200"
      height="260"
      aria-hidden="true"
      style.left="{@drag.pointer.x}px"
      style.top="{@drag.pointer.y}px"
      on.mount={if element.get_context("2d") is some(pen) { portrait.paint_dangling(pen, bather) }}
    ></canvas>
  }
}
