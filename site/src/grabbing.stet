// Picking someone up by their body or their tag, and putting them down in any room or on the bench.
import browser
import page
import extra/sortable/dragging
import ./aiming
import ./game
import ./lineup
import ./name_tag { Tag }
import ./paint/portrait
import ./paint/shapes { point }
import ./paint/stage { Stage }
import ./rules/bathers { Bather }
import ./rules/house { Move, Spot }

pub type Grip = body | tag

// A pointer that's within this many pixels of where it pressed is only holding someone.
const tremor = 8.0

// How the latest press took hold of someone, where that was, and how far everything was scrolled.
var grip = Grip.body
var pressed_at = point(0.0, 0.0)
var scrolled_then: List<F64> = []

pub var held: Bather? = none
pub live held_body = if @grip == :body { @held } else { none }
pub live held_tag = if @grip == :tag { @held } else { none }

// What would happen if the player let go now.
pub var planned: Move? = none

live drag = dragging.drag<Bather>(
  on.lift: lift(value),
  on.follow: aim(),
  on.drop: put_down(),
  on.cancel: let_go(),
)

pub live is_pressed = @drag.is_pressed

// A body is a moving target, so it's held from the moment that it's pressed.
pub live is_holding = @held is not none or (@is_pressed and @grip == :body)

pub fn bather_under(event: PointerEvent, room: Size) -> Bather? {
  if game.phase == :closed { return none }
  stage = Stage.fit(event.width, event.height)
  walkers = game.shift.house.lines[room].walkers
  aiming.bather_at(stage, walkers, point(event.x / stage.scale, event.y / stage.scale))
}

pub fn press_picture(event: PointerEvent, room: Size) {
  if bather_under(event, room) is some(bather) { press(event, bather, :body) }
}

pub fn press(event: PointerEvent, bather: Bather, grip: Grip, on_handle: Bool = false) {
  if not @drag.begin(bather, event.handle, on_handle: on_handle) { return }
  @grip = grip
  @pressed_at = point(event.client_x, event.client_y)
  @scrolled_then = scrolled()
}

fn scrolled() -> List<F64> {
  document.query_selector_all("html, .rooms, .sidebar").map(box => box.scroll_top)
}

fn is_only_holding() -> Bool {
  (@drag.pointer.x - @pressed_at.x).hypot(@drag.pointer.y - @pressed_at.y) <= tremor
    and scrolled() == @scrolled_then
}

fn lift(bather: Bather) {
  @held = bather

  // Otherwise letting go of a handle would click it, and lift its tag again.
  if document.query_selector("div.stage") is some(stage) { @drag.capture_in(stage) }
  aim()
}

// The page can scroll under a pointer that stays still, and a tag scrolls it from near an edge.
task follow_the_page {
  run while @held is not none

  var last_frame = await Window.next_frame()
  loop {
    now = await Window.next_frame()
    if @grip == :tag and not is_only_holding() and scroller() is some(element) {
      @drag.scroll_near_edges(element, now - last_frame)
    }

    last_frame = now
    aim()
  }
}

fn scroller() -> HTMLElement? {
  document.query_selector(if shows(".sidebar") { ".sidebar" } else { "#rooms" })?.as<HTMLElement>()
}

fn aim() {
  @planned = if @held is some(bather) { move_to_pointer(bather) } else { none }
}

fn put_down() {
  aim()
  if @planned is some(move) { game.move(move) }
  let_go()
}

pub fn let_go() {
  @drag.stop()
  @held = none
  @planned = none
}

fn move_to_pointer(bather: Bather) -> Move? {
  if is_only_holding() {
    (spot, place) = try game.shift.house.find(bather)
    return Move { bather, to: spot, place }
  }

  if shows(".bench") { return Move { bather, to: :bench, place: 0 } }
  for room in 0..game.shift.plans.size {
    if shows("#room-{room}") {
      return Move { bather, to: :room(room), place: try place_in(room, bather) }
    }
  }

  none
}

// Whether this is what the player sees under the pointer, which it isn't if it's covered, or
// scrolled out of sight.
fn shows(selector: Str) -> Bool {
  document.element_from_point(@drag.pointer.x, @drag.pointer.y)?.closest(selector) is not none
}

fn place_in(room: Size, bather: Bather) -> Size? {
  (x, y) = (@drag.pointer.x, @drag.pointer.y)
  box = try page.rect("#room-{room} > canvas")
  if @grip == :tag and y > box.y + box.height {
    return aiming.place_among(lineup.tag_boxes(room), bather, point(x, y))
  }

  stage = Stage.fit(box.width, box.height)
  aiming.place_at(stage, game.shift.house.lines[room].walkers, bather, (x - box.x) / stage.scale)
}

// Whoever is held dangles from the pointer, above everything else on the page.
pub view Dangling() {
  if @held is some(bather) {
    <div
      class="dangling by-{@grip.name}"
      aria-hidden="true"
      style.left="{@drag.pointer.x}px"
      style.top="{@drag.pointer.y}px"
    >
      match @grip {
        :body => <canvas
          width="200"
          height="260"
          on.mount={
            if element.get_context("2d") is some(pen) { portrait.paint_dangling(pen, bather) }
          }
        ></canvas>
        :tag => <Tag bather={bather}/>
      }
    </div>
  }
}
