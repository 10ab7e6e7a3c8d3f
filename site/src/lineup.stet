// The name tags under each room and on the bench, which are moved to change the lines.
// extra/sortable moves them by taps and keys. Their drags go to grabbing.stet.
import browser
import page { Rect }
import extra/sortable
import ./game
import ./grabbing
import ./name_tag { Tag }
import ./rules/bathers { Bather }
import ./rules/house { Move, Spot }

// There's a list for each room, and then one for the bench.
live lists = game.shift.lines() + [game.shift.resting()]

live board = sortable.board(
  @lists,
  bather => bather,
  bather => bather.title,
  flow: :across,
  on.move: game.move(move_of(value)),
)

pub live is_holding = @board.holding is not none
pub live planned = @board.planned.map(drag => move_of(drag))

fn spot_of(list: Size) -> Spot {
  if list < game.shift.plans.size { :room(list) } else { :bench }
}

fn move_of(drag: sortable.Move<Bather>) -> Move {
  Move { bather: drag.id, to: spot_of(drag.to.list), place: drag.to.index }
}

type Side = before | after

// Which side of this bather's tag the one that's being dragged would land on, if it's marked there.
fn gap_beside(bather: Bather) -> Side? {
  move = try grabbing.planned
  if grabbing.held_tag is none or move.to == :bench { return none }
  others = game.shift.house.people_at(move.to).filter(other => other != move.bather)
  if others.get(move.place) == bather { return :before }
  if move.place == others.size and others.last() == bather { :after } else { none }
}

pub fn tag_boxes(room: Size) -> List<(Bather, Rect)> {
  game.shift.house.people_at(:room(room))
    .filter_map(bather => (bather, try page.rect(".sortable-row:has(#tag-{bather.name})")))
}

pub view Tags(spot: Spot, label: Str) {
  live index = match spot {
    :room(room) => room
    :bench => game.shift.plans.size
  }

  <sortable.Column
    board={@board}
    index={@index}
    label={label}
    class="tags"
    class.is-offered={@is_holding or grabbing.held_tag is not none}
    inert={game.phase == :closed}
    on.touchmove={if grabbing.held is not none { event.prevent_default() }}
  >
    view row(bather) { <Row bather={bather}/> }
  </sortable.Column>
}

// extra/sortable would drag a row to the nearest list, even one that's out of sight, and can't be
// told not to. So a grip lies over the row, and another inside its handle, to take their presses.
view Row(bather: Bather) {
  <span
    id="tag-{bather.name}"
    class="grip"
    class.is-lifted={grabbing.held_tag == bather}
    data-gap={gap_beside(bather)?.name}
    on.pointerdown={press(event, bather, on_handle: false)}
    on.mount={await cover_handle(element, bather)}
  >
    <Tag bather={bather}/>
  </span>
}

fn cover_handle(grip: HTMLElement, bather: Bather) {
  handle = grip.closest(".sortable-row")?.query_selector("button.sortable-handle")
    else panic("every row has a handle")
  await mount(handle, HandleGrip(bather))
}

view HandleGrip(bather: Bather) {
  <span class="grip" on.pointerdown={press(event, bather, on_handle: true)}></span>
}

fn press(event: PointerEvent, bather: Bather, on_handle: Bool) {
  // While a tag waits to be put down, a press is the tap that says where.
  if @is_holding { return }
  event.stop_propagation()
  grabbing.press(event, bather, :tag, on_handle: on_handle)
}
