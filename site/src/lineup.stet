// The name tags under each room and on the bench, which are moved to change the lines.
import browser
import extra/sortable
import ./game
import ./holding
import ./name_tag { Tag }
import ./rules/bathers { Bather }
import ./rules/house { Spot }

pub view Tags(spot: Spot, label: Str) {
  <sortable.Column
    board={holding.board}
    index={holding.list_of(spot)}
    label={label}
    class="tags"
    class.is-offered={holding.is_waiting or holding.dragged_by(:tag) is not none}
    inert={game.phase == :closed}
    on.touchmove={if holding.dragged is not none { event.prevent_default() }}
  >
    view row(bather) { <Row bather={bather}/> }
  </sortable.Column>
}

// extra/sortable would drag a row to the nearest list, even one that's out of sight, and can't be
// told not to. So a cover lies over the row, and another inside its handle, to take their presses.
view Row(bather: Bather) {
  <span
    id="tag-{bather.name}"
    class="cover"
    class.is-lifted={holding.dragged_by(:tag) == bather}
    data-gap={gap_beside(bather)?.name}
    on.pointerdown={holding.press_tag(event, bather, on_handle: false)}
    on.mount={await cover_handle(element, bather)}
  >
    <Tag bather={bather}/>
  </span>
}

fn cover_handle(row_cover: HTMLElement, bather: Bather) {
  handle = row_cover.closest(".sortable-row")?.query_selector("button.sortable-handle")
    else panic("every row has a handle")
  await mount(handle, HandleCover(bather))
}

view HandleCover(bather: Bather) {
  <span class="cover" on.pointerdown={holding.press_tag(event, bather, on_handle: true)}></span>
}

type Side = before | after

// Which side of this bather's tag the one that's being dragged would land on, if it's marked there.
fn gap_beside(bather: Bather) -> Side? {
  if holding.dragged_by(:tag) is none { return none }
  move = try holding.landing
  if move.to == :bench { return none }
  others = game.shift.house.people_at(move.to).filter(other => other != move.bather)
  if others.get(move.place) == bather { return :before }
  if move.place == others.size and others.last() == bather { :after } else { none }
}
