// The name tags under each room and on the bench, which are dragged to change the lines.
import browser
import extra/sortable
import ./game
import ./paint/portrait
import ./rules/bathers { Bather }
import ./rules/house { Move, Spot }

// There's a list for each room, and then one for the bench.
live lists = game.shift.lines() + [game.shift.resting()]

live board = sortable.board(
  @lists,
  bather => bather,
  bather => bather.title,
  flow: :across,
  on.move: game.move(move_of(value)),
)

pub live is_holding = @board.holding is not none
pub live is_pressed = @board.is_pressed
pub live planned = @board.planned.map(drag => move_of(drag))

fn spot_of(list: Size) -> Spot {
  if list < game.shift.plans.size { :room(list) } else { :bench }
}

fn move_of(drag: sortable.Move<Bather>) -> Move {
  Move { bather: drag.id, to: spot_of(drag.to.list), place: drag.to.index }
}

pub view Tags(spot: Spot, label: Str) {
  live index = match spot {
    :room(room) => room
    :bench => game.shift.plans.size
  }

  <sortable.Column
    board={@board}
    index={@index}
    label={label}
    class="tags"
    class.is-offered={@is_holding}
    inert={game.phase == :closed}
  >
    view row(bather) { <Tag bather={bather}/> }
  </sortable.Column>
}

pub view Tag(bather: Bather) {
  <span class="tag">
    <Portrait bather={bather}/>
    <span class="name">{bather.title}</span>
    <span class="strength" title="Strength {bather.strength} of 10">{bather.strength}</span>
  </span>
}

pub view Portrait(bather: Bather) {
  <canvas
    class="portrait"
    key={bather.name}
    width="96"
    height="96"
    aria-hidden="true"
    on.mount={paint(element, bather)}
  ></canvas>
}

fn paint(canvas: HTMLCanvasElement, bather: Bather) {
  if canvas.get_context("2d") is some(pen) { portrait.paint(pen, bather, F64(canvas.width)) }
}
