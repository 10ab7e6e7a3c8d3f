// One room: its picture, and a strip that says how it's doing.
import browser
import ./game
import ./holding
import ./lineup
import ./paint/scene
import ./pointing
import ./rules/shift { three_star_mark, two_star_mark, whole_surge }
import ./wording

pub view RoomCard(room: Size) {
  var can_grab = false
  live title = game.shift.plans[room].room.title
  live flood = game.shift.house.lines[room].flood
  live mood = game.shift.mood(room)

  <section
    id="room-{room}"
    class="room"
    aria-label={@title}
    class.in-danger={@flood > two_star_mark}
  >
    <canvas
      class.can-grab={@can_grab}
      on.pointerdown={holding.press_picture(event, room)}
      on.pointermove={@can_grab = pointing.bather_under(event, room) is not none}
      on.touchmove={if holding.dragged is not none { event.prevent_default() }}
      role="img"
      aria-label="The {@title}"
      on.mount={await animate(element, room)}
    ></canvas>
    <div class="strip">
      <hgroup>
        <h2>{@title}</h2>
        <p class="pipe">
          {wording.pipe_news(game.shift.pipe(room))}
          if game.shift.is_surge_due(room) {
            " " <span class="surge">"+{wording.liters(whole_surge)} surge"</span>
          }
        </p>
      </hgroup>
      <lineup.Tags spot={:room(room)} label="{@title} line, from the flood to the drain"/>
      <div class="readout">
        if game.shift.tick > 0 { <span class="mood mood-{@mood.name}">{@mood.label}</span> }
        <span class="flood" class.high={@flood > three_star_mark}>{wording.liters(@flood)}</span>
      </div>
    </div>
  </section>
}

fn animate(canvas: HTMLCanvasElement, room: Size) {
  pen = canvas.get_context("2d") else return
  is_still = Window.matches_media("(prefers-reduced-motion: reduce)")
  loop {
    now = await Window.next_frame()
    time = if is_still { 0.0 } else { now / 1000.0 }
    frame = scene.Frame {
      tick_fraction: game.tick_fraction,
      time,
      lifted: holding.dragged_by(:body),
      landing: holding.landing,
    }

    scene.paint_room(pen, game.shift, room, frame)
  }
}
