// One room: its picture, and a strip that says how it's doing.
import browser
import ./game
import ./lineup
import ./paint/scene
import ./rules/logbook { Mood }
import ./rules/shift { three_star_mark, two_star_mark }
import ./wording

pub view RoomCard(room: Size) {
  live title = game.shift.plans[room].room.title
  live flood = game.shift.house.lines[room].flood
  live mood: Mood? = game.shift.logs[room].samples.last()?.mood

  <section class="room" aria-label={@title} class.in-danger={@flood > two_star_mark}>
    <canvas role="img" aria-label="The {@title}" on.mount={await animate(element, room)}></canvas>
    <div class="strip">
      <hgroup>
        <h2>{@title}</h2>
        <p class="pipe">{wording.pipe_news(game.shift.pipe(room))}</p>
      </hgroup>
      <lineup.Tags spot={:room(room)} label="{@title} line, from the flood to the drain"/>
      <div class="readout">
        if @mood is some(mood) { <span class="mood mood-{mood.name}">{mood.label}</span> }
        <span class="flood" class.high={@flood > three_star_mark}>{wording.liters(@flood)}</span>
      </div>
    </div>
  </section>
}

fn animate(canvas: HTMLCanvasElement, room: Size) {
  pen = canvas.get_context("2d") else return
  is_still = Window.matches_media("(prefers-reduced-motion: reduce)")
  loop {
    now = await Window.next_frame()
    time = if is_still { 0.0 } else { now / 1000.0 }
    scene.paint_room(pen, game.shift, room, game.tick_fraction, time)
  }
}
