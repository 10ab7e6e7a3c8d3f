import icons { Icon }
import ./bench { Bench }
import ./clock
import ./game
import ./room_card { RoomCard }
import ./wording

view Page() {
  <div class="bathhouse dark">
    <header class="masthead">
      <h1>"The Bathhouse " <em>"Bucket Line"</em></h1>
      <Controls/>
    </header>
    <main class="floor-plan">
      <div class="rooms">
        for room in 0..game.shift.plans.size { <RoomCard room={room}/> }
      </div>
      <aside class="sidebar"><Bench/></aside>
    </main>
  </div>
}

view Controls() {
  <div class="controls">
    <span class="clock" class.stopped={not clock.is_ticking} role="timer" aria-label="Time left">
      {wording.clock(game.shift.night.seconds - game.shift.seconds())}
    </span>
    <button class="primary start" disabled={game.phase == :closed} on.click={game.start_or_pause()}>
      match game.phase {
        :lining_up => { <Icon name={icons.play}/> "Start" }
        :paused => { <Icon name={icons.play}/> "Resume" }
        :running | :closed => { <Icon name={icons.pause}/> "Pause" }
      }
    </button>
  </div>
}
