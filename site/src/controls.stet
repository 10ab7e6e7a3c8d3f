// The clock, and the buttons that run it.
import icons { Icon }
import ./clock
import ./game
import ./help
import ./sound
import ./undoing
import ./wording

pub view Controls() {
  <div class="controls">
    if not game.is_at_shelf { <TimeLeft/> }
    <Tool label="How to play" on.click={help.open()}>
      <Icon name={icons.circle_question_mark}/>
    </Tool>
    <Tool label="Sound" aria-pressed={sound.is_on} on.click={sound.toggle()}>
      <Icon name={if sound.is_on { icons.volume_2 } else { icons.volume_x }}/>
    </Tool>
    if not game.is_at_shelf { <ClockButtons/> }
  </div>
}

view TimeLeft() {
  <span class="clock" class.stopped={not clock.is_ticking} role="timer" aria-label="Time left">
    {wording.clock(game.shift.night.seconds() - game.shift.seconds())}
  </span>
}

view ClockButtons() {
  <Tool label="Double speed" aria-pressed={game.is_fast} on.click={game.toggle_speed()}>
    <Icon name={icons.fast_forward}/>
  </Tool>
  <Tool label="Undo" disabled={not undoing.is_allowed} on.click={undoing.undo()}>
    <Icon name={icons.undo_2}/>
  </Tool>
  <Tool label="Start over" disabled={game.phase == :lining_up} on.click={game.start_over()}>
    <Icon name={icons.rotate_ccw}/>
  </Tool>
  <button
    class="primary start"
    on.click={if game.phase == :closed { game.show_report(true) } else { game.start_or_pause() }}
  >
    match game.phase {
      :lining_up => { <Icon name={icons.play}/> "Start" }
      :running => { <Icon name={icons.pause}/> "Pause" }
      :paused => { <Icon name={icons.play}/> "Resume" }
      :closed => { <Icon name={icons.chart_line}/> "Report" }
    }
  </button>
}

view Tool(label: Str, children: view(), ...button) {
  <button class="ghost icon" aria-label={label} data-tip={label} ...>children()</button>
}
