// The closing report, with a chart for each line.
import icons { Icon }
import widgets/dialog
import ./fingerprint { fingerprint }
import ./game
import ./keeping { Keeping }
import ./remarks
import ./rhythm_chart { ChartKey, RhythmChart }
import ./rules/pace { ticks_per_second }
import ./rules/shift { Shift, brim, three_star_mark, two_star_mark }
import ./rules/verdict { mood_of, verdict_on }
import ./wording

pub view Report() {
  live stars = game.shift.stars()

  <dialog.Dialog class="report" aria-label="Closing report" on.close={game.show_report(false)}>
    <header data-fingerprint="{fingerprint(game.shift)}">
      <span class="stars" role="img" aria-label="{@stars} of 3 stars">{wording.stars(@stars)}</span>
      <hgroup>
        // The focus starts here, so that a key that was meant for the game presses no button.
        <h2 tabindex="-1" autofocus>{title(game.shift)}</h2>
        <p class="summary">{summary(game.shift)}</p>
      </hgroup>
      <Choices is_saved={@stars > 0}/>
    </header>
    <Keeping/>
    <ChartKey/>
    for room in overflowed_first(game.shift) { <LineReport room={room}/> }
  </dialog.Dialog>
}

fn overflowed_first(shift: Shift) -> List<Int> {
  List
    .filled_by(shift.plans.size, room => room)
    .sorted_by(room => shift.house.lines[room].flood < brim)
}

fn title(shift: Shift) -> Text {
  match shift.ending {
    some(:overflowed(room)) => "The {shift.plans[room].room.title} overflowed"
    else => "The bathhouse is saved"
  }
}

fn summary(shift: Shift) -> Text {
  peak = "The water peaked at {wording.liters(shift.peak())}."
  match shift.stars() {
    0 => "You held out for {shift.seconds()} of {shift.night.seconds()} seconds."
    1 => "{peak} Keep it to {wording.liters(two_star_mark)} for a second star."
    2 => "{peak} Keep it to {wording.liters(three_star_mark)} for a third star."
    else => "{peak} It never passed the three-star mark."
  }
}

view Choices(is_saved: Bool) {
  live next = if is_saved and game.shift.night is :classic(night) { night.next() } else { none }

  <div class="choices">
    <button class.primary={@next is none} on.click={game.start_over()}>"Try again"</button>
    if @next is some(next) {
      <button class="primary" on.click={game.choose(next)}>"Next night"</button>
    }
    <button class="ghost icon" aria-label="Close" on.click={game.show_report(false)}>
      <Icon name={icons.x}/>
    </button>
  </div>
}

view LineReport(room: Size) {
  live log = game.shift.logs[room]
  live verdict = verdict_on(@log)

  <section class="line-report">
    <header>
      <h3>{game.shift.plans[room].room.title}</h3>
      <span class="mood mood-{mood_of(@verdict).name}">{remarks.headline(@verdict)}</span>
      <dl class="figures">
        <Figure label="Bailed" value={wording.liters(game.shift.house.lines[room].bailed)}/>
        <Figure label="Peak" value={wording.liters(@log.peak)}/>
        <Figure label="In rhythm" value="{@log.seconds_in(:rhythm)} s"/>
        <Figure label="Bumps" value="{@log.bumps.size}"/>
        <Figure label="Falls" value="{@log.slips.size}"/>
      </dl>
    </header>
    <RhythmChart room={room} seconds={game.shift.tick.ceil_div(ticks_per_second)}/>
    <p class="remark">{remarks.on_room(game.shift, room)}</p>
  </section>
}

view Figure(label: Str, value: Str) {
  <div><dt>{label}</dt><dd>{value}</dd></div>
}
