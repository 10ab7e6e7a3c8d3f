// The choice of night, and what the player is told about it.
import widgets/tabs
import ./game
import ./records
import ./remarks
import ./rules/nights { Classic, Night }
import ./rules/shift { brim, three_star_mark, two_star_mark }
import ./keeping { Keeping }
import ./wording

table story(night: Night) -> Str {
  :classic(:first_drip)      => "A pipe has burst, and three regulars have grabbed buckets. They'll find their own handover points, but only in the right order. Who should be at the flood, and who at the drain?"
  :classic(:room_after_room) => "The plumber is on the way to the first pipe, but a second is groaning. Be ready to send people across. Anyone you pull out drops their water where they stand."
  :classic(:wet_floor)       => "These pipes drip on the walkway too. Wet tiles slow everyone, and one more spill beside them will send a carrier flying. Two more helpers are still getting out of the tub."
  :classic(:three_pipes)     => "Three rooms, and never enough hands. Watch when each pipe will burst and be mended. People of very different strengths settle down together soonest."
  :classic(:great_thaw)      => "Every pipe in the building has thawed on the same night, and all ten regulars are here. Pause whenever you need to think."
  :own(_)                    => "Everyone starts on the bench tonight, and nobody has promised that it can be won."
}

type Tab = classic(Classic) | shelf

pub view NightTabs() {
  live selected = if not game.is_at_shelf and game.shift.night is :classic(night) {
    Tab.classic(night)
  } else {
    Tab.shelf
  }

  // The question gives the focus back to the tab that was tried, even if the night was kept.
  task focus_the_selected_tab {
    run while not game.is_asking

    _ = await Window.next_frame()
    Window.focus_match("[role=tablist]:focus-within [aria-selected=true]", 0)
  }

  <tabs.Tabs
    id="nights"
    aria-label="Nights"
    items={Classic.all.map(night => Tab.classic(night)) + [Tab.shelf]}
    selected={@selected}
    on.select={if value is :classic(night) { game.choose(night) } else { game.go_to_shelf() }}
    // The shelf's tab is already selected while a player's own night is on, and Tabs then sends no
    // `on.select` for it.
    on.keydown={
      if @selected != :shelf or event.key is not "Enter" | " " { return }
      event.prevent_default()
      game.go_to_shelf()
    }
  >
    view label(tab) {
      match tab {
        :classic(night) => {
          <span class="night-name">"Night {night.number()}"</span>
          <span class="night-stars" role="img" aria-label="{records.stars(night)} of 3 stars">
            {wording.stars(records.stars(night))}
          </span>
        }
        :shelf => <span
          class="night-name shelf-name"
          role="presentation"
          on.click={game.go_to_shelf()}
        >
          "Your nights"
        </span>
      }
    }
  </tabs.Tabs>
}

pub view Briefing() {
  <section class="briefing">
    <h2 class="own-name">{game.shift.night.title()}</h2>
    <p>{story(game.shift.night)}</p>
    if game.shift.night is :own(_) {
      <p><button class="link" on.click={game.go_to_shelf()}>"Go to the shelf"</button></p>
    }
    <Keeping/>
    <p class="tip" role="status">{remarks.tip(game.shift)}</p>
  </section>
}

pub view Goal() {
  live best: Int? = match game.shift.night {
    :classic(night) => records.lowest_peak(night)
    :own(_) => keeping.best
  }

  <section class="goal">
    <h2>"Keep the water down"</h2>
    <ul>
      <li><b>{wording.stars(3)}</b>"no room over {wording.liters(three_star_mark)}"</li>
      <li><b>{wording.stars(2)}</b>"no room over {wording.liters(two_star_mark)}"</li>
      <li><b>{wording.stars(1)}</b>"every room under {wording.liters(brim)}"</li>
    </ul>
    <p class="rule-of-thumb">
      "Each bather bails from about 0.5 to 1.5 L/s, by strength. In rhythm, that adds up."
    </p>
    if @best is some(peak) {
      <p class="best">"Your best: {wording.liters(peak)}"</p>
    }
  </section>
}
