import widgets/dialog
import widgets/tabs
import widgets/tooltips
import ./bench { Bench }
import ./briefing { Briefing, Goal, NightTabs }
import ./clock
import ./controls { Controls }
import ./dangling { Dangling }
import ./editor
import ./game
import ./help { Help }
import ./holding
import ./keys
import ./links { BrokenLink }
import ./own_nights
import ./shelf_screen { ShelfScreen }
import ./report { Report }
import ./rhythm_chart { ChartKey, RhythmChart }
import ./room_card { RoomCard }
import ./rules/shelf { Shelf, keep_on }
import ./rules/shift { Shift }
import ./undoing

// Only the screen's frames make time pass, so no handler can slip in an extra tick.
claim never uses Shift.advance except [game.let_pass]
claim never uses game.let_pass except [clock.keep_time]

// No handler can take a move back without looking at whether someone is being held.
claim never uses Shift.undo except [undoing.undo]

// A night is replaced only by the action that asks first, and is given up only after a yes.
claim never uses game.begin except [game.leave_for]
claim before game.give_up() { dialog.confirm returned true }

// Nor does a night go from the shelf without a yes.
claim never uses Shelf.remove except [own_nights.remove]
claim before own_nights.remove(_) { dialog.confirm returned true }

// And one that has changed since it was opened is saved over only after a yes.
claim never uses Shelf.overwrite except [Shelf.save_if_unchanged, keep_on, own_nights.overwrite]
claim before own_nights.overwrite(_, _) { dialog.confirm returned true }

view Page() {
  <div class="bathhouse dark" on.keydown={keys.press(event)} on.keydown.escape={holding.end_drag()}>
    <header class="masthead">
      <h1>"The Bathhouse " <em>"Bucket Line"</em></h1>
      <NightTabs/>
      <Controls/>
    </header>
    <BrokenLink/>
    <main>
      <tabs.Panel id="nights" class="night">
        // This takes the focus after a click or a drag, so the panel gets its frame only by Tab.
        <div class="stage" tabindex="-1">
          if not game.is_at_shelf {
            <FloorPlan key={game.shift.night}/>
          } else if editor.is_open {
            <editor.Editor/>
          } else {
            <ShelfScreen/>
          }
        </div>
      </tabs.Panel>
    </main>
    if game.shows_report { <Report/> }
    <Help/>
    // A tag that's still in the air swallows the press of Escape, so its release answers too.
    <div class="question" on.keyup={if event.key == "Escape" { game.keep_playing() }}>
      <dialog.ConfirmDialog/>
    </div>
    <Dangling/>
    <tooltips.Tooltips/>
  </div>
}

view FloorPlan() {
  // A sideways phone's scrolling always comes to rest on a whole room, or else on the live chart.
  task show_the_only_room {
    run while game.shift.plans.size == 1 and game.phase != :lining_up

    Window.scroll("rooms", 0, 0)
  }

  <div class="floor-plan">
    <div id="rooms" class="rooms" class.four={game.shift.plans.size == 4}>
      for room in 0..game.shift.plans.size { <RoomCard room={room}/> }
      // A night with one room has space to show its chart as it's drawn.
      if game.shift.plans.size == 1 {
        <section class="live-chart" aria-label="The line so far">
          <h2>
            "The line so far " <small>"In rhythm, the handovers fall into level rows."</small>
          </h2>
          <RhythmChart room={0} seconds={game.shift.night.seconds()}/>
          <ChartKey/>
        </section>
      }
    </div>
    <aside class="sidebar">
      <Briefing/>
      <Bench/>
      <Goal/>
    </aside>
  </div>
}
