// The night that's being played, and its phases. Where an own night came from is in keeping.stet.
import widgets/dialog
import ./keeping
import ./records
import ./rules/design { Design }
import ./rules/shelf { Peak }
import ./rules/house { Move }
import ./rules/nights { Classic, Night }
import ./rules/pace { ticks_per_second }
import ./rules/shift { Shift }
import ./sound
import ./rules/bathers { Bather }

const tick_ms = 1000.0 / F64(ticks_per_second)

pub type Phase = lining_up | running | paused | closed

// A player's own night comes with its id on the shelf, if it has one.
type Destination = floor(Shift, Text?) | shelf

pub var is_at_shelf = false
pub var shift = Shift(:classic(:first_drip))
pub var phase = Phase.lining_up
pub var is_fast = false
pub var shows_report = false

// How much of the next tick has gone by, from 0 to 1.
pub var tick_fraction = 0.0

// How the player lined people up for this attempt, which is where the next one begins.
var opening: List<List<Bather>> = []

pub fn is_showing(night: Night) -> Bool { not @is_at_shelf and @shift.night == night }

pub fn choose(night: Classic) {
  if not is_showing(:classic(night)) { leave_for(:floor(Shift(:classic(night)), none)) }
}

pub fn play(design: Design, id: Str) { leave_for(:floor(Shift(:own(design)), id)) }

// This is for a link, which takes the place of any question that's being asked.
pub fn open(night: Night) {
  keep_playing()
  leave_for(:floor(Shift(night), keeping.find_on_shelf(night)))
}

pub fn go_to_shelf() { leave_for(:shelf) }

pub fn start_over() {
  if @phase == :lining_up { return }
  var fresh = Shift(@shift.night)
  fresh.line_up(@opening)
  leave_for(:floor(fresh, keeping.id_on_shelf))
}

action leave_for(destination: Destination) {
  skip if running

  if @phase is :running | :paused {
    may_leave = await dialog.confirm(
      "Leave this night?",
      accept: "Leave",
      decline: "Keep playing",
      is_destructive: true,
    )
    if not may_leave { return }
    give_up()
  }

  begin(destination)
}

pub live is_asking = leave_for.running

pub fn keep_playing() { leave_for.stop() }

fn give_up() { @phase = :closed }

fn begin(take destination: Destination) {
  if @phase is :running | :paused { panic("a night in progress has to be given up first") }

  @shows_report = false
  @is_at_shelf = destination is :shelf
  :floor(fresh, id) = destination else return
  keeping.follow(fresh.night, id)
  @shift = fresh
  @phase = :lining_up
  @tick_fraction = 0.0
}

pub fn toggle_speed() { @is_fast = not @is_fast }

pub fn start_or_pause() {
  sound.wake()
  if @phase == :lining_up {
    @opening = @shift.lines()
    @shift.settle_line_up()
  }

  @phase = match @phase {
    :lining_up | :paused => :running
    :running => :paused
    :closed => :closed
  }
}

pub fn move(wanted: Move) {
  // A key can bring up the question in the middle of a drag, which then moves nobody.
  if @is_asking { return }
  if @shift.move(wanted.bather, wanted.to, wanted.place) { close_if_over() }
}

pub fn undo() {
  if @shift.undo() { close_if_over() }
}

pub fn let_pass(ms: F64) {
  @tick_fraction += ms / tick_ms * (if @is_fast { 2.0 } else { 1.0 })
  while @tick_fraction >= 1.0 {
    @tick_fraction -= 1.0
    for happening in @shift.advance() { sound.play(happening) }
  }

  close_if_over()
}

fn close_if_over() {
  if @shift.ending is none { return }
  @phase = :closed
  @shows_report = true
  if @shift.stars() > 0 { enter(Peak(@shift.peak())) }
}

fn enter(peak: Peak) {
  match @shift.night {
    :classic(night) => records.enter(night, peak)
    :own(_) => keeping.enter(peak)
  }
}

pub fn show_report(is_shown: Bool) { @shows_report = is_shown }
