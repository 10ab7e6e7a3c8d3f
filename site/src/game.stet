// The night that's being played, and the clock that runs it.
import ./rules/pace { ticks_per_second }
import ./rules/shift { Shift }

const tick_ms = 1000.0 / F64(ticks_per_second)

// A hidden tab gets no frames, so a long gap counts as a short one.
const longest_frame_ms = 250.0

pub type Phase = lining_up | running | paused | closed

pub var shift = Shift(:first_drip)
pub var phase = Phase.lining_up

// How much of the next tick has gone by, from 0 to 1.
pub var tick_fraction = 0.0

pub fn start_or_pause() {
  @phase = match @phase {
    :lining_up | :paused => :running
    :running => :paused
    :closed => :closed
  }
}

task keep_time {
  run while @phase == :running

  var last_frame = await Window.next_frame()
  while @shift.ending is none {
    now = await Window.next_frame()
    let_pass(min(now - last_frame, longest_frame_ms))
    last_frame = now
  }

  @phase = :closed
}

fn let_pass(ms: F64) {
  @tick_fraction += ms / tick_ms
  while @tick_fraction >= 1.0 {
    @tick_fraction -= 1.0
    _ = @shift.advance()
  }
}
