// Runs the night in step with the screen's frames.
import ./game
import ./help
import ./holding

// A hidden tab gets no frames, so a long gap counts as a short one.
const longest_frame_ms = 250.0

pub live is_ticking =
  game.phase == :running and not holding.hold.stops_time and not help.is_open and not game.is_asking

task keep_time {
  run while @is_ticking

  var last_frame = await Window.next_frame()
  loop {
    now = await Window.next_frame()
    game.let_pass(min(now - last_frame, longest_frame_ms))
    last_frame = now
  }
}
