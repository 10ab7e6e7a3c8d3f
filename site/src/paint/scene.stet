// Paints a whole room, from the back to the front. It only reads the shift.
import browser
import ../rules/bathers { Bather }
import ../rules/house { Move }
import ../rules/shift { Shift }
import ./acting
import ./backdrop
import ./gap { paint_gap }
import ./shapes { Pen, clear_to_fit }
import ./stage { Stage }
import ./traces
import ./water

// What a picture shows that the rules know nothing about.
pub data Frame {
  tick_fraction: F64,
  // These seconds move the steam and the waves.
  time: F64,
  // Who the player has picked up, and where they'd land.
  lifted: Bather?,
  landing: Move?,
}

pub fn paint_room(pen: Pen, shift: Shift, room: Size, frame: Frame) {
  (width, height) = clear_to_fit(pen)
  stage = Stage.fit(width, height)
  pen.scale(stage.scale, stage.scale)
  line = shift.house.lines[room]
  now = F64(shift.tick) + frame.tick_fraction

  // Each room is at its own moment, or all the ducks would swim in formation.
  paint_setting(pen, stage, shift, room, frame.time + F64(room) * 17.0)
  traces.paint_handover_marks(pen, stage, shift.logs[room], now)
  if frame.landing is some(move) and move.to == :room(room) { paint_gap(pen, stage, line, move) }
  acting.paint_walkers(pen, stage, line, frame.lifted, frame.tick_fraction, frame.time)
  traces.paint_mishaps(pen, stage, shift.logs[room], now)
}

fn paint_setting(pen: Pen, stage: Stage, shift: Shift, room: Size, time: F64) {
  plan = shift.plans[room]
  line = shift.house.lines[room]

  backdrop.paint_wall(pen, stage, plan.room, time)
  water.paint_pipe(pen, stage, shift.pipe(room), time)
  water.paint_flood(pen, stage, line.flood, time)
  backdrop.paint_walkway(pen, stage, plan.room)
  water.paint_puddles(pen, stage, line.floor)
  water.paint_drain(pen, stage)
  if shift.pipe(room) is :burst(flow, _) {
    water.paint_jet(pen, stage, flow, line.flood, time)
    for at in plan.drips { water.paint_drip(pen, stage, at, time) }
  }
}
