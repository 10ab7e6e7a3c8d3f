// Paints a whole room, from the back to the front. It only reads the shift.
import browser
import ../rules/shift { Shift }
import ./acting
import ./backdrop
import ./shapes { Pen, clear_to_fit }
import ./stage { Stage }
import ./traces
import ./water

// `time` is in seconds, and only moves things that the rules don't know about, such as steam.
pub fn paint_room(pen: Pen, shift: Shift, room: Size, tick_fraction: F64, time: F64) {
  (width, height) = clear_to_fit(pen)
  stage = Stage.fit(width, height)
  pen.scale(stage.scale, stage.scale)
  plan = shift.plans[room]
  line = shift.house.lines[room]

  backdrop.paint_wall(pen, stage, plan.room, time)
  water.paint_pipe(pen, stage, shift.pipe(room), time)
  water.paint_flood(pen, stage, line.flood, time)
  backdrop.paint_walkway(pen, stage, plan.room)
  water.paint_puddles(pen, stage, line.floor)
  water.paint_drain(pen, stage)
  if shift.pipe(room) is :burst(flow, _) {
    water.paint_jet(pen, stage, flow, line.flood, time)
    for at in plan.drips { water.paint_drip(pen, stage, at, time) }
  }

  now = F64(shift.tick) + tick_fraction
  traces.paint_handover_marks(pen, stage, shift.logs[room], now)
  acting.paint_walkers(pen, stage, line, tick_fraction, time)
  traces.paint_mishaps(pen, stage, shift.logs[room], now)
}
