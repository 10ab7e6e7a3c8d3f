// Turns what a walker is doing into a pose, and paints them in it.
import browser
import math { pi }
import ../rules/bathers { Bather }
import ../rules/line { Line }
import ../rules/walker { Walker, reach }
import ./figure { Face }
import ./looks { Look, look_of }
import ./shapes { Pen, Point, blend, curve, disc, oval, path, point, words }
import ./stage { Stage }
import ./water

// `facing` is 1 toward the drain and -1 toward the flood. The rest is as seen by someone who faces
// right, and is measured from their feet.
data Pose {
  facing: F64,
  hand: Point,
  face: Face,
  lean: F64 = 0.0,
  swing: F64 = 0.0,
  hop: F64 = 0.0,
  // How far the bucket is let down on its rope, and how far it's tipped.
  rope: F64 = 0.0,
  tilt: F64 = 0.0,
}

data Actor { walker: Walker, look: Look, feet: Point, pose: Pose, progress: F64 }

// All the bodies go first, so that nobody hides a neighbor's bucket.
pub fn paint_walkers(
  pen: Pen,
  stage: Stage,
  line: Line,
  lifted: Bather?,
  tick_fraction: F64,
  time: F64,
) {
  actors = List.filled_by(line.walkers.size, place => cast(stage, line, place, tick_fraction, time))
  for actor in actors {
    pen.global_alpha = opacity_of(actor, lifted)
    paint_body(pen, actor)
  }

  for place, actor in actors {
    pen.global_alpha = opacity_of(actor, lifted)
    paint_burden(pen, actor)
    if actor.walker.activity == :tipping { paint_pour(pen, actor.feet, actor.progress) }
    if line.is_jostling(place) {
      paint_protest(pen, actor.feet.x, actor.feet.y - actor.look.height - 14.0)
    }
  }

  pen.global_alpha = 1
}

fn opacity_of(actor: Actor, lifted: Bather?) -> F64 {
  if lifted == actor.walker.bather { 0.25 } else { 1.0 }
}

// The rules move in ticks and the screen in frames, so people are drawn partway through their step.
fn cast(stage: Stage, line: Line, place: Size, tick_fraction: F64, time: F64) -> Actor {
  walker = line.walkers[place]
  look = look_of(walker.bather)
  at = F64(walker.at) - F64(walker.last_step) * (1.0 - tick_fraction)
  var feet = point(stage.x_of(at), stage.ground())
  progress = progress_of(walker, tick_fraction)

  var pose = walking_pose(walker, look, at, time)
  match walker.activity {
    :walking => if line.is_jostling(place) { pose.face = :startled }
    :joining => pose.hop = 30.0 * (1.0 - min(progress * 3.0, 1.0)).powi(2)
    :dipping => dip(edit pose, stage.water_y(line.flood) - feet.y, progress)
    :passing => pass(edit pose, stage.x_of(F64(reach)) - stage.x_of(0.0), progress)
    :tipping => tip(edit pose, progress)
    :sprawling => sprawl(edit pose, progress)
  }

  // Someone who falls stays where they were, and it's their feet that shoot out.
  if walker.activity == :sprawling { feet.x -= pose.lean.sin() * look.height * 0.45 }
  Actor { walker, look, feet, pose, progress }
}

fn progress_of(walker: Walker, tick_fraction: F64) -> F64 {
  if walker.is_free() { return 1.0 }
  1.0 - (F64(walker.busy_ticks) - tick_fraction) / F64(walker.activity.ticks)
}

// The legs follow the distance covered, so that feet don't slide. The weak lean back to lift.
fn walking_pose(walker: Walker, look: Look, at: F64, time: F64) -> Pose {
  is_carrying = walker.is_carrying()
  step_length = look.height * (if is_carrying { 1.3 } else { 2.4 })
  swing = if walker.last_step == 0 { 0.0 } else { (at / step_length).sin() }
  breath = (time * 2.2 + look.height).sin() * 0.015
  strain = F64(11 - walker.bather.strength) * 0.018
  Pose {
    facing: if is_carrying { 1.0 } else { -1.0 },
    hand: point(look.girth + 9.0, -max(look.height * 0.48, 29.0)),
    face: if is_carrying and walker.bather.strength < 8 { :straining } else { :smiling },
    lean: breath + (if is_carrying { -strain } else if walker.last_step == 0 { 0.0 } else { 0.1 }),
    swing,
    hop: (1.0 - swing.abs()) * (if walker.last_step == 0 { 0.0 } else { 2.0 }),
    tilt: swing * 0.1,
  }
}

fn arc_of(progress: F64) -> F64 { (progress * pi).sin() }

fn dip(edit pose: Pose, depth: F64, progress: F64) {
  pose.facing = -1.0
  pose.lean = 0.35 * arc_of(progress)
  pose.hand =
    point(blend(pose.hand.x, 36.0, arc_of(progress)), pose.hand.y + 10.0 * arc_of(progress))
  pose.rope = max(depth - pose.hand.y - 12.0, 0.0) * arc_of(progress)
}

// The two face each other, and each draws in the bucket that they've just been given.
fn pass(edit pose: Pose, apart: F64, progress: F64) {
  lift = if pose.facing > 0.0 { 3.0 } else { -12.0 }
  pose.facing = -pose.facing
  pose.lean = 0.08 * arc_of(progress)
  pose.face = :smiling
  pose.hand =
    point(blend(apart * 0.5, pose.hand.x * 0.5, progress), pose.hand.y + lift * arc_of(progress))
}

fn tip(edit pose: Pose, progress: F64) {
  heave = min(arc_of(progress) * 1.6, 1.0)
  pose.facing = 1.0
  pose.lean = 0.12 * heave
  pose.hand = point(blend(pose.hand.x, 27.0, heave), blend(pose.hand.y, -66.0, heave))
  pose.tilt = 1.9 * heave
}

fn sprawl(edit pose: Pose, progress: F64) {
  down = min(min(progress * 7.0, (1.0 - progress) * 4.0), 1.0)
  pose.face = :startled
  pose.lean = -1.4 * down
  pose.swing = down * (progress * 22.0).sin()
  pose.hop = 9.0 * down + 16.0 * arc_of(min(progress * 4.0, 1.0))
  pose.hand = point(blend(pose.hand.x, -22.0, down), pose.hand.y - 8.0 * down)
}

fn paint_body(pen: Pen, actor: Actor) {
  Actor { look, feet, pose, .. } = actor
  oval(pen, feet.x, feet.y + 1.0, look.girth + 4.0, 2.6, "rgb(40 30 20 / 0.2)")
  pen.save()
  pen.translate(feet.x, feet.y - pose.hop)
  pen.scale(pose.facing, 1)
  pen.rotate(pose.lean)
  figure.paint_body(pen, look, pose.swing, pose.face)
  pen.restore()
}

fn paint_burden(pen: Pen, actor: Actor) {
  Actor { walker, look, feet, pose, .. } = actor
  height = -figure.shoulder_of(look).y
  base = feet.y - pose.hop
  shoulder = point(feet.x + pose.facing * height * pose.lean.sin(), base - height * pose.lean.cos())
  hand = point(feet.x + pose.facing * pose.hand.x, base + pose.hand.y)
  grip = point(hand.x, hand.y + pose.rope)
  path(pen, [hand, grip], 1.2, "#d8b878")
  figure.paint_bucket(pen, walker.bucket, grip, tilt: pose.tilt)
  figure.paint_arm(pen, look, shoulder, hand)
}

fn paint_pour(pen: Pen, feet: Point, progress: F64) {
  if not (0.15 < progress < 0.85) { return }
  (lip, drain) = (point(feet.x + 34.0, feet.y - 52.0), point(feet.x + 42.0, feet.y - 33.0))
  curve(pen, lip, point(drain.x, lip.y), drain, 9.0 * arc_of(progress), water.water_color)
  water.paint_splash(pen, drain, progress, 12.0, 5)
}

fn paint_protest(pen: Pen, x: F64, y: F64) {
  disc(pen, x, y, 7.0, "#e8452e")
  words(pen, "!", x, y + 0.5, 11.0, "white")
}
