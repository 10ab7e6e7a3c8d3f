// Draws a bather, with their feet at the origin and facing right.
import browser
import math { pi, tau }
import ../rules/walker { Bucket }
import ../rules/pace { bucket_size }
import ./looks { Look }
import ./shapes { Pen, Point, curve, disc, oval, path, point, polygon, slab, words }
import ./water { water_color }

pub const head_radius = 12.0
const ink = "#2a2020"
const shade = "rgb(60 20 10 / 0.18)"

pub type Face = smiling | straining | startled

pub fn shoulder_of(look: Look) -> Point { point(0.0, head_radius * 2.0 + 5.0 - look.height) }

// `swing` goes from -1 to 1 and back as they walk.
pub fn paint_body(pen: Pen, look: Look, swing: F64, face: Face) {
  hip = -look.height * 0.34
  for side in [-1.0, 1.0] {
    foot = point(side * (swing * -hip * 0.45 + 2.5), -2.0 - max(side * swing, 0.0) * 2.5)
    path(pen, [point(side * 3.5, hip), foot], 4.0 + look.girth * 0.2, look.skin)
    oval(pen, foot.x + 2.0, foot.y + 1.0, 6.0, 2.6, look.towel)
  }

  paint_torso(pen, look, hip)
  pen.save()
  pen.translate(1.5, head_radius - look.height)
  paint_head(pen, look, face)
  pen.restore()
}

fn paint_torso(pen: Pen, look: Look, hip: F64) {
  (top, girth) = (shoulder_of(look).y - 6.0, look.girth)
  (waist, hem) = (hip - look.height * 0.12, hip + 7.0)
  slab(
    pen,
    -girth,
    top,
    girth * 2.0,
    hip - top,
    if look.is_robed { look.towel } else { look.skin },
    radius: girth * 0.75,
  )
  polygon(
    pen,
    [point(-girth, waist), point(girth, waist), point(girth + 2.0, hem), point(-girth - 2.0, hem)],
    look.towel,
  )
  slab(pen, -girth - 1.5, hem - 5.0, girth * 2.0 + 3.0, 2.0, "rgb(255 255 255 / 0.85)")
  slab(pen, -girth - 0.5, waist - 1.0, girth * 2.0 + 1.0, 3.5, "#fffaf0", radius: 1.5)
  if look.is_robed {
    path(
      pen,
      [point(-2.0, top + 2.0), point(girth * 0.45, waist - 2.0), point(girth * 0.65, top + 4.0)],
      2.0,
      "#fffaf0",
    )
  }
}

// An arm is outlined, or it would vanish against a bare chest.
pub fn paint_arm(pen: Pen, look: Look, shoulder: Point, hand: Point) {
  elbow = point(shoulder.x + (hand.x - shoulder.x) * 0.2, max(shoulder.y, hand.y) + 3.0)
  width = 2.5 + look.girth * 0.24
  curve(pen, shoulder, elbow, hand, width + 1.6, shade)
  curve(pen, shoulder, elbow, hand, width, look.skin)
}

// The head is centered on the origin.
pub fn paint_head(pen: Pen, look: Look, face: Face) {
  paint_hair_behind(pen, look)
  disc(pen, 0.0, 0.0, head_radius, look.skin)
  disc(pen, -2.0, 4.0, 2.4, "rgb(240 90 90 / 0.3)")
  paint_hair_on_top(pen, look)
  if look.extra == :beard { oval(pen, 3.0, 8.5, 8.5, 5.5, look.hair_color) }
  for x in [1.5, 8.0] {
    if face == :startled { disc(pen, x, 0.0, 2.7, "white") }
    disc(pen, x, 0.0, 1.35, ink)
  }

  lips = if look.extra == :beard { "#f3cdb0" } else { ink }
  match face {
    :smiling => curve(pen, point(2.5, 6.5), point(5.0, 9.5), point(7.5, 6.5), 1.1, lips)
    :straining => path(pen, [point(3.0, 7.5), point(7.0, 7.2)], 1.2, lips)
    :startled => oval(pen, 5.0, 7.8, 1.9, 2.4, lips)
  }

  if look.extra == :mustache {
    for x in [1.8, 8.2] { oval(pen, x, 4.8, 3.8, 1.9, look.hair_color) }
  }

  if look.extra == :glasses { paint_glasses(pen) }
}

fn paint_glasses(pen: Pen) {
  pen.stroke_style = "#7a5aa0"
  pen.line_width = 0.9
  for x in [1.5, 8.3] {
    pen.begin_path()
    pen.arc(x, 0, 3.3, 0, tau)
    pen.stroke()
  }
}

fn paint_hair_behind(pen: Pen, look: Look) {
  match look.hair {
    :bun => disc(pen, -6.0, -13.0, 5.5, look.hair_color)
    :ponytail =>
      curve(pen, point(-8.0, -8.0), point(-20.0, -8.0), point(-17.0, 9.0), 6.0, look.hair_color)
    :curls => for curl in 0..7 {
      angle = pi * (0.75 + F64(curl) * 0.17)
      disc(pen, angle.cos() * 11.0, angle.sin() * 11.0, 5.6, look.hair_color)
    }
    else => {}
  }
}

fn paint_hair_on_top(pen: Pen, look: Look) {
  if look.hair == :bald {
    oval(pen, -9.0, 0.0, 3.4, 5.0, look.hair_color)
    oval(pen, 2.0, -8.0, 4.0, 1.5, "rgb(255 255 255 / 0.4)")
    return
  }

  pen.fill_style = look.hair_color
  pen.begin_path()
  pen.arc(0, 0, head_radius + 0.8, pi * 0.85, pi * 1.87)
  pen.quadratic_curve_to(-5, -7, -7, 2)
  pen.fill()
  if look.hair == :turban {
    oval(pen, -2.0, -13.0, 10.5, 7.5, look.hair_color)
    curve(pen, point(-11.0, -4.0), point(-4.0, -14.0), point(4.0, -18.0), 1.6, look.towel)
  } else if look.hair == :swim_cap {
    curve(pen, point(-9.0, -4.0), point(0.0, -8.5), point(9.0, -7.0), 1.6, "#f2762e")
    for x in [2.0, 7.5] { disc(pen, x, -7.5, 2.6, water_color) }
  }
}

// The bucket hangs from `grip`, tips about its middle, and shows how full it is.
pub fn paint_bucket(pen: Pen, bucket: Bucket, grip: Point, tilt: F64 = 0.0) {
  pen.save()
  pen.translate(grip.x, grip.y + 12.0)
  pen.rotate(tilt)
  pen.translate(0, -12)
  curve(pen, point(-9.0, 7.0), point(0.0, -7.0), point(9.0, 7.0), 1.3, "#4a5560")
  polygon(
    pen,
    [point(-10.0, 6.0), point(10.0, 6.0), point(7.5, 24.0), point(-7.5, 24.0)],
    "#56636f",
  )
  paint_filling(pen, 1.0, "#d9e0e5")
  if bucket.water > 0 {
    paint_filling(pen, F64(bucket.water) / F64(bucket_size), "#1583d1")
  }

  oval(pen, 0.0, 6.0, 10.5, 2.6, "#56636f")
  oval(pen, 0.0, 6.0, 8.8, 1.6, if bucket.water == bucket_size { "#7fd6ff" } else { "#333d46" })
  words(
    pen,
    letter_of(bucket),
    0.0,
    16.5,
    9.0,
    if bucket.water * 2 > bucket_size { "white" } else { "#333d46" },
  )
  pen.restore()
}

fn paint_filling(pen: Pen, share: F64, color: Str) {
  (top, half) = (22.8 - 15.8 * share, 6.4 + 2.2 * share)
  polygon(pen, [point(-half, top), point(half, top), point(6.4, 22.8), point(-6.4, 22.8)], color)
}

// A number could be taken for the bather's strength.
fn letter_of(bucket: Bucket) -> Text { "{Char('A' + u8(bucket.number))}" }
