// The flood, and the plumbing that it comes from and goes to.
import browser
import math { pi }
import ../rules/floor { Floor, tile_count, tile_length }
import ../rules/shift { Pipe, three_star_mark, two_star_mark }
import ./shapes { Pen, Point, curve, disc, oval, path, point, polygon, scatter, slab, words }
import ./stage { Stage, pipe_y, pool_edge }

pub const water_color = "#3fb4e6"
pub const spray_color = "#d5f3ff"
const copper = "#b9703c"
const bright_copper = "#e8ab72"
const dark_copper = "#7c4522"
const burst_x = 62.0

pub fn paint_flood(pen: Pen, stage: Stage, flood: Int, time: F64) {
  level = stage.water_y(flood)
  surface = List.filled_by((stage.width / 10.0).to_int_clamped(0, 1000) + 2, step => {
    x = F64(step) * 10.0
    point(x, level + (x / 19.0 - time * 2.6).sin() * 1.1)
  })

  polygon(pen, surface + [point(stage.width, stage.height), point(0.0, stage.height)], water_color)
  slab(pen, 0.0, level + 9.0, stage.width, stage.height, "rgb(10 80 160 / 0.16)")
  slab(pen, 0.0, level + 22.0, stage.width, stage.height, "rgb(10 80 160 / 0.16)")
  path(pen, surface, 1.6, spray_color)
  for (mark, stars) in [(three_star_mark, "★★★"), (two_star_mark, "★★")] {
    y = stage.water_y(mark)
    path(pen, [point(32.0, y), point(stage.width, y)], 0.7, "rgb(255 225 140 / 0.6)")
    words(pen, stars, 29.0, y, 9.0, "#ffe18c", align: :right)
  }

  paint_duck(pen, (stage.width + pool_edge) / 2.0 + (time / 9.0).sin() * 150.0, level, time)
}

fn paint_duck(pen: Pen, x: F64, level: F64, time: F64) {
  pen.save()
  pen.translate(x, level - 2.0)
  pen.rotate((time * 2.6).sin() * 0.12)
  pen.scale((time / 9.0).cos().sign(), 1)
  polygon(pen, [point(-4.0, 1.0), point(-10.0, -6.0), point(0.0, -3.0)], "#ffd23f")
  oval(pen, 0.0, 0.0, 8.0, 4.5, "#ffd23f")
  oval(pen, 9.0, -6.0, 3.0, 1.3, "#f2762e")
  disc(pen, 4.0, -6.5, 4.0, "#ffd23f")
  disc(pen, 5.3, -7.5, 0.8, "#222")
  pen.restore()
}

pub fn paint_puddles(pen: Pen, stage: Stage, floor: Floor) {
  half_tile = (stage.x_of(F64(tile_length)) - stage.x_of(0.0)) / 2.0
  for tile in 0..tile_count {
    middle = tile * tile_length + tile_length / 2
    size = (F64(floor.wetness(middle)) / 100.0).sqrt()
    if size == 0.0 { continue }
    (x, y) = (stage.x_of(F64(middle)), stage.ground() + 0.5)
    oval(pen, x, y, half_tile * 1.35 * size, 4.8 * size, water_color)
    path(pen, [point(x - 6.0 * size, y - 1.5), point(x + 2.0 * size, y - 1.5)], size, spray_color)
  }
}

pub fn paint_pipe(pen: Pen, stage: Stage, pipe: Pipe, time: F64) {
  is_straining = pipe is :sound(bursts_in, _) and bursts_in <= 5
  y = pipe_y + (if is_straining { (time * 45.0).sin() } else { 0.0 })
  slab(pen, 0.0, y - 5.0, stage.width, 10.0, copper)
  slab(pen, 0.0, y - 3.0, stage.width, 2.0, bright_copper)
  for joint in 1..=(stage.width / 150.0).to_int_clamped(0, 100) {
    slab(pen, F64(joint) * 150.0 - 20.0, y - 7.0, 7.0, 14.0, dark_copper, radius: 2.0)
  }

  match pipe {
    :sound(_, _) => oval(pen, burst_x, y, 15.0, if is_straining { 10.0 } else { 7.0 }, dark_copper)
    :burst(_, _) => oval(pen, burst_x, y + 3.0, 9.0, 4.0, "#33200f")
    :mended => {
      slab(pen, burst_x - 14.0, y - 7.0, 28.0, 14.0, "#fffaf0", radius: 3.0)
      for wrap in [-8.0, 0.0, 8.0] {
        path(
          pen,
          [point(burst_x + wrap - 2.0, y - 6.0), point(burst_x + wrap + 2.0, y + 6.0)],
          1.0,
          "#b9ad94",
        )
      }
    }
  }
}

// The jet is thicker the more that it lets in.
pub fn paint_jet(pen: Pen, stage: Stage, flow: Int, flood: Int, time: F64) {
  (top, bottom) = (pipe_y + 4.0, stage.water_y(flood))
  spread = F64(flow) / 330.0
  polygon(
    pen,
    [
      point(burst_x - spread * 0.5, top), point(burst_x + spread * 0.5, top),
      point(burst_x + spread, bottom), point(burst_x - spread, bottom),
    ],
    "rgb(63 180 230 / 0.75)",
  )

  for streak in 0..16 {
    age = (time * 1.5 + scatter(streak)).floor_mod(1.0)
    x = burst_x + (scatter(streak + 30) - 0.5) * spread * (1.0 + age)
    y = top + (bottom - top - 10.0) * age * age
    path(pen, [point(x, y), point(x, y + 10.0)], 1.3, spray_color)
  }

  for burst in 0..3 {
    age = (time * 1.7 + F64(burst) / 3.0).floor_mod(1.0)
    paint_splash(pen, point(burst_x, bottom), age, 24.0, burst)
  }
}

pub fn paint_drip(pen: Pen, stage: Stage, at: Int, time: F64) {
  for drop in 0..3 {
    age = (time * 0.9 + F64(drop) / 3.0 + scatter(at)).floor_mod(1.0)
    y = pipe_y + 6.0 + (stage.ground() - pipe_y - 6.0) * age * age
    oval(pen, stage.x_of(F64(at)), y, 1.8, 2.6 + age * 2.0, water_color)
  }
}

// Drops fly up and fall back as `age` goes from 0 to 1.
pub fn paint_splash(pen: Pen, from: Point, age: F64, size: F64, seed: Int) {
  for drop in 0..8 {
    across = (scatter(seed * 8 + drop) - 0.5) * 2.4 * size * age
    up = (0.4 + scatter(seed * 8 + drop + 77)) * size * (age * pi).sin()
    color = if drop % 2 == 0 { water_color } else { spray_color }
    disc(pen, from.x + across, from.y - up, 2.6 - age * 1.6, color)
  }
}

// A copper funnel, which leads out through the wall.
pub fn paint_drain(pen: Pen, stage: Stage) {
  (x, y) = (stage.width - 34.0, stage.ground())
  curve(pen, point(x, y - 16.0), point(x, y - 4.0), point(stage.width, y - 6.0), 10.0, dark_copper)
  polygon(
    pen,
    [
      point(x - 21.0, y - 30.0),
      point(x + 21.0, y - 30.0),
      point(x + 6.0, y - 12.0),
      point(x - 6.0, y - 12.0),
    ],
    copper,
  )
  oval(pen, x, y - 30.0, 22.0, 5.0, bright_copper)
  oval(pen, x, y - 30.0, 18.0, 3.2, "#33200f")
}
