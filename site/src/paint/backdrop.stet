// A room's wall, windows, basin and walkway.
import browser
import math { pi }
import ../rules/nights { Room }
import ./shapes { Pen, disc, oval, path, point, scatter, slab }
import ./stage { Stage, pool_edge }

table Decor | wall: Str | dado: Str | trim: Str | basin: Str | sky: Str {
  mint      | "#cfe8df" | "#8fc7bd" | "#2c7f7b" | "#123f48"  | "#17345c"
  clay      | "#f3dcc6" | "#e3b08f" | "#b05a3c" | "#4a2b2b"  | "#3d2a58"
  cedar     | "#e9c993" | "#d3a566" | "#8a5a2b" | "#3d2c1e"  | "#173d45"
  dusk      | "#d3d2f0" | "#a5a6dc" | "#52549e" | "#22244f"  | "#12163a"
}

table decor_of(room: Room) -> Decor {
  :plunge => :mint
  :steam  => :clay
  :sauna  => :cedar
  :moon   => :dusk
}

const tile = 16.0
const dado_height = 48.0

pub fn paint_wall(pen: Pen, stage: Stage, room: Room, time: F64) {
  decor = decor_of(room)
  ground = stage.ground()
  slab(pen, 0.0, 0.0, stage.width, ground, decor.wall)
  slab(pen, 0.0, ground - dado_height, stage.width, dado_height, decor.dado)
  paint_grout(pen, stage, has_planks: room == :sauna)
  slab(pen, 0.0, ground - dado_height - 5.0, stage.width, 5.0, decor.trim)

  bays = (stage.width / 170.0).to_int_clamped(3, 12)
  bay_width = (stage.width - pool_edge) / F64(bays)
  for bay in 0..bays {
    x = pool_edge + bay_width * (F64(bay) + 0.5)
    paint_window(pen, stage, decor, x, bay)
    paint_lamp(pen, x - bay_width / 2.0, ground - 96.0, decor)
  }

  paint_steam(pen, stage, if room == :steam { 0.3 } else { 0.13 }, time)
  slab(pen, 0.0, ground, stage.width, stage.height - ground, decor.basin)
}

fn paint_grout(pen: Pen, stage: Stage, has_planks: Bool) {
  ground = stage.ground()
  pen.begin_path()
  for column in 0..=(stage.width / tile).to_int_clamped(0, 1000) {
    pen.move_to(F64(column) * tile, 0)
    pen.line_to(F64(column) * tile, ground)
  }

  for row in 0..=(if has_planks { 0 } else { (ground / tile).to_int_clamped(0, 1000) }) {
    pen.move_to(0, ground - F64(row) * tile)
    pen.line_to(stage.width, ground - F64(row) * tile)
  }

  pen.stroke_style = if has_planks { "rgb(110 70 30 / 0.22)" } else { "rgb(255 255 255 / 0.4)" }
  pen.line_width = 0.8
  pen.stroke()
}

// The windows stay above the bathers' heads if there's room, and grow with the wall.
fn paint_window(pen: Pen, stage: Stage, decor: Decor, x: F64, bay: Int) {
  sill = stage.ground() - (stage.ground() * 0.5).clamp(72.0, 112.0)
  top = max(sill - 140.0, (stage.ground() * 0.16).clamp(25.0, 44.0))
  radius = ((sill - top) * 0.42).clamp(16.0, 34.0)
  arch(pen, x, top - 4.0, sill, radius + 4.0, decor.trim)
  arch(pen, x, top, sill, radius, decor.sky)
  for star in 0..7 {
    seed = bay * 20 + star
    across = (scatter(seed) - 0.5) * radius * 1.6
    down = radius * 0.5 + scatter(seed + 9) * (sill - top - radius * 0.6)
    disc(pen, x + across, top + down, 0.9, "#fff6d8")
  }

  if bay == 1 {
    disc(pen, x + radius * 0.45, top + radius * 0.75, radius * 0.3, "#fff0bd")
    disc(pen, x + radius * 0.32, top + radius * 0.66, radius * 0.26, decor.sky)
  }

  path(pen, [point(x, top), point(x, sill)], 1.5, decor.trim)
  path(
    pen,
    [point(x - radius, top + radius * 1.2), point(x + radius, top + radius * 1.2)],
    1.5,
    decor.trim,
  )
  slab(pen, x - radius - 8.0, sill, radius * 2.0 + 16.0, 4.0, decor.trim, radius: 2.0)
}

fn arch(pen: Pen, x: F64, top: F64, bottom: F64, radius: F64, color: Str) {
  pen.fill_style = color
  pen.begin_path()
  pen.arc(x, top + radius, radius, pi, 0)
  pen.line_to(x + radius, bottom)
  pen.line_to(x - radius, bottom)
  pen.fill()
}

fn paint_lamp(pen: Pen, x: F64, y: F64, decor: Decor) {
  disc(pen, x, y, 20.0, "rgb(255 240 180 / 0.25)")
  disc(pen, x, y, 12.0, "rgb(255 240 180 / 0.45)")
  slab(pen, x - 3.0, y + 5.0, 6.0, 8.0, decor.trim, radius: 2.0)
  disc(pen, x, y, 6.5, "#fffbe6")
}

fn paint_steam(pen: Pen, stage: Stage, thickness: F64, time: F64) {
  for wisp in 0..12 {
    age = (time / 11.0 + scatter(wisp)).floor_mod(1.0)
    x = scatter(wisp + 40) * stage.width + age * 50.0
    color = "rgb(255 255 255 / {(thickness * (age * pi).sin()).to_fixed(3)})"
    oval(pen, x, stage.ground() - age * 150.0, 34.0 + age * 40.0, 12.0 + age * 14.0, color)
  }
}

// The walkway stands on piers, so the flood can be seen rising beneath it.
pub fn paint_walkway(pen: Pen, stage: Stage, room: Room) {
  decor = decor_of(room)
  (ground, length) = (stage.ground(), stage.width - pool_edge)
  piers = (length / 110.0).to_int_clamped(2, 30)
  for pier in 0..=piers {
    x = pool_edge + 4.0 + (length - 16.0) * F64(pier) / F64(piers)
    slab(pen, x, ground, 12.0, stage.height - ground, decor.trim)
    slab(pen, x - 3.0, ground + 8.0, 18.0, 4.0, decor.dado)
  }

  slab(pen, pool_edge, ground - 5.0, length + 4.0, 14.0, "#f7f1e1", radius: 2.0)
  slab(pen, pool_edge, ground + 6.0, length, 3.0, "#cdbf9f")
}
