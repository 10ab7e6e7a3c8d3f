// The few strokes that every picture is made of.
import browser
import math { tau }

pub type Pen = CanvasRenderingContext2D
pub data Point { x: F64, y: F64 }

pub fn point(x: F64, y: F64) -> Point { Point { x, y } }

pub fn blend(from: F64, to: F64, share: F64) -> F64 { from + (to - from) * share }

// A number from 0 to 1 that looks random, and is always the same for the same seed.
pub fn scatter(seed: Int) -> F64 { ((F64(seed) * 12.9898).sin() * 43758.5453).floor_mod(1.0) }

// Wipes the canvas, gives it as many pixels as the screen has for it, and returns its size in CSS
// pixels, which is what the pen then counts in.
pub fn clear_to_fit(pen: Pen) -> (F64, F64) {
  (width, height) = (F64(pen.canvas.client_width), F64(pen.canvas.client_height))
  ratio = window.device_pixel_ratio
  across = (width * ratio).round().to_int_clamped(1, 8192)
  down = (height * ratio).round().to_int_clamped(1, 8192)
  if pen.canvas.width != across { pen.canvas.width = across }
  if pen.canvas.height != down { pen.canvas.height = down }
  pen.set_transform(ratio, 0, 0, ratio, 0, 0)
  pen.clear_rect(0, 0, width, height)
  pen.line_cap = :round
  pen.line_join = :round
  (width, height)
}

pub fn oval(pen: Pen, x: F64, y: F64, across: F64, down: F64, color: Str) {
  pen.fill_style = color
  pen.begin_path()
  pen.ellipse(x, y, across, down, 0, 0, tau)
  pen.fill()
}

pub fn disc(pen: Pen, x: F64, y: F64, radius: F64, color: Str) {
  oval(pen, x, y, radius, radius, color)
}

pub fn slab(pen: Pen, x: F64, y: F64, width: F64, height: F64, color: Str, radius: F64 = 0.0) {
  pen.fill_style = color
  pen.begin_path()
  pen.round_rect(x, y, width, height, radius)
  pen.fill()
}

pub fn polygon(pen: Pen, corners: [Point], color: Str) {
  pen.fill_style = color
  pen.begin_path()
  for corner in corners { pen.line_to(corner.x, corner.y) }
  pen.fill()
}

pub fn path(pen: Pen, points: [Point], width: F64, color: Str) {
  pen.stroke_style = color
  pen.line_width = width
  pen.begin_path()
  for next in points { pen.line_to(next.x, next.y) }
  pen.stroke()
}

pub fn curve(pen: Pen, from: Point, bend: Point, to: Point, width: F64, color: Str) {
  pen.stroke_style = color
  pen.line_width = width
  pen.begin_path()
  pen.move_to(from.x, from.y)
  pen.quadratic_curve_to(bend.x, bend.y, to.x, to.y)
  pen.stroke()
}

pub fn words(
  pen: Pen,
  text: Str,
  x: F64,
  y: F64,
  size: F64,
  color: Str,
  align: CanvasTextAlign = :center,
) {
  pen.font = "600 {size}px system-ui, sans-serif"
  pen.text_align = align
  pen.text_baseline = :middle
  pen.fill_style = color
  pen.fill_text(text, x, y)
}
