import browser
import ../rules/bathers { Bather }
import ./figure
import ./looks { look_of }
import ./shapes { Pen, disc, point }

// A bather's face on the color of their towel, in a square of this size.
pub fn paint(pen: Pen, bather: Bather, size: F64) {
  look = look_of(bather)
  pen.scale(size / 40.0, size / 40.0)
  pen.line_cap = :round
  disc(pen, 20.0, 20.0, 20.0, look.towel)
  disc(pen, 20.0, 20.0, 17.0, "rgb(0 20 30 / 0.3)")
  pen.translate(20, 23)
  figure.paint_head(pen, look, :smiling)
}

// The whole bather, kicking in the air, on a canvas of 200 by 260.
pub fn paint_dangling(pen: Pen, bather: Bather) {
  look = look_of(bather)
  pen.scale(2, 2)
  pen.line_cap = :round
  pen.translate(50.0, look.height + 14.0)
  figure.paint_body(pen, look, 0.9, :startled)
  shoulder = figure.shoulder_of(look)
  figure.paint_arm(pen, look, shoulder, point(look.girth + 16.0, shoulder.y - 6.0))
}
