// Shapes that several parts of the picture share.
import browser
import math { tau }

pub type Pen = CanvasRenderingContext2D

// A gradient that runs down the screen. Each stop is a share of the way and a color.
pub fn downward(pen: Pen, top: F64, bottom: F64, stops: [(F64, Text)]) -> CanvasGradient {
  gradient = pen.create_linear_gradient(0, top, 0, bottom)
  for (share, color) in stops { gradient.add_color_stop(share, color) }
  gradient
}

// Adds an oval to the path.
pub fn oval(pen: Pen, x: F64, y: F64, across: F64, down: F64) {
  pen.move_to(x + across, y)
  pen.ellipse(x, y, across, down, 0, 0, tau)
}

// These take a shape that's written as an SVG path.
pub fn fill_shape(pen: Pen, color: Str, shape: Str) {
  pen.fill_style = color
  pen.fill(Path2D(shape))
}

pub fn stroke_shape(pen: Pen, color: Str, width: F64, shape: Str) {
  pen.stroke_style = color
  pen.line_width = width
  pen.line_cap = :round
  pen.line_join = :round
  pen.stroke(Path2D(shape))
}
