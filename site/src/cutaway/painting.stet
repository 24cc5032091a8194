// Draws a cutaway's cells on a canvas, with a scale and a pin at the find.
import browser

import ../geology/side { column_meters }
import ../geology/strata { meter }
import ../scene/pen { Pen, fill_shape, stroke_shape }
import ../scene/pixel { rgba }
import ./cells { Fill, Frame, row_count }
import ./ink { Ink, ink_of }
import ./picture { picture_height, picture_width, y_of }
import ./pin { Pin }
import ./shading { color_of, is_lined }

// These match `--ink` and `--pointer-blue` in style.css.
const lettering = "#33291f"
const pin_outline = "#123a5e"

pub fn draw_cells(pen: Pen, cells: [List<Fill>], frame: Frame, step: Int) {
  pixels = pixels_of(cells, frame, step)
  grid = OffscreenCanvas(cells.size, row_count)
  image = ImageData(Uint8ClampedArray(Uint32Array(pixels).buffer), cells.size)
  (grid.get_context("2d") else panic("a new canvas has a 2D context")).put_image_data(image, 0, 0)
  pen.image_smoothing_enabled = false
  pen.draw_image(grid, 0, 0, picture_width, picture_height)
}

// A pixel for each cell, a row at a time.
fn pixels_of(cells: [List<Fill>], frame: Frame, step: Int) -> List<u32> {
  var pixels = List.filled(cells.size * row_count, u32(0))
  for across, column in cells {
    for row, fill in column {
      is_top = row > 0 and fill != column[row - 1]
      pixels[row * cells.size + across] =
        rgba(color_of(fill, step, is_top and is_lined(frame)), 1.0)
    }
  }

  pixels
}

// `zero` is the height on the island that the scale counts from.
pub fn draw_scale(pen: Pen, frame: Frame, zero: Int) {
  pen.font = "14px system-ui, sans-serif"
  pen.text_baseline = :middle
  spacing = if frame.row_height <= meter { 100 } else { 500 }
  for tick in -30..=30 {
    y = y_of(frame, zero + tick * spacing * meter)
    if y < 8.0 or y > picture_height - 8.0 { continue }
    stroke_shape(pen, "#1d3a5030", 1.0, "M0 {y} H{picture_width}")
    label(pen, "{(tick * spacing).with_commas()} m", 6.0, y)
  }

  bar = F64(2 * spacing / column_meters) * picture_width / F64(frame.place_count)
  stroke_shape(pen, lettering, 1.5, "M{picture_width - 14.0} 14 v5 h{-bar} v-5")
  label(pen, "{(2 * spacing).with_commas()} m", picture_width - bar - 78.0, 16.0)
}

// It has the key's own color, with no stripe, and an outline that sets it off from the cells.
pub fn draw_pin(pen: Pen, pin: Pin, step: Int) {
  ink = if pin.fill is :layer(layer) { ink_of(layer, step) } else { Ink.rock }
  stroke_shape(pen, pin_outline, 2.5, pin.shape())
  fill_shape(pen, ink.color.css(), pin.shape())
}

fn label(pen: Pen, words: Str, x: F64, y: F64) {
  pen.fill_style = "#fffcf3d0"
  pen.fill_rect(x - 3.0, y - 8.0, pen.measure_text(words).width + 6.0, 15)
  pen.fill_style = lettering
  pen.fill_text(words, x, y)
}
