// Draws a cutaway's cells on a canvas, with a scale and a pin at the find.
import browser

import ../blend { Color, rgb }
import ../geology/side { column_meters }
import ../geology/strata { Layer, meter }
import ../scene/pen { Pen, fill_shape, stroke_shape }
import ../scene/pixel { rgba }
import ../words { years }
import ./cutaway { Fill, Frame, row_count }
import ./pin { Pin }

// The pen's units are such that the picture is this wide, and a row is one high.
pub const section_width = 640

pub table Ink | label: Str     | color: Color {
  rock        | "Volcano"      | rgb(78.0, 68.0, 72.0)
  coral       | "Old coral"    | rgb(240.0, 132.0, 112.0)
  living      | "Living coral" | rgb(24.0, 168.0, 96.0)
  sand        | "Lagoon sand"  | rgb(244.0, 218.0, 150.0)
}

const air = rgb(255.0, 252.0, 243.0)
const water = rgb(170.0, 214.0, 226.0)
const umber = rgb(84.0, 30.0, 50.0)

// Where layers are thinner than rows, a stripe stands for this many steps.
const steps_per_stripe = 50

// Rows this fine have room for a line on each layer as well.
fn is_lined(frame: Frame) -> Bool { frame.row_height <= meter }

// How to read the shading of a frame's layers.
pub fn shading_note(frame: Frame) -> Text {
  if not is_lined(frame) { return "Each stripe is {years(steps_per_stripe)}." }
  "A thin line tops each layer. {band_note()}"
}

pub fn band_note() -> Text { "Each broad band is {years(steps_per_stripe)}." }

pub fn draw_cells(pen: Pen, cells: [List<Fill>], frame: Frame, step: Int) {
  pixels = pixels_of(cells, frame, step)
  grid = OffscreenCanvas(cells.size, row_count)
  image = ImageData(Uint8ClampedArray(Uint32Array(pixels).buffer), cells.size)
  (grid.get_context("2d") else panic("a new canvas has a 2D context")).put_image_data(image, 0, 0)
  pen.image_smoothing_enabled = false
  pen.draw_image(grid, 0, 0, section_width, row_count)
}

// A pixel for each cell, a row at a time.
fn pixels_of(cells: [List<Fill>], frame: Frame, step: Int) -> List<u32> {
  var pixels = List.filled(cells.size * row_count, u32(0))
  for across, column in cells {
    for row, fill in column {
      is_top = row > 0 and fill != column[row - 1]
      pixels[row * cells.size + across] =
        rgba(color_of(fill, step, is_top and is_lined(frame)), 1.0)
    }
  }

  pixels
}

pub fn color_of(fill: Fill, step: Int, has_edge: Bool) -> Color {
  match fill {
    :air => air
    :water => water
    :rock => Ink.rock.color
    :layer(layer) => {
      stripe = F64(layer.step / steps_per_stripe % 2) * 0.14
      ink_of(layer, step).color.toward(umber, stripe + if has_edge { 0.22 } else { 0.0 })
    }
  }
}

pub fn ink_of(layer: Layer, step: Int) -> Ink {
  // Coral is shown as living just when it grew in the very step that's shown, as in a survey.
  claim (result == :living) == (layer.material == :coral and layer.step == step)
  claim (result == :coral) == (layer.material == :coral and layer.step != step)
  claim (result == :sand) == (layer.material == :sand)

  if layer.material == :sand { :sand } else if layer.step == step { :living } else { :coral }
}

// `zero` is the height on the island that the scale counts from.
pub fn draw_scale(pen: Pen, frame: Frame, zero: Int) {
  pen.font = "14px system-ui, sans-serif"
  pen.text_baseline = :middle
  spacing = if frame.row_height <= meter { 100 } else { 500 }
  for tick in -30..=30 {
    y = row_of(frame, zero + tick * spacing * meter)
    if y < 8.0 or y > F64(row_count) - 8.0 { continue }
    stroke_shape(pen, "#1d3a5030", 1.0, "M0 {y} H{section_width}")
    label(pen, "{(tick * spacing).with_commas()} m", 6.0, y)
  }

  bar = F64(2 * spacing / column_meters) * section_width / F64(frame.place_count)
  stroke_shape(pen, "#33291f", 1.5, "M{section_width - 14.0} 14 v5 h{-bar} v-5")
  label(pen, "{(2 * spacing).with_commas()} m", section_width - bar - 78.0, 16.0)
}

// It has the key's own color, with no stripe, and an outline that sets it off from the cells.
pub fn draw_pin(pen: Pen, pin: Pin, step: Int) {
  ink = if pin.fill is :layer(layer) { ink_of(layer, step) } else { Ink.rock }
  stroke_shape(pen, "#123a5e", 2.5, pin.shape())
  fill_shape(pen, ink.color.css(), pin.shape())
}

pub fn row_of(frame: Frame, height: Int) -> F64 {
  F64(frame.top - height) / F64(frame.row_height) + 0.5
}

fn label(pen: Pen, words: Str, x: F64, y: F64) {
  pen.fill_style = "#fffcf3d0"
  pen.fill_rect(x - 3.0, y - 8.0, pen.measure_text(words).width + 6.0, 15)
  pen.fill_style = "#33291f"
  pen.fill_text(words, x, y)
}
