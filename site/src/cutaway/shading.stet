// The color of each cell, and the notes that say how to read its stripes and lines.
import ../blend { Color, rgb }
import ../geology/strata { meter }
import ../words { years }
import ./cells { Fill, Frame }
import ./ink { Ink, ink_of }

const air = rgb(255.0, 252.0, 243.0)
const water = rgb(170.0, 214.0, 226.0)
const umber = rgb(84.0, 30.0, 50.0)

// Where layers are thinner than rows, a stripe stands for this many steps.
const steps_per_stripe = 50

// Rows this fine have room for a line on each layer as well.
pub fn is_lined(frame: Frame) -> Bool { frame.row_height <= meter }

pub fn color_of(fill: Fill, step: Int, has_edge: Bool) -> Color {
  match fill {
    :air => air
    :water => water
    :rock => Ink.rock.color
    :layer(layer) => {
      stripe = F64(layer.step / steps_per_stripe % 2) * 0.14
      ink_of(layer, step).color.toward(umber, stripe + if has_edge { 0.22 } else { 0.0 })
    }
  }
}

// How to read the shading of a frame's layers.
pub fn shading_note(frame: Frame) -> Text {
  if not is_lined(frame) { return "Each stripe is {years(steps_per_stripe)}." }
  "A thin line tops each layer. {band_note()}"
}

pub fn band_note() -> Text { "Each broad band is {years(steps_per_stripe)}." }
