// Small helpers for blending numbers and colors.
import colors

pub fn mix(from: F64, to: F64, share: F64) -> F64 { from + (to - from) * share }

// Eases from 0 to 1 as `value` goes from `start` to `end`, which may be in either order.
pub inline fn ramp(value: F64, start: F64, end: F64) -> F64 {
  share = (value - start) * (1.0 / (end - start))
  if share <= 0.0 { 0.0 } else if share >= 1.0 { 1.0 } else { share * share * (3.0 - 2.0 * share) }
}

// Each part is from 0 to 255.
pub data Color { red: F64, green: F64, blue: F64 }

pub fn rgb(red: F64, green: F64, blue: F64) -> Color { Color { red, green, blue } }

pub fn Color.toward(self, other: Color, share: F64) -> Color {
  rgb(mix(@red, other.red, share), mix(@green, other.green, share), mix(@blue, other.blue, share))
}

pub fn Color.css(self, opacity: F64 = 1.0) -> Text {
  "rgb({@red.round()} {@green.round()} {@blue.round()} / {opacity.round_to(3)})"
}

// A style or an SVG attribute takes a color in this form, and refuses text such as `css` gives.
pub fn Color.for_markup(self) -> colors.Color {
  colors.rgb(nearest_byte(@red), nearest_byte(@green), nearest_byte(@blue))
}

fn nearest_byte(part: F64) -> u8 { u8(part.round().to_int_clamped(0, 255)) }

expect [-1.0, 5.0, 11.0].map(value => ramp(value, 10.0, 0.0)) == [1.0, 0.5, 0.0]
