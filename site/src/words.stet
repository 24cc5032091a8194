// How numbers are put to the traveler.
import ./geology/sea_level { years_per_step }
import ./geology/strata { meter }

const compass = ["N", "NE", "E", "SE", "S", "SW", "W", "NW"]

pub fn compass_point(bearing: F64) -> Str {
  compass[(bearing / 45.0).round().to_int_clamped().floor_mod(8)]
}

pub fn years(steps: Int) -> Text {
  count = steps * years_per_step
  if count < 1_000_000 { "{count.with_commas()} years" } else { "{F64(count) / 1e6} million years" }
}

pub fn ago(steps: Int) -> Text {
  if steps == 0 { "in the last {years(1)}" } else { "{years(steps)} ago" }
}

pub fn moment(steps_ago: Int) -> Text {
  if steps_ago == 0 { "Today" } else { ago(steps_ago) }
}

// A run of moments, whose unit is said once if both ends have the same one.
pub fn span(youngest: Int, oldest: Int) -> Text {
  if youngest == oldest { return moment(youngest) }
  if youngest == 0 { return "Today to {ago(oldest)}" }
  (first, last) = (years(youngest), years(oldest))
  (figure, unit) = first.cut(' ')
  "{if unit == last.cut(' ').1 { figure } else { first }} to {last} ago"
}

// The size of a height or a depth, to the nearest meter.
pub fn meters(height: Int) -> Text { "{((height.abs() + meter / 2) / meter).with_commas()} m" }

// The same, to the centimeter.
pub fn exact_meters(height: Int) -> Text {
  "{(height.abs() / meter).with_commas()}.{(height.abs() % meter).zero_pad(2)} m"
}

expect [3, 99, 100, 1234].map(years)
  == ["30,000 years", "990,000 years", "1 million years", "12.34 million years"]

expect [-150, 149, 123_400].map(meters) == ["2 m", "1 m", "1,234 m"]
expect [1, -1060, 116_957].map(exact_meters) == ["0.01 m", "10.60 m", "1,169.57 m"]
expect span(99, 101) == "990,000 years to 1.01 million years ago"
