// The water itself: its edge, its color, and the light and specks in it.
import browser

import ../blend { Color, mix, ramp, rgb }
import ./camera { Camera, swell }
import ./grain { scatter }
import ./pen { Pen, downward, oval }

// Where the waves have the waterline, at this place across the screen.
pub fn surface_at(camera: Camera, x: F64, clock: F64) -> F64 {
  along = x + camera.travel()
  waves = 0.55 * (along / 190.0 + clock * 0.8).sin()
    + 0.3 * (along / 83.0 - clock * 1.2).sin()
    + 0.08 * (along / 29.0 + clock * 2.1).sin()
  camera.waterline + swell * 0.8 * waves
}

fn trace_surface(pen: Pen, camera: Camera, clock: F64, drop: F64) {
  pen.begin_path()
  for i in -1..=101 {
    x = camera.width * F64(i) / 100.0
    pen.line_to(x, surface_at(camera, x, clock) + drop)
  }
}

// Fills the water, and clips the pen to it.
pub fn flood(pen: Pen, camera: Camera, clock: F64) {
  trace_surface(pen, camera, clock, 0.0)
  pen.line_to(camera.width + 20.0, camera.height)
  pen.line_to(-20, camera.height)
  pen.clip()
  depth = camera.pose.depth
  span = mix(520.0, 110.0 + depth, camera.immersion)
  stops: List<(F64, Text)> =
    [0.0, 0.1, 0.3, 0.6, 1.0].map(share => (share, blue_at(depth * 0.6 + span * share).css()))
  pen.fill_style = downward(pen, camera.waterline, camera.height, stops)
  pen.fill_rect(0, 0, camera.width, camera.height)
}

pub fn blue_at(depth: F64) -> Color {
  rgb(52.0, 196.0, 208.0)
    .toward(rgb(8.0, 104.0, 160.0), depth / (depth + 45.0))
    .toward(rgb(3.0, 22.0, 56.0), ramp(depth, 0.0, 750.0))
}

pub fn draw_sunbeams(pen: Pen, camera: Camera, clock: F64) {
  strength = 0.085 * ramp(camera.pose.depth, 260.0, 0.0)
  if strength == 0.0 { return }
  top = camera.waterline - swell
  length = (camera.height - top) * 0.85
  light = rgb(200.0, 255.0, 245.0)
  pen.fill_style = downward(pen, top, top + length, [
    (0.0, light.css(opacity: strength)),
    (1.0, light.css(opacity: 0.0)),
  ])
  for beam in 0..16 {
    x = camera.width * (scatter(beam, 1) * 1.2 - 0.2) + 40.0 * (clock * 0.3 + F64(beam)).sin()
    width = mix(8.0, 46.0, scatter(beam, 2)) * (1.1 + (clock * 0.6 + F64(beam) * 2.0).sin())
    foot = x + length * (0.12 + 0.35 * x / camera.width)
    pen.begin_path()
    pen.move_to(x, top)
    pen.line_to(x + width, top)
    pen.line_to(foot + width * 2.0, top + length)
    pen.line_to(foot, top + length)
    pen.fill()
  }
}

// The bright underside of the waves, which she sees once she's below them.
pub fn draw_ceiling(pen: Pen, camera: Camera, clock: F64) {
  band = (camera.below.horizon - camera.waterline) * 0.75 * ramp(camera.pose.depth, 90.0, 0.0)
  if band < 4.0 { return }
  top = camera.waterline
  pen.fill_style = downward(pen, top, top + band, [(0.0, "#e6fffa70"), (1.0, "#e6fffa00")])
  pen.begin_path()
  for glint in 0..170 {
    far = scatter(glint, 1).sqrt()
    size = mix(70.0, 10.0, far) * (1.0 + 0.6 * (clock * 1.3 + F64(glint)).sin())
    x = wrap(
      scatter(glint, 2) * 9000.0 - camera.travel() + clock * 14.0 * (1.2 - far),
      camera.width,
      120.0,
    )
    y = top + band * far
    pen.move_to(x - size, y)
    pen.bezier_curve_to(
      x - size * 0.3,
      y - size * 0.14,
      x + size * 0.3,
      y + size * 0.04,
      x + size,
      y,
    )
    pen.quadratic_curve_to(x, y + size * 0.13, x - size, y)
  }

  pen.fill()
}

// Specks drift past as she moves, which is all that shows motion in open water.
pub fn draw_specks(pen: Pen, camera: Camera, clock: F64) {
  pen.fill_style = "rgb(210 245 255 / 0.28)"
  pen.begin_path()
  for speck in 0..110 {
    nearness = mix(0.3, 1.0, scatter(speck, 1))
    x = wrap(
      scatter(speck, 2) * 9000.0 - (camera.travel() - clock * 6.0) * nearness,
      camera.width,
      4.0,
    )
    y = wrap(
      scatter(speck, 3) * 9000.0 + (camera.below.eye.height * 3.0 + clock * 4.0) * nearness,
      camera.height,
      4.0,
    )
    oval(pen, x, y, 1.5 * nearness, 1.5 * nearness)
  }

  pen.fill()
}

// Brings something that has left the screen by `margin` back on at the other side.
pub fn wrap(place: F64, length: F64, margin: F64) -> F64 {
  place.floor_mod(length + 2.0 * margin) - margin
}

// The bright edge where the water laps across the view.
pub fn draw_waterline(pen: Pen, camera: Camera, clock: F64) {
  for (drop, width, color) in [
    (9.0, 18.0, "#8ff0e822"), (4.0, 8.0, "#a8fff044"), (-2.0, 3.0, "#05467055"),
    (0.0, 1.6, "#f2fffde0"),
  ] {
    trace_surface(pen, camera, clock, drop)
    pen.line_width = width
    pen.stroke_style = color
    pen.stroke()
  }
}
