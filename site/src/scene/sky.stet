// All that's above the water, apart from the islands.
import browser

import ../blend { mix, ramp, rgb }
import ../voyage/voyage { turn_between }
import ./camera { Camera, Point, swell }
import ./grain { scatter }
import ./pen { Pen, downward, oval }

pub fn draw_sky(pen: Pen, camera: Camera, clock: F64) {
  horizon = camera.above.horizon
  top = min(0.0, horizon - 150.0)
  pen.fill_style = downward(pen, top, horizon, [
    (0.0, "#2563ab"), (0.55, "#4f97cf"), (0.88, "#a9d3e6"), (1.0, "#f0ead8"),
  ])
  pen.fill_rect(0, 0, camera.width, horizon + 1.0)
  for cloud in 0..34 { draw_cloud(pen, camera, cloud, clock) }
}

// Trade-wind clouds have flat bottoms, and the far ones are small and low.
fn draw_cloud(pen: Pen, camera: Camera, cloud: Int, clock: F64) {
  lens = camera.above
  aside = turn_between(camera.pose.bearing + camera.pose.glance, F64(cloud) * 137.5 + clock * 0.06)
  if aside.abs() > 55.0 { return }
  nearness = (F64(cloud) / 34.0).powi(2)
  x = lens.center + lens.focal * aside.to_radians().tan()
  base = lens.horizon - lens.focal * mix(0.008, 0.05, nearness)
  size = lens.focal * mix(0.03, 0.085, nearness)
  pen.save()
  pen.begin_path()
  pen.rect(x - size * 2.0, base - size, size * 4.0, size)
  pen.clip()
  pen.fill_style = downward(pen, base - size * 0.6, base, [
    (0.0, "#fffdf6e8"), (0.6, "#eaf1f6b0"), (1.0, "#bcd4e630"),
  ])
  pen.begin_path()
  for puff in 0..26 {
    across = scatter(puff, cloud) * 2.0 - 1.0
    heap = (1.0 - across.abs()) * scatter(puff, cloud + 50)
    radius = size * mix(0.07, 0.17, scatter(puff, cloud + 99)) * (1.25 - across.abs() * 0.7)
    oval(pen, x + across * size, base - heap * size * 0.42, radius * 1.5, radius)
  }

  oval(pen, x, base, size * 0.9, size * 0.2)
  pen.fill()
  pen.restore()
}

pub fn draw_open_sea(pen: Pen, camera: Camera, clock: F64) {
  lens = camera.above
  bottom = camera.waterline + swell
  pen.fill_style = downward(pen, lens.horizon, bottom, [
    (0.0, "#8dbcd6"), (0.07, "#3f86b8"), (0.4, "#1768a4"), (1.0, "#0b5c98"),
  ])
  pen.fill_rect(0, lens.horizon, camera.width, bottom - lens.horizon)
  draw_ripples(pen, camera, clock, 0, "rgb(4 52 104 / 0.3)")
  draw_ripples(pen, camera, clock, 1000, "rgb(170 220 245 / 0.3)")
}

// Each ripple has a place on the sea, so that they stream past as she sails.
fn draw_ripples(pen: Pen, camera: Camera, clock: F64, first: Int, color: Str) {
  lens = camera.above
  pen.fill_style = color
  pen.begin_path()
  for ripple in first..first + 700 {
    square = if ripple % 2 == 0 { 9000.0 } else { 30_000.0 }
    west = lens.eye.x + lens.ahead_x * (4000.0 + square / 2.0) - square / 2.0
    south = lens.eye.y + lens.ahead_y * (4000.0 + square / 2.0) - square / 2.0
    x = west + (scatter(ripple, 1) * square - clock * 22.0 - west).floor_mod(square)
    y = south + (scatter(ripple, 2) * square - south).floor_mod(square)
    at = lens.project(Point { x, y, height: 0.0 }) else continue
    length = at.scale * (60.0 + square / 250.0) * (1.0 + (clock * 0.9 + F64(ripple)).sin())
    pen.move_to(at.x - length, at.y)
    pen.quadratic_curve_to(at.x, at.y - length * 0.15, at.x + length, at.y)
  }

  pen.fill()
}

pub fn draw_plume(pen: Pen, camera: Camera, crater: Point, clock: F64) {
  at = camera.above.project(crater) else return
  for puff in 0..70 {
    age = (F64(puff) / 70.0 + clock * 0.025).floor_mod(1.0)
    radius = at.scale * mix(110.0, 430.0, age) * mix(0.6, 1.2, scatter(puff, 1))
    x = at.x + at.scale * 2600.0 * age * age + radius * (scatter(puff, 2) - 0.5) * 1.4
    y = at.y - at.scale * 900.0 * age * (1.7 - age) + radius * (scatter(puff, 3) - 0.5)
    smoke = rgb(255.0, 150.0, 80.0)
      .toward(rgb(150.0, 146.0, 156.0), ramp(age, 0.02, 0.16))
      .toward(rgb(250.0, 248.0, 244.0), ramp(age + 0.4 * scatter(puff, 4), 0.2, 0.7))
    cloud = pen.create_radial_gradient(x, y, radius * 0.3, x, y, radius)
    cloud.add_color_stop(0, smoke.css(opacity: 0.55 * ramp(age, 0.0, 0.03) * ramp(age, 1.0, 0.2)))
    cloud.add_color_stop(1, smoke.css(opacity: 0.0))
    pen.fill_style = cloud
    pen.fill_rect(x - radius, y - radius, radius * 2.0, radius * 2.0)
  }
}
