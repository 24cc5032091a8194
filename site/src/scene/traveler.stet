// The traveler, in her canoe or swimming.
import browser

import ../blend { ramp }
import ./camera { Camera }
import ./grain { scatter }
import ./pen { Pen, fill_shape, oval, stroke_shape }
import ./water { surface_at }

const skin = "#b9774e"
const hair = "#251a1c"
const yellow = "#ffc94d"

pub fn draw_canoe(pen: Pen, camera: Camera, clock: F64) {
  x = camera.above.center * 0.36
  (stern, bow) = (surface_at(camera, x - 50.0, clock), surface_at(camera, x + 50.0, clock))
  pen.save()
  pen.translate(x, (stern + bow) / 2.0)
  pen.rotate((bow - stern) / 100.0)
  pen.scale(camera.zoom(), camera.zoom())
  fill_shape(pen, "#fbeed2", "M44 -12 Q26 -70 -8 -128 Q-14 -84 -66 -66 Q-16 -26 44 -12")
  fill_shape(pen, "#e2683f", "M44 -12 Q14 -62 -15 -104 L-24 -91 Q6 -52 44 -12")
  stroke_shape(pen, "#5c3a22", 2.2, "M-11 -133 Q26 -70 44 -12 Q-16 -26 -70 -69 M12 -8 L14 -86")
  if camera.immersion < 0.1 {
    stroke_shape(pen, yellow, 8.0, "M-46 -8 L-45 -22")
    stroke_shape(pen, skin, 3.0, "M-46 -22 L-55 -15")
    stroke_shape(pen, skin, 8.0, "M-43.5 -31 v0.5")
    stroke_shape(pen, hair, 4.5, "M-43 -34.5 Q-48 -35 -50 -25")
    stroke_shape(pen, "#5c3a22", 2.4, "M-52 -19 L-82 17")
  }

  fill_shape(
    pen,
    "#7c4526",
    "M-80 -20 Q-70 -8 -50 -9 H52 Q72 -9 84 -24 Q76 10 40 10 H-42 Q-74 8 -80 -20",
  )
  stroke_shape(pen, "#e8c58a", 1.8, "M-24 -9 L-30 5 M26 -9 L20 5 M-62 -6 H64")
  stroke_shape(pen, "#4b2c1a", 5.0, "M-52 4 Q-4 10 44 4")
  pen.restore()
}

pub fn draw_diver(pen: Pen, camera: Camera, clock: F64) {
  if camera.immersion < 0.1 { return }
  pen.save()
  pen.global_alpha = ramp(camera.immersion, 0.1, 0.6)
  pen.translate(camera.below.center * 1.55, camera.height * 0.6 + 8.0 * (clock * 0.7).sin())
  pen.scale(-camera.zoom(), camera.zoom())
  pen.rotate(0.1 + 0.04 * (clock * 0.9).sin())
  draw_lamp(pen, ramp(camera.pose.depth, 40.0, 250.0))
  for leg in [-1.0, 1.0] {
    kick = leg * 9.0 * (clock * 2.4).sin()
    stroke_shape(pen, "#10283c", 8.0, "M-8 0 L-34 {4.0 + kick * 0.5} L-58 {kick}")
    fill_shape(
      pen,
      yellow,
      "M-56 {kick - 3.0} L-88 {kick * 1.9 - 7.0} l4 6 l-4 6 L-56 {kick + 3.0}",
    )
  }

  stroke_shape(pen, yellow, 9.0, "M-4 -10 L20 -12")
  stroke_shape(pen, "#14324a", 14.0, "M-8 0 Q8 1 24 -2")
  stroke_shape(pen, "#1b405c", 5.5, "M22 0 L36 11 L54 9")
  stroke_shape(pen, skin, 12.0, "M38 -6 h0.5")
  stroke_shape(pen, hair, 6.0, "M39 -11 Q30 -10 27 -18 T12 {-22.0 + 2.0 * (clock * 2.0).sin()}")
  stroke_shape(pen, "#d6f8ff", 4.5, "M44 -8 v2 M56 9 h3")
  pen.fill_style = "#dffaff70"
  pen.begin_path()
  for bubble in 0..12 {
    age = (clock * 0.3 + scatter(bubble, 1)).floor_mod(1.0)
    radius = 1.0 + 3.5 * age * scatter(bubble, 2)
    oval(
      pen,
      40.0 - 40.0 * age + 6.0 * (age * 9.0 + F64(bubble)).sin(),
      -14.0 - 190.0 * age,
      radius,
      radius,
    )
  }

  pen.fill()
  pen.restore()
}

fn draw_lamp(pen: Pen, strength: F64) {
  beam = pen.create_radial_gradient(58, 9, 0, 58, 9, 520)
  beam.add_color_stop(0, "rgb(240 255 230 / {0.13 * strength})")
  beam.add_color_stop(1, "rgb(190 245 255 / 0)")
  pen.fill_style = beam
  for spread in [70, 110, 150] { pen.fill(Path2D("M58 9 L580 {-spread} V{spread + 18} Z")) }
}
