// Small pictures of the things that grow. Each is drawn once, and then stamped wherever it's seen.
import browser
import math { pi }

import ../blend { Color, mix, ramp, rgb }
import ../graphics { kept_canvas }
import ./grain { scatter }
import ./growth { Sighting, Species }

const tile = 96
const varieties = 12

// Each picture comes in this many shades, from close by to nearly lost in the blue.
const shades = 4

const coral_colors = [
  rgb(255.0, 128.0, 120.0), rgb(255.0, 190.0, 96.0), rgb(204.0, 130.0, 214.0),
  rgb(176.0, 210.0, 120.0),
]

type Brush = OffscreenCanvasRenderingContext2D

pub type Sprites { sheet: OffscreenCanvas }

pub fn Sprites.new() -> Sprites {
  sprites = Sprites { sheet: kept_canvas(tile * varieties, tile * shades * Species.all.size) }
  sprites.draw_sheet()
  sprites
}

pub fn Sprites.draw_sheet(self) {
  brush = @sheet.get_context("2d") else panic("a new canvas has a 2D context")
  brush.reset_transform()
  brush.clear_rect(0, 0, @sheet.width, @sheet.height)
  brush.line_cap = :round
  for species in Species.all {
    for shade in 0..shades {
      for variety in 0..varieties {
        // Each is drawn upward from its foot, to a height of about 80.
        brush.set_transform(
          1,
          0,
          0,
          -1,
          variety * tile + tile / 2,
          (row_of(species, shade) + 1) * tile - 10,
        )
        draw(brush, species, variety, murk: 0.12 + 0.22 * F64(shade))
      }
    }
  }
}

fn row_of(species: Species, shade: Int) -> Int { Int(species) * shades + shade }

pub fn Sprites.stamp(self, brush: Brush, seen: Sighting) {
  left = tile * (seen.variety * F64(varieties)).to_int_clamped(0, varieties - 1)
  top = tile * row_of(seen.species, ((0.85 - seen.clarity) * 5.5).to_int_clamped(0, shades - 1))
  brush.global_alpha = ramp(seen.clarity, 0.0, 0.4)
  brush.draw_image(
    @sheet,
    left,
    top,
    tile,
    tile,
    seen.x - seen.size / 2.0,
    seen.y - seen.size * 0.85,
    seen.size,
    seen.size,
  )
}

fn draw(brush: Brush, species: Species, variety: Int, murk: F64) {
  blue = rgb(26.0, 136.0, 164.0)
  coral = coral_colors[variety % 4].toward(blue, murk)
  match species {
    :coral if variety % 3 == 0 => draw_mound(brush, variety, coral)
    :coral if variety % 3 == 1 => draw_branch(brush, variety, coral, 0.0, 0.0, pi / 2.0, 4, 2.6)
    :coral => draw_branch(brush, variety, coral, 0.0, 0.0, pi / 2.0, 5, 0.8)
    :seagrass => draw_seagrass(brush, variety, rgb(70.0, 150.0, 84.0).toward(blue, murk))
    :sponge => draw_sponge(
      brush,
      variety,
      rgb(130.0, 186.0, 204.0).toward(rgb(10.0, 76.0, 120.0), murk + 0.1),
    )
    :palm => draw_palm(brush, variety)
    :pillow => draw_pillows(brush, variety, rgb(44.0, 56.0, 78.0).toward(blue, murk * 0.55))
  }
}

fn shadowed(color: Color, amount: F64) -> Text { color.toward(rgb(10.0, 60.0, 90.0), amount).css() }

fn draw_mound(brush: Brush, variety: Int, color: Color) {
  for knob in 0..70 {
    out = 1.0 - F64(knob) / 80.0
    angle = pi * scatter(knob, variety)
    brush.fill_style = shadowed(color, 0.5 - 0.5 * out * angle.sin() + 0.15 * scatter(knob, 7))
    brush.begin_path()
    brush.arc(36.0 * out * angle.cos(), 40.0 * out * angle.sin(), 8, 0, 2.0 * pi)
    brush.fill()
  }
}

// Thick branches make a staghorn, and thin ones a fan.
fn draw_branch(
  brush: Brush,
  seed: Int,
  color: Color,
  x: F64,
  y: F64,
  angle: F64,
  forks: Int,
  girth: F64,
) {
  if forks == 0 { return }
  length = if y == 0.0 { 8.0 } else { mix(7.0, 14.0, scatter(seed, forks)) + girth * 2.0 }
  (tip_x, tip_y) = (x + length * angle.cos(), y + length * angle.sin())
  brush.stroke_style = shadowed(color, 0.12 * F64(forks - 1))
  brush.line_width = girth * (1.2 + 0.5 * F64(forks))
  stroke(brush, (x, y), (x, y), (tip_x, tip_y))
  for twig in -1..=1 {
    bend = F64(twig) * 0.14 * F64(forks) + 0.4 * (scatter(seed, twig) - 0.5)
    draw_branch(brush, seed * 3 + twig + 1, color, tip_x, tip_y, angle + bend, forks - 1, girth)
  }
}

fn draw_seagrass(brush: Brush, variety: Int, color: Color) {
  brush.line_width = 2.2
  for blade in 0..13 {
    root = 44.0 * (scatter(blade, variety) - 0.5)
    brush.stroke_style = shadowed(color, 0.4 * scatter(blade, 5))
    stroke(
      brush,
      (root, 0.0),
      (root, 34.0),
      (root * 1.4 + 10.0, mix(34.0, 74.0, scatter(blade, variety + 1))),
    )
  }
}

fn draw_sponge(brush: Brush, variety: Int, color: Color) {
  brush.line_width = 13
  for tube in 0..2 + variety % 3 {
    (lean, height) = (54.0 * (scatter(tube, variety) - 0.5), 72.0 - 13.0 * F64(tube))
    brush.stroke_style = shadowed(color, 0.45 - 0.15 * F64(tube))
    stroke(brush, (lean * 0.2, 0.0), (lean, 20.0), (lean, height))
    brush.fill_style = shadowed(color, 0.9)
    brush.begin_path()
    brush.ellipse(lean, height + 2.0, 4.5, 2.5, 0, 0, 2.0 * pi)
    brush.fill()
  }
}

// Some pillows are still molten, and glow through their cracks.
fn draw_pillows(brush: Brush, variety: Int, crust: Color) {
  for pillow, (x, y) in [(0.0, 24.0), (-21.0, 9.0), (20.0, 7.0)] {
    radius = mix(15.0, 22.0, scatter(pillow, variety))
    sheen = brush.create_radial_gradient(x - 4.0, y + 9.0, 0, x, y, radius)
    sheen.add_color_stop(0, crust.toward(rgb(150.0, 190.0, 205.0), 0.4).css())
    sheen.add_color_stop(1, crust.css())
    brush.fill_style = sheen
    brush.begin_path()
    brush.ellipse(x, y, radius, radius * 0.75, 0, 0, 2.0 * pi)
    brush.fill()
    if (variety + pillow) % 4 != 0 { continue }
    for (width, color) in [(12.0, "#ff4a1030"), (5.0, "#ff5a14c0"), (1.6, "#ffd879")] {
      brush.line_width = width
      brush.stroke_style = color
      stroke(
        brush,
        (x - 10.0, y - 5.0),
        (x - 3.0, y + 14.0 * scatter(variety, 2)),
        (x + 11.0, y - 2.0),
      )
    }
  }
}

fn draw_palm(brush: Brush, variety: Int) {
  lean = 30.0 * (scatter(variety, 1) - 0.5)
  brush.line_width = 5
  brush.stroke_style = "#7d6648"
  stroke(brush, (0.0, 0.0), (lean * 0.2, 30.0), (lean, 58.0))
  for frond in 0..8 {
    angle = pi * (F64(frond) - 1.0) / 5.0
    (across, up) = (28.0 * angle.cos(), 20.0 * angle.sin())
    brush.stroke_style = if across < 0.0 { "#5c9c40" } else { "#24643a" }
    stroke(brush, (lean, 58.0), (lean + across * 0.6, 68.0 + up), (lean + across, 54.0 + up))
  }
}

fn stroke(brush: Brush, from: (F64, F64), bend: (F64, F64), to: (F64, F64)) {
  brush.begin_path()
  brush.move_to(from.0, from.1)
  brush.quadratic_curve_to(bend.0, bend.1, to.0, to.1)
  brush.stroke()
}
