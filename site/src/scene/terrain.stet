// Turns a survey into a lit, colored grid of heights. The valleys, forests and islets that are
// added here are scenery, and never lift drowned volcanic rock out of the water.
import math { tau }
import ../geology/island { Survey }
import ../geology/volcano { last_eruption }
import ./blend { Color, mix, ramp, rgb }
import ./grain { Grain }
import ./relief { Ground, Relief, reach, stretched }

// Each cell has four numbers in a row, which are its height, red, green and blue.
pub type Terrain { side: Side, cells: List<F32>, pub readonly peak: F64 }
pub type Side = Int where 2 <= it <= 1024

// A point on the island, with what's needed to dress it. `quiet` is the steps since the last lava.
data Spot { x: F64, y: F64, distance: F64, ground: Ground, gully: F64, patches: F64, quiet: F64 }

pub fn Terrain.new(survey: Survey, grain: Grain, side: Side, seed: F64) -> Terrain {
  relief = Relief(survey)
  spacing = 2.0 * reach / F64(side - 1)
  quiet = F64(survey.step - last_eruption)
  var cells = List.filled(side * side * 4, F32(0.0)), peak = -reach
  for cell in 0..side * side {
    x = F64(cell % side) * spacing - reach
    y = F64(cell / side) * spacing - reach
    spot = spot_at(relief, grain, x, y, seed, quiet)
    height = height_of(spot, grain)
    color = if height > 0.0 { land_color(spot, height) } else { seabed_color(spot, grain) }
    cells[cell * 4] = F32(height)
    cells[cell * 4 + 1] = F32(color.red)
    cells[cell * 4 + 2] = F32(color.green)
    cells[cell * 4 + 3] = F32(color.blue)
    peak = max(peak, height)
  }

  light(edit cells, side, spacing)
  Terrain { side, cells, peak }
}

fn spot_at(relief: Relief, grain: Grain, x: F64, y: F64, seed: F64, quiet: F64) -> Spot {
  distance = (x * x + y * y).sqrt()
  bearing = x.atan2(y)
  wander = grain.at(x / 40.0 + seed, y / 40.0)
  ground = relief.at(bearing, distance * (1.0 + 0.045 * wander))

  // Noise that changes quickly round the island, and slowly outward, makes valleys that run
  // downhill.
  gully = grain.at(bearing / tau * 256.0 + 5.0 * wander + seed, distance / 130.0 + seed).abs()
  Spot {
    x,
    y,
    distance,
    ground,
    gully: min(gully * 1.7, 1.0),
    patches: grain.at(x / 13.0, y / 13.0 + seed),
    quiet,
  }
}

fn height_of(spot: Spot, grain: Grain) -> F64 {
  ground = spot.ground
  if ground.height > 0.0 {
    worn = mix(0.1, 0.6, ramp(spot.quiet, 0.0, 70.0)) * ramp(spot.distance, 0.0, 900.0)
    crater = 0.24 * ramp(spot.distance, 380.0, 60.0) * ramp(spot.quiet, 30.0, 0.0)
    return stretched(ground.height)
      * (1.0 - ground.basalt * (worn * (spot.gully + 0.1 * spot.patches) + crater))
  }

  roughness = min(-ground.height * 0.55, 85.0) * (1.0 - 0.85 * ground.sand)
  seabed = stretched(ground.height) + roughness * (0.4 - spot.gully + 0.4 * spot.patches)

  // Storms heap islets on a living reef that has reached the surface.
  islet = ramp(grain.at(spot.x / 34.0 + 90.0, spot.y / 34.0), -0.1, 0.4)
  seabed
    + 30.0 * islet * ground.living * ramp(ground.height, -5.0, -0.5)
      * ramp(spot.quiet, 100.0, 400.0)
}

fn land_color(spot: Spot, height: F64) -> Color {
  lava = rgb(58.0, 50.0, 54.0)
    .toward(rgb(136.0, 92.0, 72.0), ramp(spot.gully + 0.3 * spot.patches, 0.6, 0.0))
  forest = rgb(128.0, 168.0, 70.0)
    .toward(rgb(30.0, 104.0, 62.0), ramp(spot.gully + 0.5 * spot.patches, -0.2, 0.8))
  tree_line =
    mix(260.0, 1700.0, ramp(spot.quiet, 0.0, 50.0)) * (1.0 + 0.9 * spot.patches - 0.4 * spot.gully)
  beach = rgb(60.0, 56.0, 60.0).toward(rgb(252.0, 240.0, 205.0), ramp(spot.quiet, 0.0, 40.0))
  inland = forest.toward(lava, ramp(height - tree_line, -200.0, 150.0))
  beach.toward(inland, ramp(height, 9.0, 20.0))
}

fn seabed_color(spot: Spot, grain: Grain) -> Color {
  ground = spot.ground
  coral = rgb(240.0, 150.0, 140.0)
    .toward(rgb(214.0, 206.0, 128.0), ramp(grain.at(spot.x / 4.0, spot.y / 4.0), -0.3, 0.3))
  rgb(206.0, 200.0, 180.0)
    .toward(rgb(84.0, 84.0, 96.0), ground.basalt)
    .toward(rgb(250.0, 240.0, 208.0), ground.sand)
    .toward(coral, ground.living)
}

// The sun is in the west, so one sweep along each row finds the shadows.
fn light(edit cells: List<F32>, side: Side, spacing: F64) {
  for row in 1..side - 1 {
    var shadow_top = -reach
    for column in 1..side - 1 {
      at = (row * side + column) * 4
      height = F64(cells[at])
      east = F64(cells[at + 4] - cells[at - 4]) / (2.0 * spacing)
      north = F64(cells[at + side * 4] - cells[at - side * 4]) / (2.0 * spacing)
      tilt = (1.0 + east * east + north * north).sqrt()
      shadow_top = max(shadow_top - 1.1 * spacing, height)
      sun = max(0.0, (0.62 * east + 0.36 * north + 0.7) / tilt)
        * mix(1.0, 0.45, ramp(shadow_top - height, 0.0, 60.0))
      sky = 0.7 + 0.3 / tilt
      cells[at + 1] *= F32(0.38 * sky + 0.92 * sun)
      cells[at + 2] *= F32(0.46 * sky + 0.78 * sun)
      cells[at + 3] *= F32(0.62 * sky + 0.52 * sun)
    }
  }
}

// These take meters east and north of the island's middle.
pub fn Terrain.height_at(self, x: F64, y: F64) -> F64 { @blended(x, y, 0) }

pub fn Terrain.color_at(self, x: F64, y: F64) -> Color {
  rgb(@blended(x, y, 1), @blended(x, y, 2), @blended(x, y, 3))
}

fn Terrain.blended(self, x: F64, y: F64, part: u8) -> F64 {
  scale = F64(@side - 1) / (2.0 * reach)
  across = (x + reach) * scale
  up = (y + reach) * scale
  column = across.to_int_clamped(0, @side - 2)
  row = up.to_int_clamped(0, @side - 2)
  south = (row * @side + column) * 4 + Int(part)
  north = south + @side * 4
  share = across - F64(column)
  mix(
    mix(F64(@cells[south]), F64(@cells[south + 4]), share),
    mix(F64(@cells[north]), F64(@cells[north + 4]), share),
    up - F64(row),
  )
}
