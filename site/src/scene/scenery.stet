// Dresses the simulated ground with valleys, forests and islets. Valleys only ever lower the land,
// and islets only stand on living reef, so no drowned volcano is drawn above the water.
import math { tau }

import ../blend { Color, mix, ramp, rgb }
import ./grain { Grain }
import ../geology/relief { Ground, Relief }
import ./camera { stretched }

// The scenery at one point of an island.
pub data Patch {
  distance: F64,
  ground: Ground,
  quiet: F64,   // The steps since the last eruption.
  gully: F64,   // From 0 on a ridge to 1 in a valley.
  wander: F64,  // These are noise, from broad to fine.
  mottle: F64,
}

pub inline fn patch_at(
  relief: Relief,
  grain: Grain,
  x: F64,
  y: F64,
  seed: F64,
  quiet: F64,
) -> Patch {
  distance = (x * x + y * y).sqrt()
  bearing = x.atan2(y)
  wander = grain.at(x / 40.0 + seed, y / 40.0)
  mottle = grain.at(x / 9.0, y / 9.0 + seed)
  ground = relief.at(bearing, distance * (1.0 + 0.05 * wander))

  // Noise that changes quickly round the island, and slowly outward, makes valleys that run
  // downhill. They would all meet at the summit, so crags take over there.
  valleys = grain.at(bearing / tau * 512.0 + 9.0 * wander + seed, distance / 110.0 + seed).abs()
  crags = grain.at(x / 24.0, y / 24.0 + seed).abs()
  gully = 1.9 * mix(crags, valleys, 0.75 * ramp(distance, 100.0, 1300.0))
  Patch { distance, ground, quiet, gully: gully / (0.55 + 0.45 * gully), wander, mottle }
}

pub inline fn Patch.height(self) -> F64 {
  ground = @ground
  if ground.height > 0.0 {
    worn = mix(0.13, 0.52, ramp(@quiet, 0.0, 90.0))
    crater = 0.24 * ramp(@distance, 380.0, 60.0) * ramp(@quiet, 30.0, 0.0)
    return stretched(ground.height) * (1.0 - ground.basalt * (worn * @gully + crater))
  }

  roughness = min(-ground.height * 0.6, mix(55.0, 130.0, ground.basalt)) * (1.0 - 0.7 * ground.sand)
  seabed = stretched(ground.height) + roughness * (0.5 - @gully + 0.4 * @mottle)

  // Storms heap islets on a living reef that has reached the surface.
  islet = ramp(@gully + 0.4 * @mottle, 0.3, 0.8) * ramp(@quiet, 100.0, 400.0)
  seabed + 34.0 * islet * ground.living * ramp(ground.height, -6.0, -0.5)
}

// How much of the land here is old coral or sand, and not volcano. An islet is all coral.
pub inline fn Patch.reef_share(self) -> F64 {
  if @ground.height <= 0.0 or @ground.dry_basalt <= 0.0 { return 1.0 }
  1.0 - @ground.dry_basalt / @ground.dry
}

pub inline fn Patch.land_color(self, height: F64) -> Color {
  (reef, ridge) = (@reef_share(), ramp(@gully + 0.4 * @mottle, 0.8, 0.1))
  lava = rgb(54.0, 48.0, 54.0).toward(rgb(132.0, 96.0, 80.0), ridge)
  limestone = rgb(212.0, 204.0, 176.0).toward(rgb(238.0, 230.0, 204.0), ridge)
  forest =
    rgb(132.0, 170.0, 72.0).toward(rgb(32.0, 106.0, 62.0), ramp(@gully + 0.6 * @mottle, 0.0, 0.9))
  tree_line = mix(330.0, 1900.0, ramp(@quiet, 0.0, 50.0)) * (1.2 + 0.7 * @mottle + @wander - @gully)
  beach = rgb(60.0, 56.0, 60.0).toward(rgb(252.0, 240.0, 205.0), max(reef, ramp(@quiet, 0.0, 40.0)))
  inland = forest.toward(lava.toward(limestone, reef), ramp(height - tree_line, -150.0, 150.0))
  beach.toward(inland, ramp(height, 16.0, 28.0))
}

pub inline fn Patch.seabed_color(self) -> Color {
  coral = rgb(244.0, 160.0, 146.0).toward(rgb(224.0, 208.0, 140.0), ramp(@mottle, -0.3, 0.3))
  rgb(206.0, 200.0, 180.0)
    .toward(rgb(112.0, 112.0, 120.0), @ground.basalt)
    .toward(rgb(240.0, 232.0, 200.0), @ground.sand)
    .toward(coral, @ground.living)
}

// How brightly fresh lava glows here, from 0 to 1. It runs in threads down from the crater.
pub inline fn Patch.glow(self) -> F64 {
  if @quiet > 0.0 { return 0.0 }
  ramp((@gully - 0.8).abs(), 0.1, 0.0) * ramp(@distance + 1500.0 * @wander, 1300.0, 300.0)
}
