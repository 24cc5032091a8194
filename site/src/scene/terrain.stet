// A survey as a lit grid of heights, with the colors that it has from above and from under water.
import ./growth { Growth, plant }
import ./camera { Point }
import ../geology/island { Survey }
import ../geology/volcano { last_eruption }
import ../blend { Color, mix, ramp, rgb }
import ./grain { Grain }
import ./pixel { Pixel, between, rgba, unpack }
import ../geology/relief { Relief, reach }
import ./scenery { patch_at }

// How many cells a terrain has each way.
pub type GridSize = Int where 2 <= it <= 1024

data Cell { height: F32, from_above: u32 = 0, from_below: u32 = 0 }

pub type Terrain {
  grid_size: GridSize,
  cells: List<Cell>,
  pub readonly peak: F64,
  pub readonly growths: List<Growth>,
}

// The sun is in the southwest, and the cells are made from that corner, so each one's light depends
// only on those that came before.
pub fn Terrain.new(survey: Survey, grain: Grain, grid_size: GridSize, seed: F64) -> Terrain {
  relief = Relief(survey)
  spacing = 2.0 * reach / F64(grid_size - 1)
  var cells = List.filled(grid_size * grid_size, Cell { height: -3000.0 }), peak = -reach
  var growths = List<Growth>()
  for row in 1..grid_size {
    var shadow_top = -reach
    for column in 1..grid_size {
      (x, y) = (F64(column) * spacing - reach, F64(row) * spacing - reach)
      if x * x + y * y > reach * reach * 1.05 { continue }
      patch = patch_at(relief, grain, x, y, seed, F64(survey.step - last_eruption))
      height = patch.height()
      at = row * grid_size + column
      rise_east = (height - F64(cells[at - 1].height)) / spacing
      rise_north = (height - F64(cells[at - grid_size].height)) / spacing
      slope = (rise_east * rise_east + rise_north * rise_north).sqrt()
      shadow_top = max(shadow_top - 1.2 * spacing, height)
      paint = if height > 0.0 { patch.land_color(height) } else { patch.seabed_color() }
      reef = if height > 0.0 { patch.reef_share() } else { 0.0 }
      color = lit(paint, rise_east, rise_north, shadow_top - height, reef)
        .toward(rgb(255.0, 112.0, 36.0), patch.glow())
      cells[at] = Cell {
        height: F32(height),
        from_above: seen_from_above(color, height, patch.mottle),
        from_below: seen_from_below(
          silted(color.toward(paint, 0.2), slope),
          height,
          patch.distance,
        ),
      }

      peak = max(peak, height)
      plant(edit growths, patch, at, Point { x, y, height }, slope)
    }
  }

  Terrain { grid_size, cells, peak, growths }
}

// Sunlight is warm, and the light from the sky that fills the shadows is blue. Dry reef throws
// sunlight back into its own shadows, or they'd be as dark as lava.
inline fn lit(
  paint: Color,
  rise_east: F64,
  rise_north: F64,
  shadow_depth: F64,
  reef: F64,
) -> Color {
  flatness = 1.0 / (1.0 + rise_east * rise_east + rise_north * rise_north).sqrt()
  facing = max(0.0, (0.56 * rise_east + 0.48 * rise_north + 0.67) * flatness)
  direct = facing * mix(1.0, 0.5, ramp(shadow_depth, 0.0, 80.0))
  sun = direct + reef * 0.75 * max(0.0, 0.67 - direct)
  sky = 0.7 + 0.3 * flatness
  rgb(
    paint.red * (0.38 * sky + 0.94 * sun),
    paint.green * (0.46 * sky + 0.8 * sun),
    paint.blue * (0.62 * sky + 0.54 * sun),
  )
}

// Shallows are turquoise, and deep water is left clear for the open sea to show through.
inline fn seen_from_above(color: Color, height: F64, mottle: F64) -> u32 {
  if height > 0.0 { return rgba(color, 1.0) }
  water = rgb(104.0, 234.0, 214.0)
    .toward(rgb(18.0, 168.0, 204.0), ramp(height + 22.0 * mottle, -40.0, -160.0))
  rgba(color.toward(water, mix(0.5, 0.93, ramp(height, 0.0, -70.0))), ramp(height, -280.0, -100.0))
}

// Pale silt settles on level ground, which picks out the terraces.
inline fn silted(color: Color, slope: F64) -> Color {
  color.toward(rgb(255.0, 250.0, 220.0), 0.6 * ramp(slope, 0.45, 0.0))
}

// Water soaks up red light first. The edge of the simulated ground fades into the deep.
inline fn seen_from_below(color: Color, height: F64, distance: F64) -> u32 {
  water = 0.04 + height.abs() / 620.0
  dimmed = rgb(
    color.red / (1.0 + water * (2.0 + water)),
    (color.green + 12.0) / (1.0 + water * 0.5),
    (color.blue + 36.0) / (1.0 + water * 0.27),
  )
  rgba(dimmed, ramp(distance, reach, reach * 0.88))
}

// A point on the grid, in 256ths of a cell.
pub data Place { x: i32, y: i32 }

// The place that's this many meters east and north of the island's middle.
pub inline fn Terrain.place(self, east: F64, north: F64) -> Place {
  last = (@grid_size - 1) * 256 - 1
  scale = F64(last) * (0.5 / reach)
  Place {
    x: i32(((east + reach) * scale).to_int_clamped(0, last)),
    y: i32(((north + reach) * scale).to_int_clamped(0, last)),
  }
}

inline fn Terrain.index(self, place: Place) -> Int {
  Int(place.y >> 8) * @grid_size + Int(place.x >> 8)
}

pub inline fn Terrain.height_at(self, place: Place) -> F64 {
  at = @index(place)
  share = F64(place.x & 255) / 256.0
  south = mix(F64(@cells[at].height), F64(@cells[at + 1].height), share)
  north = mix(F64(@cells[at + @grid_size].height), F64(@cells[at + @grid_size + 1].height), share)
  mix(south, north, F64(place.y & 255) / 256.0)
}

pub inline fn Terrain.color_at(self, place: Place, is_underwater: Bool) -> Pixel {
  at = @index(place)
  share = u8.wrap(place.x)
  south = between(@color(at, is_underwater), @color(at + 1, is_underwater), share)
  north = between(
    @color(at + @grid_size, is_underwater),
    @color(at + @grid_size + 1, is_underwater),
    share,
  )
  between(south, north, u8.wrap(place.y))
}

inline fn Terrain.color(self, at: Int, is_underwater: Bool) -> Pixel {
  unpack(if is_underwater { @cells[at].from_below } else { @cells[at].from_above })
}
