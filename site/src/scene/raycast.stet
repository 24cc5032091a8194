// Paints terrain into pixels. For each column of the picture, a ray walks away from the eye, and
// paints whatever ground shows above all that it has passed.
import ../blend { rgb }
import ./camera { Lens, Point, clarity, island_spacing }
import ./grain { Grain, fixed }
import ./pixel { Pixel, between, pack, rgba, tinted, unpack }
import ../geology/relief { reach }
import ./terrain { Terrain }

const haze = unpack(rgba(rgb(170.0, 208.0, 228.0), 1.0))
const shade_blue = unpack(rgba(rgb(0.0, 34.0, 62.0), 1.0))

// Under water, distance makes ground transparent, so it fades into whatever blue is behind it.
const clear_blue = unpack(rgba(rgb(6.0, 84.0, 128.0), 0.0))

// A lens is kept this high above the ground, or all that it saw would be a blur.
const headroom = 20.0

// A band of the screen to paint. Its pixels are stored a column at a time, as the rays fill them.
pub data Shot {
  lens: Lens,
  is_underwater: Bool,
  visibility: F64,
  top: F64,        // Where the band begins on the screen.
  sharpness: F64,  // How many of its pixels there are to one of the screen's.
  columns: Pixels,
  rows: Pixels,
}

pub type Pixels = Int where 1 <= it <= 8192

// The same view, with `share` times as many pixels each way.
pub fn Shot.scaled(self, share: F64) -> Shot {
  Shot {
    ..self,
    sharpness: @sharpness * share,
    columns: whole_pixels(F64(@columns) * share),
    rows: whole_pixels(F64(@rows) * share),
  }
}

pub fn whole_pixels(length: F64) -> Pixels { length.ceil().to_int_clamped(1, 8192) }

// The ray starts at (x, y), measured from an island's middle. It has painted from row `lowest`
// down.
data Ray { column: Int, x: F64, y: F64, east: F64, north: F64, lowest: Int }

pub fn cast(edit pixels: [u32], shot: Shot, terrains: [Terrain?], texture: Grain) {
  proved require not is_buried(shot.lens.eye, terrains)

  lens = shot.lens
  for column in 0..shot.columns {
    aside = ((F64(column) + 0.5) / shot.sharpness - lens.center) / lens.focal
    east = lens.ahead_x + aside * lens.ahead_y
    north = lens.ahead_y - aside * lens.ahead_x
    var lowest = Int(shot.rows)
    for turn in 0..terrains.size {
      // The chain runs north, so this takes the nearest island first.
      island = if north >= 0.0 { turn } else { terrains.size - 1 - turn }
      terrain = terrains[island] else continue
      y = lens.eye.y - F64(island) * island_spacing
      ray = Ray { column, x: lens.eye.x, y, east, north, lowest }
      lowest = walk(edit pixels, shot, ray, terrain, texture)
    }
  }
}

// The traveler steers by the simulated ground. The scenery adds bumps and islets to that, so her
// lens rides over any that she meets.
pub fn clear_of_ground(lens: Lens, terrains: [Terrain?]) -> Lens {
  claim not is_buried(result.eye, terrains)

  ground = ground_at(lens.eye.x, lens.eye.y, terrains) else return lens
  if lens.eye.height >= ground + headroom { return lens }
  Lens { ..lens, eye: Point { ..lens.eye, height: ground + headroom } }
}

// The height of the ground as it's drawn at a place in the chain, or none out in the deep.
fn ground_at(x: F64, y: F64, terrains: [Terrain?]) -> F64? {
  island = (y / island_spacing).round().to_int_clamped()
  terrain = try try terrains.get(island)
  north = y - F64(island) * island_spacing
  if x * x + north * north > reach * reach { return none }
  terrain.height_at(terrain.place(x, north))
}

spec fn is_buried(eye: Point, terrains: [Terrain?]) -> Bool {
  ground_at(eye.x, eye.y, terrains) is some(ground) and eye.height < ground
}

// The distances between which a ray is over an island's ground.
fn crossing(ray: Ray) -> (F64, F64)? {
  squared = ray.east * ray.east + ray.north * ray.north
  closest = -(ray.x * ray.east + ray.y * ray.north) / squared
  overlap = closest * closest - (ray.x * ray.x + ray.y * ray.y - reach * reach) / squared
  if overlap <= 0.0 { return none }
  (max(closest - overlap.sqrt(), 12.0), closest + overlap.sqrt())
}

// Returns the row from which the column is now painted.
fn walk(edit pixels: [u32], shot: Shot, ray: Ray, terrain: Terrain, texture: Grain) -> Int {
  (near, far) = crossing(ray) else return ray.lowest
  end = min(far, shot.visibility)
  eye = shot.lens.eye.height
  horizon = (shot.lens.horizon - shot.top) * shot.sharpness
  focal = shot.lens.focal * shot.sharpness
  stride = 0.002 + 0.002 / shot.sharpness
  var lowest = ray.lowest, distance = near, last_distance = near, last_row = F64(lowest)
  while distance < end and lowest > 0 {
    ground =
      terrain.height_at(terrain.place(ray.x + ray.east * distance, ray.y + ray.north * distance))

    // Each lens sees the sea's surface in place of any ground that's on the other side of it.
    height = if shot.is_underwater == (ground < 0.0) { ground } else { 0.0 }
    row = horizon + (eye - height) * focal / distance
    meters_per_row = (distance - last_distance) / (last_row - row)
    while lowest > 0 and F64(lowest) - 0.5 > row {
      lowest -= 1
      hit = last_distance + (last_row - F64(lowest) - 0.5) * meters_per_row
      hit_height = eye - (F64(lowest) - horizon) * hit * (1.0 / focal)
      point = Point { x: ray.x + ray.east * hit, y: ray.y + ray.north * hit, height: hit_height }
      pixels[ray.column * shot.rows + lowest] = pack(shade(shot, point, hit, terrain, texture))
    }

    // Ground that's far below the line of sight can't rise into it soon, so the ray can hurry.
    hidden_by = (row - F64(lowest)) * distance * (1.0 / focal)
    (last_distance, last_row) = (distance, row)
    distance += 6.0 + distance * stride + hidden_by.abs() * 0.3
  }

  lowest
}

inline fn shade(
  shot: Shot,
  point: Point,
  distance: F64,
  terrain: Terrain,
  texture: Grain,
) -> Pixel {
  color = terrain.color_at(terrain.place(point.x, point.y), shot.is_underwater)
  murk = u8((255.0 - 255.0 * clarity(distance, shot.visibility)).to_int_clamped(0, 255))

  // The texture is spread outward with depth, so that it isn't smeared down a cliff.
  spread = 1.0 - point.height * (1.0 / 5000.0)
  (across, along) = (fixed(point.x * spread), fixed(point.y * spread))
  rough = 255 - texture.at_fixed(across >> 3, along >> 3)
  if not shot.is_underwater {
    return tinted(tinted(color, 0, if point.height > 20.0 { rough >> 2 } else { 0 }), haze, murk)
  }

  // The fine texture would only shimmer in the distance, so it fades to its average there.
  var fine: u8 = 140
  if distance < 2048.0 {
    fading = u8((distance / 8.0).to_int_clamped(0, 255))
    fine = u8(between(255 - texture.at_fixed(along, across), fine, fading))
  }

  between(tinted(color, shade_blue, u8((Int(rough) + 100) * fine / 400)), clear_blue, murk)
}
