// Paints terrain into pixels. For each column of the picture, a ray walks away from the eye, and
// paints whatever ground shows above all that it has passed.
import ./blend { Color, mix, ramp, rgb }
import ./camera { Lens, Point, clarity, island_spacing }
import ./grain { Grain }
import ./relief { reach }
import ./terrain { Terrain }

// A band of the screen to paint. Its pixels are stored a column at a time, as the rays fill them.
pub data Shot {
  lens: Lens,
  is_underwater: Bool,
  visibility: F64,
  top: F64,        // Where the band begins on the screen.
  sharpness: F64,  // How many of its pixels there are to one of the screen's.
  columns: Pixels,
  rows: Pixels,
}

pub type Pixels = Int where 1 <= it <= 8192

// The ray starts at (x, y), measured from an island's middle. It has painted from row `lowest`
// down.
data Ray { column: Int, x: F64, y: F64, east: F64, north: F64, lowest: Int }

pub fn cast(edit pixels: [u8], shot: Shot, terrains: [Terrain], grain: Grain) {
  lens = shot.lens
  for column in 0..shot.columns {
    aside = ((F64(column) + 0.5) / shot.sharpness - lens.center) / lens.focal
    east = lens.ahead_x + aside * lens.ahead_y
    north = lens.ahead_y - aside * lens.ahead_x
    var lowest = Int(shot.rows)
    for turn in 0..terrains.size {
      // The chain runs north, so this takes the nearest island first.
      island = if north >= 0.0 { turn } else { terrains.size - 1 - turn }
      y = lens.eye.y - F64(island) * island_spacing
      ray = Ray { column, x: lens.eye.x, y, east, north, lowest }
      lowest = walk(edit pixels, shot, ray, terrains[island], grain)
    }
  }
}

// The distances between which a ray is over an island's ground.
fn crossing(ray: Ray) -> (F64, F64)? {
  squared = ray.east * ray.east + ray.north * ray.north
  closest = -(ray.x * ray.east + ray.y * ray.north) / squared
  overlap = closest * closest - (ray.x * ray.x + ray.y * ray.y - reach * reach) / squared
  if overlap <= 0.0 { return none }
  (max(closest - overlap.sqrt(), 12.0), closest + overlap.sqrt())
}

// Returns the row from which the column is now painted.
fn walk(edit pixels: [u8], shot: Shot, ray: Ray, terrain: Terrain, grain: Grain) -> Int {
  (near, far) = crossing(ray) else return ray.lowest
  end = min(far, shot.visibility * 3.0)
  horizon = (shot.lens.horizon - shot.top) * shot.sharpness
  focal = shot.lens.focal * shot.sharpness
  stride = 0.002 + 0.002 / shot.sharpness
  var lowest = ray.lowest, distance = near, last_distance = near, last_row = F64(lowest)
  while distance < end and lowest > 0 {
    ground = terrain.height_at(ray.x + ray.east * distance, ray.y + ray.north * distance)
    height = if shot.is_underwater { min(ground, 0.0) } else { max(ground, 0.0) }
    row = horizon + (shot.lens.eye.height - height) * focal / distance
    while lowest > 0 and F64(lowest) - 0.5 > row {
      lowest -= 1
      share = ((last_row - F64(lowest) - 0.5) / (last_row - row)).clamp(0.0, 1.0)
      at = (ray.column * shot.rows + lowest) * 4
      shade(edit pixels, at, shot, ray, mix(last_distance, distance, share), terrain, grain)
    }

    (last_distance, last_row) = (distance, row)
    distance += 3.0 + distance * stride
  }

  lowest
}

// Distance makes a pixel transparent, so that it fades into the water or sky that's behind it.
fn shade(
  edit pixels: [u8],
  at: Int,
  shot: Shot,
  ray: Ray,
  distance: F64,
  terrain: Terrain,
  grain: Grain,
) {
  x = ray.x + ray.east * distance
  y = ray.y + ray.north * distance
  point = Point { x, y, height: terrain.height_at(x, y) }
  var color = terrain.color_at(x, y), opacity = clarity(distance, shot.visibility)
  if shot.is_underwater {
    color = seen_from_below(color, point, distance / shot.visibility, grain)
    opacity *= ramp(x * x + y * y, reach * reach, reach * reach * 0.6)
      * ramp(distance / shot.visibility, 3.0, 1.5)
  } else {
    color = seen_from_above(color, point, grain)
    opacity *= ramp(point.height, -270.0, -120.0)
  }

  pixels[at] = byte(color.red)
  pixels[at + 1] = byte(color.green)
  pixels[at + 2] = byte(color.blue)
  pixels[at + 3] = byte(opacity * 255.0)
}

fn byte(value: F64) -> u8 { u8(value.to_int_clamped(0, 255)) }

fn seen_from_above(ground: Color, point: Point, grain: Grain) -> Color {
  speckle = grain.at(point.x / 3.0, point.y / 3.0)
  if point.height > 0.0 { return ground.toward(rgb(0.0, 10.0, 10.0), 0.16 * speckle) }
  water = rgb(96.0, 232.0, 214.0).toward(rgb(24.0, 176.0, 200.0), ramp(point.height, -30.0, -170.0))
  ground.toward(water, mix(0.5, 0.93, ramp(point.height + 12.0 * speckle, 0.0, -70.0)))
}

// Water soaks up red light first, both on its way down and on its way to the eye.
fn seen_from_below(ground: Color, point: Point, murk: F64, grain: Grain) -> Color {
  rough = grain.at(point.x / 1.3 + point.height * 0.6, point.y / 1.3 + point.height * 0.8)
  ledges = grain.at((point.x + point.y) / 30.0, point.height / 1.6)
  light = 0.86 + 0.2 * rough + 0.14 * ledges
  water = 0.12 + murk * 0.7 - point.height / 520.0
  rgb(
    ground.red * light / (1.0 + water * (1.6 + water)),
    ground.green * light / (1.0 + water * 0.5),
    (ground.blue + 24.0) * light / (1.0 + water * 0.25),
  )
}
