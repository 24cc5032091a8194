// Decides what grows where, and which of it can be seen.
import ../geology/strata { meter, sunlit_depth }
import ./camera { Lens, Point, clarity, island_spacing, stretched }
import ./grain { scatter }
import ./scenery { Patch }
import ./terrain { Terrain }

// Everything is drawn far larger than life. The sizes are in meters. A pillow is a bud of lava.
pub table Species | size: F64 {
  coral           | 26.0
  seagrass        | 24.0
  sponge          | 34.0
  palm            | 105.0
  pillow          | 46.0
}

pub data Growth { species: Species, x: F64, y: F64, seed: Int }

// Plants one cell of the terrain. A steep cell has more surface, and so more coral.
pub inline fn plant(edit growths: List<Growth>, patch: Patch, cell: Int, at: Point, slope: F64) {
  ground = patch.ground
  (species, density): (Species, F64) = if at.height > 0.0 {
    (:palm, if 15.0 < at.height < 45.0 and patch.quiet > 0.0 { 0.05 } else { 0.0 })
  } else if patch.quiet <= 0.0 and ground.height > -220.0 {
    (:pillow, if patch.mottle > 0.05 { 0.8 } else { 0.03 })
  } else if ground.living > 0.0 {
    (:coral, 0.2 + min(slope * 1.6, 3.8))
  } else if ground.height < -60.0 {
    (:sponge, if patch.mottle > 0.25 { 0.05 } else { 0.0 })
  } else {
    (:seagrass, if ground.sand > 0.5 and patch.mottle > 0.2 { 0.9 } else { 0.0 })
  }

  if density == 0.0 { return }
  for i in 0..(density + scatter(cell, 0)).to_int_clamped(0, 4) {
    seed = cell * 4 + i
    (east, north) = (scatter(seed, 1) - 0.5, scatter(seed, 2) - 0.5)
    growths.push(Growth { species, x: at.x + 18.0 * east, y: at.y + 18.0 * north, seed })
  }
}

// Something to draw, with its foot at (x, y) on the screen.
pub data Sighting { species: Species, variety: F64, x: F64, y: F64, size: F64, clarity: F64 }

pub fn sightings(terrain: Terrain, island: Int, lens: Lens, visibility: F64) -> List<Sighting> {
  north = F64(island) * island_spacing
  local = Lens { ..lens, eye: Point { ..lens.eye, y: lens.eye.y - north } }
  terrain.growths.filter_map(growth => sight(growth, terrain, local, visibility))
}

fn sight(growth: Growth, terrain: Terrain, lens: Lens, visibility: F64) -> Sighting? {
  // No coral is drawn on ground that's shown more than 50 m down.
  claim if result is some(seen) and seen.species == :coral {
    terrain.height_at(terrain.place(growth.x, growth.y)) >= stretched(-50.0)
  }

  if (growth.species == :palm) != (lens.eye.height > 0.0) { return none }
  if (growth.x - lens.eye.x).abs() > visibility or (growth.y - lens.eye.y).abs() > visibility {
    return none
  }

  foot = Point {
    x: growth.x,
    y: growth.y,
    height: terrain.height_at(terrain.place(growth.x, growth.y)),
  }

  at = try lens.project(foot)
  if at.distance > visibility or (at.x - lens.center).abs() > lens.focal * 1.2 { return none }
  size = growth.species.size * (0.55 + 0.9 * scatter(growth.seed, 3).powi(2))
  if not can_stand(growth.species, foot.height, size) { return none }
  if is_hidden(Point { ..foot, height: foot.height + size * 0.4 }, lens.eye, terrain) {
    return none
  }

  Sighting {
    species: growth.species,
    variety: scatter(growth.seed, 4),
    x: at.x,
    y: at.y,
    size: size * at.scale,
    clarity: clarity(at.distance, visibility),
  }
}

// The scenery's bumps can carry a plant out of the water, or too deep for coral.
fn can_stand(species: Species, height: F64, size: F64) -> Bool {
  match species {
    :palm => height > 0.0
    :coral => stretched(-F64(sunlit_depth / meter)) <= height < -size * 0.7
    :seagrass | :sponge | :pillow => height < -size
  }
}

fn is_hidden(point: Point, eye: Point, terrain: Terrain) -> Bool {
  [0.01, 0.025, 0.05, 0.08, 0.12, 0.17, 0.24, 0.32, 0.42, 0.55, 0.7].any(share => {
    place = terrain.place(point.x + (eye.x - point.x) * share, point.y + (eye.y - point.y) * share)
    terrain.height_at(place) > point.height + (eye.height - point.height) * share
  })
}
