// The ground of the whole chain. This module and all that it calls run as Wasm, for speed.
import ./growth { Sighting, sightings }
import ../geology/chain { island_count }
import ../geology/island { Survey }
import ./grain { Grain, cobbles }
import ./raycast { Shot, cast, clear_of_ground }
import ./terrain { GridSize, Terrain }

// An island that isn't drawn has no terrain.
pub unique type Landscape { grain: Grain, texture: Grain, terrains: List<Terrain?> }

export fn empty_landscape() -> Landscape {
  Landscape { grain: Grain(), texture: cobbles(), terrains: List.filled(island_count, none) }
}

export fn Landscape.set_island(edit self, island: Int, survey: Survey, grid_size: GridSize) {
  @terrains[island] = Terrain(survey, @grain, grid_size, F64(island) * 37.0)
}

export fn Landscape.remove_island(edit self, island: Int) { @terrains[island] = none }

export fn Landscape.pixels(self, shot: Shot) -> List<u32> {
  var pixels = List.filled(shot.columns * shot.rows, u32(0))
  cast(
    edit pixels,
    Shot { ..shot, lens: clear_of_ground(shot.lens, @terrains) },
    @terrains,
    @texture,
  )
  pixels
}

// What's growing in view, with the furthest first.
export fn Landscape.growths(self, shot: Shot) -> List<Sighting> {
  visibility = if shot.is_underwater { 2300.0 } else { 24_000.0 }
  lens = clear_of_ground(shot.lens, @terrains)
  var seen = List<Sighting>()
  for island, terrain in @terrains {
    seen.append(sightings(terrain else continue, island, lens, visibility))
  }

  seen.sort_with((a, b) => a.clarity < b.clarity)
  seen
}
