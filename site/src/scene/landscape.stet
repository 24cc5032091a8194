// The ground of the whole chain. This module and all that it calls run as Wasm, for speed.
import ../geology/island { Survey }
import ./grain { Grain }
import ./raycast { Shot, cast }
import ./terrain { Side, Terrain }

pub unique type Landscape { grain: Grain, terrains: List<Terrain> }

export fn empty_landscape() -> Landscape { Landscape { grain: Grain(), terrains: [] } }

// Replaces an island's ground, or adds that of the next island.
export fn Landscape.set_island(edit self, island: Int, survey: Survey, side: Side) {
  terrain = Terrain(survey, @grain, side, F64(island) * 37.0)
  if island < @terrains.size { @terrains[island] = terrain } else { @terrains.push(terrain) }
}

export fn Landscape.pixels(self, shot: Shot) -> List<u32> {
  var pixels = List.filled(shot.columns * shot.rows, u32(0))
  cast(edit pixels, shot, @terrains, @grain)
  pixels
}
