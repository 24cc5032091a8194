// The islands as they've been built for the picture, each at one moment of its life.
import ../geology/island { Island, Survey }
import ../geology/stage { stage_of }
import ../geology/strata { meter }
import ./camera { Point, point_at, stretched }
import ./landscape { Landscape, empty_landscape }
import ./terrain { GridSize }

// Which moment of an island's life is in the landscape, and how finely.
data Built { step: Int, grid_size: GridSize, crater: Point? }

pub unique type Diorama { pub readonly landscape: Landscape, built: Map<Int, Built> = Map() }

pub fn Diorama.new() -> Diorama { Diorama { landscape: empty_landscape() } }

// Builds an island's ground as it was at a step. Returns false if it was already there in enough
// detail.
pub fn Diorama.build(
  edit self,
  number: Int,
  island: Island,
  step: Int,
  grid_size: GridSize,
) -> Bool {
  if @built.get(number) is some(built) and built.step == step and built.grid_size >= grid_size {
    return false
  }

  survey = island.survey(step)
  @built[number] = Built { step, grid_size, crater: crater_of(number, survey) }
  @landscape.set_island(number, survey, grid_size)
  true
}

// Takes away an island's ground, and its smoke. Returns false if it wasn't there.
pub fn Diorama.remove(edit self, number: Int) -> Bool {
  if @built.swap_remove(number) is none { return false }
  @landscape.remove_island(number)
  true
}

pub fn Diorama.craters(self) -> List<Point> { @built.values().filter_map(built => built.crater) }

// Where the smoke comes from, if the island is erupting into the air.
fn crater_of(island: Int, survey: Survey) -> Point? {
  if stage_of(survey) != :erupting or survey.summit() <= 0 { return none }
  point_at(F64(island), 0.0, 0.0, 0.76 * stretched(F64(survey.summit() / meter)))
}
