// One column on one side of one island. Each find is at a spot, and a core can be drilled at any.
import json { Json }

import ./chain { IslandNumber }
import ./island { Island, side_count }
import ./side { column_count, column_meters }
import ./strata { Column }

pub const degrees_per_side = 360 / side_count

pub type SideNumber = Int where 0 <= it < side_count
pub type ColumnNumber = Int where 0 <= it < column_count

pub data Spot { island: IslandNumber, side: SideNumber, column: ColumnNumber }

// Cores that are already saved have their side under this older name.
pub Spot is Json { side as "spoke" }

// In degrees clockwise from north.
pub fn Spot.bearing(self) -> Int { @side * degrees_per_side }

// In meters from the island's middle.
pub fn Spot.distance(self) -> Int { @column * column_meters }

// `island` is the one that the spot is on. Claims spell this out for themselves, and so check it.
pub fn Spot.column_in(self, island: Island) -> read Column { island.sides[@side].columns[@column] }

// The traveler's bearing isn't wrapped at 360, so it may be any number of turns either way.
pub fn nearest_side(bearing: F64) -> SideNumber {
  (bearing / F64(degrees_per_side)).round().to_int_clamped().floor_mod(side_count)
}

expect [146.0, 134.0, 346.0, -16.0, 800.0].map(nearest_side) == [5, 4, 0, 11, 3]
