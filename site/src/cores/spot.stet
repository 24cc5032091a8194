// Where a core can be drilled, which is at any column that was simulated.
import json { Json }

import ../geology/island { spoke_count }
import ../geology/transect { column_count, column_meters }
import ../voyage/voyage { IslandNumber }

pub const degrees_per_side = 360 / spoke_count

pub type SpokeNumber = Int where 0 <= it < spoke_count
pub type ColumnNumber = Int where 0 <= it < column_count

pub data Spot { island: IslandNumber, spoke: SpokeNumber, column: ColumnNumber }
pub Spot is Json

// In degrees clockwise from north.
pub fn Spot.bearing(self) -> Int { @spoke * degrees_per_side }

// In meters from the island's middle.
pub fn Spot.distance(self) -> Int { @column * column_meters }
