// The slice of an island on which she aims the drill. It's a cutaway of one side, as it is today.
import ../cutaway/cells { Frame, row_count }
import ../geology/island { Island }
import ../geology/side { column_count }
import ../geology/spot { SideNumber }
import ../geology/strata { meter }

// This much of the far side keeps the summit clear of the scale's labels.
const columns_behind = 32

pub fn slice_frame(island: Island, side: SideNumber) -> Frame {
  claim result.side == side
    and result.first_place <= 0
    and result.first_place + result.place_count == column_count

  // Wherever she aims, the ground and the rock under it are both in the picture.
  claim every column in island.sides[side].columns {
    column.top < result.top and result.height_of(row_count - 1) < column.rock_at(island.volcano.age)
  }

  age = island.volcano.age
  columns = island.sides[side].columns
  var highest = island.volcano.waterline(age), lowest = highest
  for i, column in columns {
    invariant every seen in columns[..i] { seen.top <= highest and lowest <= seen.rock_at(age) }

    (highest, lowest) = (max(highest, column.top), min(lowest, column.rock_at(age)))
  }

  (top, bottom) = (highest + 300 * meter, lowest - 100 * meter)
  Frame {
    side,
    first_place: -columns_behind,
    place_count: columns_behind + column_count,
    top,
    row_height: (top - bottom).ceil_div(row_count - 1),
  }
}
