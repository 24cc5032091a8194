// The units in which a cutaway is drawn and pointed at. A row of cells is one unit high.
import ./cells { Frame, row_count }

pub const picture_width = 640
pub const picture_height = F64(row_count)

// How far down the picture a height on the island is.
pub fn y_of(frame: Frame, height: Int) -> F64 {
  F64(frame.top - height) / F64(frame.row_height) + 0.5
}
