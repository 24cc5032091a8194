// The point of a cutaway that's being read, whether by the pointer or by the keys.
import ./cells { Frame, row_count }
import ./picture { picture_height, picture_width }

// This keeps a point of the picture, and not a cell, since the frame may change under it.
pub data Probe { x: Int, row: Int } where 0 <= x < picture_width and 0 <= row < row_count

// Each share is of the picture's width or height.
pub fn Probe.at_shares(right: F64, down: F64) -> Probe {
  Probe {
    x: (right * picture_width).to_int_clamped(0, picture_width - 1),
    row: (down * picture_height).to_int_clamped(0, row_count - 1),
  }
}

// The highest cell of a place that's under this height.
pub fn Probe.under(frame: Frame, place: Int, height: Int) -> Probe {
  in_cell(frame, place - frame.first_place, (frame.top - height).floor_div(frame.row_height) + 1)
}

pub fn Probe.middle(self) -> (F64, F64) { (F64(@x) + 0.5, F64(@row) + 0.5) }

pub fn Probe.across(self, frame: Frame) -> Int { @x * frame.place_count / picture_width }

pub fn Probe.moved(self, frame: Frame, right: Int, down: Int) -> Probe {
  in_cell(frame, @across(frame) + right, @row + down)
}

// The middle of a cell, or of the nearest one that's in the picture.
fn in_cell(frame: Frame, across: Int, row: Int) -> Probe {
  Probe {
    x: (2 * across.clamp(0, frame.place_count - 1) + 1) * picture_width / (2 * frame.place_count),
    row: row.clamp(0, row_count - 1),
  }
}

test "a step to the right visits every cell in turn, and stops at the edge" {
  frame = Frame { side: 0, first_place: 0, place_count: each(32, 256), top: 0, row_height: 1 }
  var probe = Probe.at_shares(0.0, 0.0)
  for steps in 1..300 {
    probe = probe.moved(frame, 1, 0)
    expect probe.across(frame) == min(steps, frame.place_count - 1)
  }
}
