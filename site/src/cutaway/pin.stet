// The pin that marks a find in its cutaway. It stands for what's on top there, which may be too
// thin to have a cell.
import ../geology/island { Island }
import ../geology/spot { Spot }
import ../geology/strata { Column }
import ./cells { Fill, Frame }
import ./picture { picture_height, picture_width, y_of }
import ./probe { Probe }

// A pin is a round head on a point. These are in the picture's units, and take in its outline.
const head_radius = 7.75
const head_over_tip = 16.5

// `foot` is the highest cell under the find's ground, which the keys go on from.
pub data Pin { fill: Fill, x: F64, tip: F64, foot: Probe }

pub fn pin_for(spot: Spot, island: Island, frame: Frame, step: Int) -> Pin {
  claim is_on_top(result.fill, island.sides[spot.side].columns[spot.column], step)

  column = spot.column_in(island)
  (fill, ground): (Fill, Int) = match column.surface_at(step) {
    some(layer) => (:layer(layer), layer.top)
    none => (:rock, column.rock_at(step))
  }

  Pin {
    fill,
    x: (F64(spot.column - frame.first_place) + 0.5) * picture_width / F64(frame.place_count),

    // Long ago, the ground may have been below the picture. The pin then waits at its edge.
    tip: min(y_of(frame, ground) - 4.0, picture_height),
    foot: Probe.under(frame, spot.column, ground),
  }
}

// It's a layer that had been laid by then, with no other over it, or else the bare volcano.
spec fn is_on_top(fill: Fill, column: Column, step: Int) -> Bool {
  match fill {
    :layer(top) => column.layers.has(top) and top.step <= step and every other in column.layers {
      other.step > step or other == top or (other.step < top.step and other.top <= top.base)
    }
    :rock => every layer in column.layers { layer.step > step }
    :air | :water => false
  }
}

pub fn Pin.head(self) -> (F64, F64) { (@x, @tip - head_over_tip) }

// Its outline, as an SVG path.
pub fn Pin.shape(self) -> Text { "M{@x} {@tip} l-6 -14 a6.5 6.5 0 1 1 12 0 z" }

pub fn Pin.covers(self, x: F64, y: F64) -> Bool {
  (aside, up) = ((x - @x).abs(), @tip - y)
  is_on_point = 0.0 <= up <= 14.0 and aside <= 1.25 + up * 6.0 / 14.0
  is_on_point or aside.hypot(up - head_over_tip) <= head_radius
}

test "a pin covers its head and its point, and not the cells beside or under it" {
  pin = Pin { fill: :rock, x: 100.0, tip: 50.0, foot: Probe { x: 100, row: 54 } }
  expect [(100.0, 27.0), (94.0, 33.0), (103.0, 42.0), (100.0, 50.0)].all(
    ((x, y)) => pin.covers(x, y)
  )
  expect not [(100.0, 25.0), (91.0, 33.0), (105.0, 46.0), (100.0, 51.0)].any(
    ((x, y)) => pin.covers(x, y)
  )
}
