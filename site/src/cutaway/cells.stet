// A cutaway is a grid of cells, each of which says what the simulation put at that spot.
import ../geology/island { Island, Sounding, is_sounding_of, side_count }
import ../geology/sea_level { steps_per_ice_age }
import ../geology/side { Side, column_count, was_laid_below_todays_sea }
import ../geology/spot { Spot }
import ../geology/strata { Column, Layer, meter }
import ../geology/volcano { keeps_sinking }

pub const row_count = 340

pub type Fill = air | water | rock | layer(Layer)

// A frame cuts through the island's middle. Its places count columns from there, out along `side`
// to the right, and below zero out along the opposite side to the left.
pub data Frame { side: Int, first_place: Int, place_count: Size, top: Int, row_height: Int }

pub fn Frame.height_of(self, row: Int) -> Int { @top - row * @row_height }

pub fn Frame.column(self, island: Island, across: Int) -> read Column {
  // The two halves meet at the summit, and the left one is the side that's straight across.
  claim if @first_place + across >= 0 {
    result == island.sides[@side].columns[@first_place + across]
  } else {
    result == island.sides[(@side + 6) % 12].columns[-(@first_place + across) - 1]
  }

  place = @first_place + across
  if place >= 0 { return island.sides[@side].columns[place] }
  island.sides[(@side + side_count / 2) % side_count].columns[-1 - place]
}

// The island as it was at the end of a step, as a list of cells from top to bottom for each place.
pub fn cut(island: Island, frame: Frame, step: Int) -> List<List<Fill>> {
  claim result.size == frame.place_count
  claim every across in 0..result.size {
    result[across].size == row_count and every row in 0..row_count {
      (fill, height) = (result[across][row], frame.top - row * frame.row_height)
      column = frame.column(island, across)
      shows_exactly(fill, column, height, step)
        and is_filled_in(fill, height, column.rock_at(step), island.volcano.waterline(step))
    }
  }

  waterline = island.volcano.waterline(step)
  List.filled_by(frame.place_count, across => {
    column = frame.column(island, across)
    rock = column.rock_at(step)
    List.filled_by(row_count, row => fill_at(column, frame.height_of(row), step, rock, waterline))
  })
}

// No layer is invented, moved or shown before its time, and none that's at this height is left out.
spec fn shows_exactly(fill: Fill, column: Column, height: Int, step: Int) -> Bool {
  (if fill is :layer(shown) { column.layers.has(shown) } else { true })
    and every layer in column.layers {
      (fill == :layer(layer)) == (layer.step <= step and layer.base <= height < layer.top)
    }
}

// Where there's no layer, the rock and the sea each reach just as high as they stood at that step.
spec fn is_filled_in(fill: Fill, height: Int, rock: Int, waterline: Int) -> Bool {
  match fill {
    :rock => height < rock
    :water => rock <= height < waterline
    :air => rock <= height and waterline <= height
    :layer(_) => true
  }
}

// A cell never contradicts the sounding that its caption is named from. Between the rock and the
// ground there are layers and no holes, and the sea lies just on top of the ground.
pub proof fn agrees_with_survey(
  fill: Fill,
  sounding: Sounding,
  column: Column,
  height: Int,
  step: Int,
  waterline: Int,
) {
  require is_sounding_of(sounding, column, step, waterline)
  require shows_exactly(fill, column, height, step)
  require is_filled_in(fill, height, sounding.rock + waterline, waterline)
  claim (fill == :rock) == (height - waterline < sounding.rock)
  claim (fill is :layer(_)) == (sounding.rock <= height - waterline < sounding.ground)
  claim (fill == :water) == (sounding.ground <= height - waterline < 0)

  if column.layers.find_last_where(layer => layer.step <= step) is some(youngest) {
    has_no_holes(column, youngest, height)
  }
}

proof fn has_no_holes(column: Column, youngest: Int, height: Int) {
  require 0 <= youngest < column.layers.size
  claim if column.layers[0].base <= height < column.layers[youngest].top {
    any i in 0..=youngest { column.layers[i].base <= height < column.layers[i].top }
  }

  if youngest > 0 { has_no_holes(column, youngest - 1, height) }
}

fn fill_at(column: Column, height: Int, step: Int, rock: Int, waterline: Int) -> Fill {
  claim shows_exactly(result, column, height, step)
    and is_filled_in(result, height, rock, waterline)

  below = column.layers.partition_point(layer => layer.top <= height)
  if column.layers.get(below) is some(layer) and layer.base <= height and layer.step <= step {
    return :layer(layer)
  }

  if height < rock { :rock } else if height < waterline { :water } else { :air }
}

pub table Zoom | label: Str {
  whole        | "Whole island"
  close        | "Close up"
}

// The wide frame is pinned to today's sea level, so the island sinks through it. The close one is
// pinned to the island, so the sea climbs and falls across the spot.
pub fn frame_for(spot: Spot, island: Island, zoom: Zoom, step: Int) -> Frame {
  claim result.side == spot.side

  // "Whole island" takes in every column of both sides, and cuts off none of their layers.
  claim if zoom == :whole and 0 <= step <= island.volcano.age {
    result.first_place == -column_count
      and result.place_count == 2 * column_count
      and holds_every_layer(result, island.sides[spot.side], step)
      and holds_every_layer(result, island.sides[(spot.side + 6) % 12], step)
  }

  // "Close up" has rows of a meter, and the find is in it.
  claim if zoom == :close {
    result.row_height == meter
      and result.first_place
        <= spot.column
        < result.first_place + result.place_count
        <= column_count
      and result.height_of(130) == island.sides[spot.side].columns[spot.column].top
  }

  if zoom == :whole { return whole_frame(island, spot.side, step) }

  top = spot.column_in(island).top + 130 * meter
  first_place = min(spot.column - 16, column_count - 32)
  Frame { side: spot.side, first_place, place_count: 32, top, row_height: meter }
}

spec fn holds_every_layer(frame: Frame, side: Side, step: Int) -> Bool {
  bottom = frame.top - (row_count - 1) * frame.row_height
  every column in side.columns {
    every layer in column.layers {
      layer.step > step or (bottom <= layer.base and layer.top <= frame.top)
    }
  }
}

// Its rows are 9 m high, or as much more as it takes to reach the deepest layer. That goes by
// today, when the island has sunk furthest, so the scale holds still through a replay.
fn whole_frame(island: Island, side: Int, step: Int) -> Frame {
  claim if 0 <= step <= island.volcano.age {
    holds_every_layer(result, island.sides[side], step)
      and holds_every_layer(result, island.sides[(side + 6) % 12], step)
  } by {
    keeps_sinking(island.volcano, step, island.volcano.age)
    was_laid_below_todays_sea(island.sides[side], step)
    was_laid_below_todays_sea(island.sides[(side + 6) % 12], step)
  }

  headroom = (island.volcano.peak + 100) * meter
  opposite = (side + side_count / 2) % side_count
  floor = min(island.sides[side].deepest_base(), island.sides[opposite].deepest_base())
  span = island.volcano.sunk(island.volcano.age) + headroom - floor
  Frame {
    side,
    first_place: -column_count,
    place_count: 2 * column_count,
    top: island.volcano.sunk(step) + headroom,
    row_height: max(9 * meter, span.ceil_div(row_count - 1)),
  }
}

// The steps that a replay shows. It skips from one warm age to the next, so that the sea doesn't
// flicker, and takes every step while the spot gets its shape.
pub fn replay_steps(spot: Spot, island: Island) -> List<Int> {
  age = island.volcano.age
  shaped = spot.column_in(island).layers.last()?.step else age
  List
    .filled_by(age + 1, step => Int(step))
    .filter(step => (age - step) % steps_per_ice_age == 0 or shaped - 30 <= step <= shaped + 10)
}
