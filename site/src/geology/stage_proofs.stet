// No name misleads the traveler. This is said of the simulated columns, and not of their survey.
part of stage

// At no moment is she told "atoll" while any rock is in the air, or any side has no growing coral.
pub proof fn no_false_atoll(island: Island, step: Int) {
  claim if stage_of(island.survey(step)) == :atoll {
    every side in island.sides {
      (every column in side.columns { column.rock_at(step) <= island.volcano.waterline(step) })
        and any column in side.columns {
          any layer in column.layers { layer.step == step and layer.material == :coral }
        }
    }
  }
}

// That holds of today's rock as the simulation left it, with no looking up of its past.
pub proof fn no_false_atoll_today(island: Island) {
  claim if stage_of(island.today()) == :atoll {
    every side in island.sides {
      every column in side.columns {
        (column.layers.first()?.base else column.top) <= island.volcano.sunk(island.volcano.age)
      }
    }
  }
}

// Nor is she told "bare" while any layer that had been laid by then stands above the sea.
pub proof fn no_false_bare(island: Island, step: Int) {
  claim if stage_of(island.survey(step)) == :bare {
    every side in island.sides {
      every column in side.columns {
        every layer in column.layers {
          layer.step > step or layer.top <= island.volcano.waterline(step)
        }
      }
    }
  }
}

// Nor is she told "drowned" while any coral is growing, or anything stands above the sea.
pub proof fn no_false_drowning(island: Island, step: Int) {
  claim if stage_of(island.survey(step)) == :drowned {
    every side in island.sides {
      every column in side.columns {
        column.rock_at(step) <= island.volcano.waterline(step) and every layer in column.layers {
          (layer.step > step or layer.top <= island.volcano.waterline(step))
            and not (layer.step == step and layer.material == :coral)
        }
      }
    }
  }
}

// A name that promises a volcano with a reef is given only when she can find both.
pub proof fn no_false_reef(island: Island, step: Int) {
  claim if stage_of(island.survey(step)) is :fringing_reef | :barrier_reef | :last_peak {
    (any side in island.sides {
      any column in side.columns { column.rock_at(step) > island.volcano.waterline(step) }
    })
      and any side in island.sides {
        any column in side.columns {
          any layer in column.layers { layer.step == step and layer.material == :coral }
        }
      }
  }
}

// Nor is she told "fringing" while six sides have coral growing with a lagoon behind it.
pub proof fn no_false_fringe(island: Island, step: Int) {
  claim if stage_of(island.survey(step)) == :fringing_reef {
    island.sides.count(side => shelters_a_lagoon(side.columns, step)) < 6
  }

  survey = island.survey(step)
  waterline = island.volcano.waterline(step)
  prove every i in 0..side_count {
    not shelters_a_lagoon(island.sides[i].columns, step) or is_lagoon_side(survey.sides[i])
  } by {
    survey_finds_lagoon(island.sides[i].columns, survey.sides[i], step, waterline)
  }

  counts_each_lagoon(island.sides, survey.sides, step)
}

// Coral grew in this step, and tops all that a column nearer the middle then held by 10 m or more.
spec fn shelters_a_lagoon(columns: [Column], step: Int) -> Bool {
  any reef in 0..columns.size {
    any coral in columns[reef].layers {
      coral.step == step and coral.material == :coral and any floor in columns[..reef] {
        floor.rock_at(step) + 1000 <= coral.top
          and every layer in floor.layers { layer.step > step or layer.top + 1000 <= coral.top }
      }
    }
  }
}

proof fn survey_finds_lagoon(columns: [Column], side: [Sounding], step: Int, waterline: Int) {
  require side.size == columns.size
  require every i, column in columns { is_sounding_of(side[i], column, step, waterline) }
  claim if shelters_a_lagoon(columns, step) { is_lagoon_side(side) }
}

proof fn counts_each_lagoon(sides: [Side], sounded: [List<Sounding>], step: Int) {
  require sides.size == sounded.size
  require every i, side in sides {
    not shelters_a_lagoon(side.columns, step) or is_lagoon_side(sounded[i])
  }

  claim sides.count(side => shelters_a_lagoon(side.columns, step))
    <= sounded.count(side => is_lagoon_side(side))

  if sides.size > 0 { counts_each_lagoon(sides[1..], sounded[1..], step) }
}
