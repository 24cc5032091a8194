// What an island is called. That depends only on what a survey finds, and never on its age alone.
import ./island { Island, Sounding, Survey, is_sounding_of, side_count }
import ./side { Side }
import ./strata { Column, meter }
import ./volcano { last_eruption }

pub table Stage | label: Str       | description: Str {
  erupting      | "Active volcano" | "Lava is still building it, and buries any coral that settles."
  bare          | "Bare volcano"   | "The fires are out, and no coral is growing on its shores."
  fringing_reef | "Fringing reef"  | "The fires are out. As it begins to sink, coral takes hold along the shore."
  barrier_reef  | "Barrier reef"   | "The reef grows upward as the shore sinks away, and a lagoon opens between them."
  last_peak     | "Last peak"      | "Only the summit still stands in the lagoon."
  atoll         | "Atoll"          | "The volcano has gone under. A ring of living coral remembers its outline."
  stranded_reef | "Stranded reef"  | "The sea has fallen, and left the old reef standing dry."
  bank          | "Coral bank"     | "Some coral still lives, but it makes no whole ring round a lagoon."
  drowned       | "Drowned island" | "The water grew too cold for coral, and the dead reef sank with its volcano."
}

// A lagoon's floor lies at least this far below its reef.
const least_lagoon = 10 * meter

// A volcano that's lower than this is down to its last peak.
const last_peak_height = 350 * meter

pub fn stage_of(survey: Survey) -> Stage {
  spec is_quiet = survey.step > last_eruption
  claim (result == :atoll) == (is_quiet and is_atoll(survey) and not is_stranded(survey))
  claim (result == :stranded_reef)
    == (is_quiet and (is_stranded(survey) or (is_dry_limestone(survey) and not is_atoll(survey))))
  claim (result == :erupting) == not is_quiet

  // An island that still has a peak is named by its lagoons, and then by its height.
  spec is_high = is_quiet and has_peak(survey) and not is_stranded(survey)
  spec has_reef = is_high and not is_lifeless(survey)
  spec lagoons = survey.sides.count(side => is_lagoon_side(side))
  spec is_low = every side in survey.sides {
    every it in side { it.rock < 350 * 100 }
  }

  claim (result == :bare) == (is_high and is_lifeless(survey))
  claim (result == :fringing_reef) == (has_reef and lagoons < 6)
  claim (result == :barrier_reef) == (has_reef and lagoons >= 6 and not is_low)
  claim (result == :last_peak) == (has_reef and lagoons >= 6 and is_low)

  // One with no land at all is named by whether any coral lives.
  spec is_sunken = is_quiet and not has_peak(survey) and not has_land(survey)
  claim (result == :bank) == (is_sunken and not is_lifeless(survey) and not is_atoll(survey))
  claim (result == :drowned) == (is_sunken and is_lifeless(survey))

  if survey.step <= last_eruption { return :erupting }
  has_living_reef = survey.sides.any(side => side.any(it => it.cover == :living_coral))
  stranded_sides = survey.sides.count(side => ends_in_dry_reef(side))
  if stranded_sides * 2 >= side_count or (stranded_sides > 0 and not has_living_reef) {
    return :stranded_reef
  }

  if survey.sides.any(side => side.any(it => it.rock > 0)) {
    if not has_living_reef { return :bare }
    if survey.sides.count(side => has_lagoon(side)) * 2 < side_count { return :fringing_reef }

    return if survey.summit() < last_peak_height { :last_peak } else { :barrier_reef }
  }

  if survey.sides.size == side_count and survey.sides.all(side => rings_the_middle(side)) {
    return :atoll
  }

  if survey.sides.any(side => side.any(it => it.ground > 0)) { return :stranded_reef }
  if has_living_reef { :bank } else { :drowned }
}

// The brief's rule. No volcano is above water, and whichever way you swim from the middle, you
// cross open water and come to living reef that stands 10 m or more above some ground on the way.
spec fn is_atoll(survey: Survey) -> Bool {
  survey.sides.size == 12 and every side in survey.sides {
    (every sounding in side { sounding.rock <= 0 }) and is_ringed(side)
  }
}

spec fn is_ringed(side: [Sounding]) -> Bool {
  any reef in 0..side.size {
    side[reef].cover == :living_coral
      and (any floor in 0..=reef { side[reef].ground >= side[floor].ground + 1000 })
      and every inside in 0..=reef { side[inside].ground < 0 }
  }
}

// Half of its sides are stranded, or one is and no coral lives anywhere.
spec fn is_stranded(survey: Survey) -> Bool {
  stranded = survey.sides.count(side => is_stranded_side(side))
  stranded >= 6 or (stranded >= 1 and is_lifeless(survey))
}

spec fn is_lifeless(survey: Survey) -> Bool {
  every side in survey.sides {
    every it in side { it.cover != :living_coral }
  }
}

// Old coral or lagoon sand stands above the sea, with no living coral seaward of it.
spec fn is_stranded_side(side: [Sounding]) -> Bool {
  any dry in 0..side.size {
    side[dry].cover is :dead_coral | :sand
      and side[dry].ground > 0
      and every seaward in dry + 1..side.size { side[seaward].cover != :living_coral }
  }
}

// There's land, and none of it is volcano.
spec fn is_dry_limestone(survey: Survey) -> Bool { has_land(survey) and not has_peak(survey) }

spec fn has_land(survey: Survey) -> Bool {
  any side in survey.sides {
    any it in side { it.ground > 0 }
  }
}

spec fn has_peak(survey: Survey) -> Bool {
  any side in survey.sides {
    any it in side { it.rock > 0 }
  }
}

// Any of its living coral stands 10 m or more above some ground that's nearer the middle.
spec fn is_lagoon_side(side: [Sounding]) -> Bool {
  any reef in 0..side.size {
    side[reef].cover == :living_coral
      and any floor in 0..reef { side[reef].ground >= side[floor].ground + 1000 }
  }
}

// No living coral is higher than this, and none nearer the middle is as high.
spec fn is_crest(side: [Sounding], crest: Int) -> Bool {
  0 <= crest < side.size and side[crest].cover == :living_coral and every i, other in side {
    if other.cover == :living_coral {
      other.ground < side[crest].ground or (other.ground == side[crest].ground and i >= crest)
    }
  }
}

// What would mislead the traveler, said of the simulated columns and not of their survey. At no
// moment is she told "atoll" while any rock is in the air, or while any side has no growing coral.
pub proof fn no_false_atoll(island: Island, step: Int) {
  claim if stage_of(island.survey(step)) == :atoll {
    every side in island.sides {
      (every column in side.columns { column.rock_at(step) <= island.volcano.waterline(step) })
        and any column in side.columns {
          any layer in column.layers { layer.step == step and layer.material == :coral }
        }
    }
  }
}

// That holds of today's rock as the simulation left it, with no looking up of its past.
pub proof fn no_false_atoll_today(island: Island) {
  claim if stage_of(island.today()) == :atoll {
    every side in island.sides {
      every column in side.columns {
        (column.layers.first()?.base else column.top) <= island.volcano.sunk(island.volcano.age)
      }
    }
  }
}

// Nor is she told "bare" while any layer that had been laid by then stands above the sea.
pub proof fn no_false_bare(island: Island, step: Int) {
  claim if stage_of(island.survey(step)) == :bare {
    every side in island.sides {
      every column in side.columns {
        every layer in column.layers {
          layer.step > step or layer.top <= island.volcano.waterline(step)
        }
      }
    }
  }
}

// Nor is she told "drowned" while any coral is growing, or anything stands above the sea.
pub proof fn no_false_drowning(island: Island, step: Int) {
  claim if stage_of(island.survey(step)) == :drowned {
    every side in island.sides {
      every column in side.columns {
        column.rock_at(step) <= island.volcano.waterline(step) and every layer in column.layers {
          (layer.step > step or layer.top <= island.volcano.waterline(step))
            and not (layer.step == step and layer.material == :coral)
        }
      }
    }
  }
}

// A name that promises a volcano with a reef is given only when she can find both.
pub proof fn no_false_reef(island: Island, step: Int) {
  claim if stage_of(island.survey(step)) is :fringing_reef | :barrier_reef | :last_peak {
    (any side in island.sides {
      any column in side.columns { column.rock_at(step) > island.volcano.waterline(step) }
    })
      and any side in island.sides {
        any column in side.columns {
          any layer in column.layers { layer.step == step and layer.material == :coral }
        }
      }
  }
}

// Nor is she told "fringing" while six sides have coral growing with a lagoon behind it.
pub proof fn no_false_fringe(island: Island, step: Int) {
  claim if stage_of(island.survey(step)) == :fringing_reef {
    island.sides.count(side => shelters_a_lagoon(side.columns, step)) < 6
  }

  survey = island.survey(step)
  waterline = island.volcano.waterline(step)
  prove every i in 0..side_count {
    not shelters_a_lagoon(island.sides[i].columns, step) or is_lagoon_side(survey.sides[i])
  } by {
    survey_finds_lagoon(island.sides[i].columns, survey.sides[i], step, waterline)
  }

  counts_each_lagoon(island.sides, survey.sides, step)
}

// Coral grew in this step, and tops all that a column nearer the middle then held by 10 m or more.
spec fn shelters_a_lagoon(columns: [Column], step: Int) -> Bool {
  any reef in 0..columns.size {
    any coral in columns[reef].layers {
      coral.step == step and coral.material == :coral and any floor in columns[..reef] {
        floor.rock_at(step) + 1000 <= coral.top
          and every layer in floor.layers { layer.step > step or layer.top + 1000 <= coral.top }
      }
    }
  }
}

proof fn survey_finds_lagoon(columns: [Column], side: [Sounding], step: Int, waterline: Int) {
  require side.size == columns.size
  require every i, column in columns { is_sounding_of(side[i], column, step, waterline) }
  claim if shelters_a_lagoon(columns, step) { is_lagoon_side(side) }
}

proof fn counts_each_lagoon(sides: [Side], sounded: [List<Sounding>], step: Int) {
  require sides.size == sounded.size
  require every i, side in sides {
    not shelters_a_lagoon(side.columns, step) or is_lagoon_side(sounded[i])
  }

  claim sides.count(side => shelters_a_lagoon(side.columns, step))
    <= sounded.count(side => is_lagoon_side(side))

  if sides.size > 0 { counts_each_lagoon(sides[1..], sounded[1..], step) }
}

fn rings_the_middle(side: [Sounding]) -> Bool {
  claim result == is_ringed(side)

  var floor = 0
  for at, sounding in side {
    invariant floor == 0 or any inside in 0..at { side[inside].ground == floor }
    invariant every inside in 0..at { floor <= side[inside].ground < 0 }

    if sounding.ground >= 0 { return false }
    floor = min(floor, sounding.ground)
    if sounding.cover == :living_coral and sounding.ground - floor >= least_lagoon { return true }
  }

  false
}

// Coming in from the open sea, she would meet dry limestone before any living coral.
fn ends_in_dry_reef(side: [Sounding]) -> Bool {
  claim result == is_stranded_side(side)

  for sounding in reverse side {
    if sounding.cover == :living_coral { return false }
    if sounding.cover != :basalt and sounding.ground > 0 { return true }
  }

  false
}

// The column of a side where living coral stands highest, or the innermost of several.
pub fn living_crest(side: [Sounding]) -> Int? {
  claim if result is some(crest) {
    is_crest(side, crest)
  } else {
    every it in side { it.cover != :living_coral }
  }

  highest = try side.filter(it => it.cover == :living_coral).max_by(it => it.ground)
  side.find_where(it => it.cover == :living_coral and it.ground == highest.ground)
}

fn has_lagoon(side: [Sounding]) -> Bool {
  claim result == is_lagoon_side(side)

  var floor = (side.first() else return false).ground
  for at, sounding in side {
    invariant every inside in 0..at { floor <= side[inside].ground }

    floor = min(floor, sounding.ground)
    if sounding.cover == :living_coral and sounding.ground - floor >= least_lagoon { return true }
  }

  false
}
