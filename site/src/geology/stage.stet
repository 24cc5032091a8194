// What an island is called. That depends only on what a survey finds, and never on its age alone.
import ./island { Island, Sounding, Survey, spoke_count }
import ./strata { meter }
import ./volcano { last_eruption }

pub table Stage | label: Str       | description: Str {
  erupting      | "Active volcano" | "Lava is still building it, and buries any coral that settles."
  bare          | "Bare volcano"   | "The fires are out, and no coral is growing on its shores."
  fringing_reef | "Fringing reef"  | "The fires are out. As it begins to sink, coral takes hold along the shore."
  barrier_reef  | "Barrier reef"   | "The reef grows upward as the shore sinks away, and a lagoon opens between them."
  almost_atoll  | "Last peak"      | "Only the summit still stands in the lagoon."
  atoll         | "Atoll"          | "The volcano has gone under. A ring of living coral remembers its outline."
  raised_reef   | "Stranded reef"  | "The sea has fallen, and left the old reef standing dry."
  bank          | "Coral bank"     | "Some coral still lives, but it makes no whole ring round a lagoon."
  drowned       | "Drowned island" | "The water grew too cold for coral, and the dead reef sank with its volcano."
}

// A lagoon's floor lies at least this far below its reef.
const least_lagoon = 10 * meter

// A volcano that's lower than this is down to its last peak.
const last_peak = 350 * meter

pub fn stage_of(survey: Survey) -> Stage {
  spec is_quiet = survey.step > last_eruption
  claim (result == :atoll) == (is_quiet and is_atoll(survey) and not is_stranded(survey))
  claim (result == :raised_reef)
    == (is_quiet and (is_stranded(survey) or (is_dry_limestone(survey) and not is_atoll(survey))))

  if survey.step <= last_eruption { return :erupting }
  has_living_reef = survey.spokes.any(spoke => spoke.any(it => it.cover == :living_coral))
  stranded_sides = survey.spokes.count(spoke => ends_in_dry_reef(spoke))
  if stranded_sides * 2 >= spoke_count or (stranded_sides > 0 and not has_living_reef) {
    return :raised_reef
  }

  if survey.spokes.any(spoke => spoke.any(it => it.rock > 0)) {
    if not has_living_reef { return :bare }
    if survey.spokes.count(spoke => has_lagoon(spoke)) * 2 < spoke_count { return :fringing_reef }

    return if survey.summit() < last_peak { :almost_atoll } else { :barrier_reef }
  }

  if survey.spokes.size == spoke_count and survey.spokes.all(spoke => rings_the_middle(spoke)) {
    return :atoll
  }

  if survey.spokes.any(spoke => spoke.any(it => it.ground > 0)) { return :raised_reef }
  if has_living_reef { :bank } else { :drowned }
}

// The brief's rule. No volcano is above water, and whichever way you swim from the middle, you
// cross open water and come to living reef that stands 10 m or more above some ground on the way.
spec fn is_atoll(survey: Survey) -> Bool {
  survey.spokes.size == 12 and every spoke in survey.spokes {
    (every sounding in spoke { sounding.rock <= 0 }) and is_ringed(spoke)
  }
}

spec fn is_ringed(spoke: [Sounding]) -> Bool {
  any reef in 0..spoke.size {
    spoke[reef].cover == :living_coral
      and (any floor in 0..=reef { spoke[reef].ground >= spoke[floor].ground + 1000 })
      and every inside in 0..=reef { spoke[inside].ground < 0 }
  }
}

// Half of its sides are stranded, or one is and no coral lives anywhere.
spec fn is_stranded(survey: Survey) -> Bool {
  sides = survey.spokes.count(spoke => is_stranded_side(spoke))
  is_lifeless = every spoke in survey.spokes {
    every it in spoke { it.cover != :living_coral }
  }

  sides >= 6 or (sides >= 1 and is_lifeless)
}

// Old coral or lagoon sand stands above the sea, with no living coral seaward of it.
spec fn is_stranded_side(spoke: [Sounding]) -> Bool {
  any dry in 0..spoke.size {
    spoke[dry].cover is :dead_coral | :sand
      and spoke[dry].ground > 0
      and every seaward in dry + 1..spoke.size { spoke[seaward].cover != :living_coral }
  }
}

// There's land, and none of it is volcano.
spec fn is_dry_limestone(survey: Survey) -> Bool {
  (any spoke in survey.spokes {
    any it in spoke { it.ground > 0 }
  })
    and every spoke in survey.spokes {
      every it in spoke { it.rock <= 0 }
    }
}

// What would mislead the traveler, said of the simulated columns and not of their survey. At no
// moment is she told "atoll" while any rock is in the air, or while any side has no growing coral.
pub proof fn no_false_atoll(island: Island, step: Int) {
  claim if stage_of(island.survey(step)) == :atoll {
    every spoke in island.spokes {
      (every column in spoke.columns { column.rock_at(step) <= island.volcano.waterline(step) })
        and any column in spoke.columns {
          any layer in column.layers { layer.step == step and layer.material == :coral }
        }
    }
  }
}

// That holds of today's rock as the simulation left it, with no looking up of its past.
pub proof fn no_false_atoll_today(island: Island) {
  claim if stage_of(island.today()) == :atoll {
    every spoke in island.spokes {
      every column in spoke.columns {
        (column.layers.first()?.base else column.top) <= island.volcano.sunk(island.volcano.age)
      }
    }
  }
}

// Nor is she told "bare" while any layer that had been laid by then stands above the sea.
pub proof fn no_false_bare(island: Island, step: Int) {
  claim if stage_of(island.survey(step)) == :bare {
    every spoke in island.spokes {
      every column in spoke.columns {
        every layer in column.layers {
          layer.step > step or layer.top <= island.volcano.waterline(step)
        }
      }
    }
  }
}

fn rings_the_middle(spoke: [Sounding]) -> Bool {
  claim result == is_ringed(spoke)

  var floor = 0
  for at, sounding in spoke {
    invariant floor == 0 or any inside in 0..at { spoke[inside].ground == floor }
    invariant every inside in 0..at { floor <= spoke[inside].ground < 0 }

    if sounding.ground >= 0 { return false }
    floor = min(floor, sounding.ground)
    if sounding.cover == :living_coral and sounding.ground - floor >= least_lagoon { return true }
  }

  false
}

// Coming in from the open sea, she would meet dry limestone before any living coral.
fn ends_in_dry_reef(spoke: [Sounding]) -> Bool {
  claim result == is_stranded_side(spoke)

  for sounding in reverse spoke {
    if sounding.cover == :living_coral { return false }
    if sounding.cover != :basalt and sounding.ground > 0 { return true }
  }

  false
}

// The column of a spoke where living coral stands highest.
pub fn living_crest(spoke: [Sounding]) -> Int? {
  highest = try spoke.filter(it => it.cover == :living_coral).max_by(it => it.ground)
  spoke.find_last_where(it => it == highest)
}

fn has_lagoon(spoke: [Sounding]) -> Bool {
  crest = living_crest(spoke) else return false
  spoke[..crest].any(it => spoke[crest].ground - it.ground >= least_lagoon)
}
