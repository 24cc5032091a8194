// What an island is called. That depends only on what a survey finds, and never on its age alone.
import ./island { Island, Sounding, Survey, is_sounding_of, side_count }
import ./side { Side }
import ./strata { Column, meter }
import ./volcano { last_eruption }

part stage_specs, stage_proofs

pub table Stage | label: Str       | description: Str {
  erupting      | "Active volcano" | "Lava is still building it, and buries any coral that settles."
  bare          | "Bare volcano"   | "The fires are out, and no coral is growing on its shores."
  fringing_reef | "Fringing reef"  | "The fires are out. As it begins to sink, coral takes hold along the shore."
  barrier_reef  | "Barrier reef"   | "The reef grows upward as the shore sinks away, and a lagoon opens between them."
  last_peak     | "Last peak"      | "Only the summit still stands in the lagoon."
  atoll         | "Atoll"          | "The volcano has gone under. A ring of living coral remembers its outline."
  stranded_reef | "Stranded reef"  | "The sea has fallen, and left the old reef standing dry."
  bank          | "Coral bank"     | "Some coral still lives, but it makes no whole ring round a lagoon."
  drowned       | "Drowned island" | "The water grew too cold for coral, and the dead reef sank with its volcano."
}

// A lagoon's floor lies at least this far below its reef.
const least_lagoon = 10 * meter

// A volcano that's lower than this is down to its last peak.
const last_peak_height = 350 * meter

pub fn stage_of(survey: Survey) -> Stage {
  spec is_quiet = survey.step > last_eruption
  claim (result == :atoll) == (is_quiet and is_atoll(survey) and not is_stranded(survey))
  claim (result == :stranded_reef)
    == (is_quiet and (is_stranded(survey) or (is_dry_limestone(survey) and not is_atoll(survey))))
  claim (result == :erupting) == not is_quiet

  // An island that still has a peak is named by its lagoons, and then by its height.
  spec is_high = is_quiet and has_peak(survey) and not is_stranded(survey)
  spec has_reef = is_high and not is_lifeless(survey)
  spec lagoons = survey.sides.count(side => is_lagoon_side(side))
  spec is_low = every side in survey.sides {
    every it in side { it.rock < 350 * 100 }
  }

  claim (result == :bare) == (is_high and is_lifeless(survey))
  claim (result == :fringing_reef) == (has_reef and lagoons < 6)
  claim (result == :barrier_reef) == (has_reef and lagoons >= 6 and not is_low)
  claim (result == :last_peak) == (has_reef and lagoons >= 6 and is_low)

  // One with no land at all is named by whether any coral lives.
  spec is_sunken = is_quiet and not has_peak(survey) and not has_land(survey)
  claim (result == :bank) == (is_sunken and not is_lifeless(survey) and not is_atoll(survey))
  claim (result == :drowned) == (is_sunken and is_lifeless(survey))

  if survey.step <= last_eruption { return :erupting }
  has_living_reef = survey.sides.any(side => side.any(it => it.cover == :living_coral))
  stranded_sides = survey.sides.count(side => ends_in_dry_reef(side))
  if stranded_sides * 2 >= side_count or (stranded_sides > 0 and not has_living_reef) {
    return :stranded_reef
  }

  if survey.sides.any(side => side.any(it => it.rock > 0)) {
    if not has_living_reef { return :bare }
    if survey.sides.count(side => has_lagoon(side)) * 2 < side_count { return :fringing_reef }

    return if survey.summit() < last_peak_height { :last_peak } else { :barrier_reef }
  }

  if survey.sides.size == side_count and survey.sides.all(side => rings_the_middle(side)) {
    return :atoll
  }

  if survey.sides.any(side => side.any(it => it.ground > 0)) { return :stranded_reef }
  if has_living_reef { :bank } else { :drowned }
}

// Coming in from the open sea, she would meet dry limestone before any living coral.
fn ends_in_dry_reef(side: [Sounding]) -> Bool {
  claim result == is_stranded_side(side)

  for sounding in reverse side {
    if sounding.cover == :living_coral { return false }
    if sounding.cover != :basalt and sounding.ground > 0 { return true }
  }

  false
}

fn has_lagoon(side: [Sounding]) -> Bool {
  claim result == is_lagoon_side(side)

  var floor = (side.first() else return false).ground
  for at, sounding in side {
    invariant every inside in 0..at { floor <= side[inside].ground }

    floor = min(floor, sounding.ground)
    if sounding.cover == :living_coral and sounding.ground - floor >= least_lagoon { return true }
  }

  false
}

fn rings_the_middle(side: [Sounding]) -> Bool {
  claim result == is_ringed(side)

  var floor = 0
  for at, sounding in side {
    invariant floor == 0 or any inside in 0..at { side[inside].ground == floor }
    invariant every inside in 0..at { floor <= side[inside].ground < 0 }

    if sounding.ground >= 0 { return false }
    floor = min(floor, sounding.ground)
    if sounding.cover == :living_coral and sounding.ground - floor >= least_lagoon { return true }
  }

  false
}
