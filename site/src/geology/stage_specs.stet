// What the words in the naming rules mean, for the claims in stage.stet. Some of these look like
// the code that they check. They're kept apart from it, so that one slip can't change both.
part of stage

// The brief's rule. No volcano is above water, and whichever way you swim from the middle, you
// cross open water and come to living reef that stands 10 m or more above some ground on the way.
spec fn is_atoll(survey: Survey) -> Bool {
  survey.sides.size == 12 and every side in survey.sides {
    (every sounding in side { sounding.rock <= 0 }) and is_ringed(side)
  }
}

spec fn is_ringed(side: [Sounding]) -> Bool {
  any reef in 0..side.size {
    side[reef].cover == :living_coral
      and (any floor in 0..=reef { side[reef].ground >= side[floor].ground + 1000 })
      and every inside in 0..=reef { side[inside].ground < 0 }
  }
}

// Half of its sides are stranded, or one is and no coral lives anywhere.
spec fn is_stranded(survey: Survey) -> Bool {
  stranded = survey.sides.count(side => is_stranded_side(side))
  stranded >= 6 or (stranded >= 1 and is_lifeless(survey))
}

spec fn is_lifeless(survey: Survey) -> Bool {
  every side in survey.sides {
    every it in side { it.cover != :living_coral }
  }
}

// Old coral or lagoon sand stands above the sea, with no living coral seaward of it.
spec fn is_stranded_side(side: [Sounding]) -> Bool {
  any dry in 0..side.size {
    side[dry].cover is :dead_coral | :sand
      and side[dry].ground > 0
      and every seaward in dry + 1..side.size { side[seaward].cover != :living_coral }
  }
}

// There's land, and none of it is volcano.
spec fn is_dry_limestone(survey: Survey) -> Bool { has_land(survey) and not has_peak(survey) }

spec fn has_land(survey: Survey) -> Bool {
  any side in survey.sides {
    any it in side { it.ground > 0 }
  }
}

spec fn has_peak(survey: Survey) -> Bool {
  any side in survey.sides {
    any it in side { it.rock > 0 }
  }
}

// Any of its living coral stands 10 m or more above some ground that's nearer the middle.
spec fn is_lagoon_side(side: [Sounding]) -> Bool {
  any reef in 0..side.size {
    side[reef].cover == :living_coral
      and any floor in 0..reef { side[reef].ground >= side[floor].ground + 1000 }
  }
}
