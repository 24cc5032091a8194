// The places that are worth finding. They're picked out of each survey, and not placed by hand.
import ../cores/spot { Spot }
import ../geology/chain { IslandNumber }
import ../geology/island { Sounding, Survey, spoke_count }
import ../geology/stage { Stage, living_crest, stage_of }
import ../geology/strata { meter, sunlit_depth }

pub table Feature | title: Str        | lure: Str {
  lava            | "Pillow lava"     | "Something is hissing"
  reef            | "Living reef"     | "Bright fish are gathering"
  lagoon          | "Lagoon"          | "Warm water spills over the reef"
  terrace         | "Drowned terrace" | "The lead line finds a ledge"
  lower_terrace   | "Older terrace"   | "The lead line finds a deep ledge"
  summit          | "Drowned summit"  | "There's a vast pale shape"
}

// A terrace is at least this many columns of level, dead reef, and no deeper than she can see.
const terrace_columns = 4
const deepest_terrace = 1100 * meter

pub data Site {
  key id: Text,
  feature: Feature,
  island: IslandNumber,
  spoke: Int,
  column: Int,
  depth: Int,
}

pub fn Site.bearing(self) -> F64 { 360.0 * F64(@spoke) / F64(spoke_count) }

pub fn Site.spot(self) -> Spot { Spot { island: @island, spoke: @spoke, column: @column } }

pub fn sites_of(island: IslandNumber, survey: Survey) -> List<Site> {
  stage = stage_of(survey)
  Feature.all.filter_map(feature => {
    // Each kind is sought on a different side, which gives her a reason to go round.
    spoke = (6 + island * 5 + Int(feature) * 4 + Int(feature) / 4 * 2) % spoke_count
    column = try locate(feature, stage, survey.spokes[spoke])
    depth = -survey.spokes[spoke][column].ground
    Site { id: "{island}-{feature.name}", feature, island, spoke, column, depth }
  })
}

fn locate(feature: Feature, stage: Stage, spoke: [Sounding]) -> Int? {
  match (feature, stage) {
    (:lava, :erupting) => spoke.find_where(it => it.ground < -50 * meter)
    (:reef, :fringing_reef | :atoll) => living_crest(spoke)
    (:lagoon, :barrier_reef | :almost_atoll | :atoll) =>
      spoke[..try living_crest(spoke)].find_last_where(it => it.cover == :sand)
    (:summit, :drowned) => spoke.find(try spoke.max_by(it => it.ground))
    (_, :drowned) => none
    (:terrace, _) => terraces(spoke).get(0)
    (:lower_terrace, _) => terraces(spoke).get(1)
    else => none
  }
}

// The middle column of each terrace, from the shallowest down.
fn terraces(spoke: [Sounding]) -> List<Int> {
  var found = List<Int>(), start = 0
  while start < spoke.size {
    level = spoke[start].ground
    width = spoke[start..].find_where(
      it => it.cover != :dead_coral or (it.ground - level).abs() > 3 * meter
    ) else (spoke.size - start)
    if width >= terrace_columns and sunlit_depth < -level <= deepest_terrace {
      found.push(start + width / 2)
    }

    start += max(width, 1)
  }

  found
}
