// The places that are worth finding. They're picked out of each survey, and not placed by hand.
import ../geology/chain { IslandNumber }
import ../geology/island { Sounding, Survey, side_count }
import ../geology/spot { Spot }
import ../geology/stage { Stage, stage_of }
import ../geology/strata { meter, sunlit_depth }

pub table Feature | title: Str        | lure: Str {
  lava            | "Pillow lava"     | "Something is hissing"
  reef            | "Living reef"     | "Bright fish are gathering"
  lagoon          | "Lagoon"          | "Warm water spills over the reef"
  terrace         | "Drowned terrace" | "The lead line finds a ledge"
  lower_terrace   | "Older terrace"   | "The lead line finds a deep ledge"
  summit          | "Drowned summit"  | "There's a vast pale shape"
}

// A terrace is at least this many columns of level, dead reef, and no deeper than she can see.
const terrace_columns = 4
const deepest_terrace = 1100 * meter

pub data Site { key id: Text, feature: Feature, spot: Spot, depth: Int }

pub fn sites_of(island: IslandNumber, survey: Survey) -> List<Site> {
  stage = stage_of(survey)
  Feature.all.filter_map(feature => {
    // Each kind is sought on a different side, which gives her a reason to go round.
    side = (6 + island * 5 + Int(feature) * 4 + Int(feature) / 4 * 2) % side_count
    column = try locate(feature, stage, survey.sides[side])
    depth = -survey.sides[side][column].ground
    Site { id: "{island}-{feature.name}", feature, spot: Spot { island, side, column }, depth }
  })
}

fn locate(feature: Feature, stage: Stage, side: [Sounding]) -> Int? {
  match (feature, stage) {
    (:lava, :erupting) => side.find_where(it => it.ground < -50 * meter)
    (:reef, :fringing_reef | :atoll) => living_crest(side)
    (:lagoon, :barrier_reef | :last_peak | :atoll) =>
      side[..try living_crest(side)].find_last_where(it => it.cover == :sand)
    (:summit, :drowned) => side.find(try side.max_by(it => it.ground))
    (_, :drowned) => none
    (:terrace, _) => terraces(side).get(0)
    (:lower_terrace, _) => terraces(side).get(1)
    else => none
  }
}

// The column of a side where living coral stands highest, or the innermost of several.
fn living_crest(side: [Sounding]) -> Int? {
  claim if result is some(crest) {
    is_crest(side, crest)
  } else {
    every it in side { it.cover != :living_coral }
  }

  highest = try side.filter(it => it.cover == :living_coral).max_by(it => it.ground)
  side.find_where(it => it.cover == :living_coral and it.ground == highest.ground)
}

// No living coral is higher than this, and none nearer the middle is as high.
spec fn is_crest(side: [Sounding], crest: Int) -> Bool {
  0 <= crest < side.size and side[crest].cover == :living_coral and every i, other in side {
    if other.cover == :living_coral {
      other.ground < side[crest].ground or (other.ground == side[crest].ground and i >= crest)
    }
  }
}

// The middle column of each terrace, from the shallowest down.
fn terraces(side: [Sounding]) -> List<Int> {
  var found = List<Int>(), start = 0
  while start < side.size {
    level = side[start].ground
    width = side[start..].find_where(
      it => it.cover != :dead_coral or (it.ground - level).abs() > 3 * meter
    ) else (side.size - start)
    if width >= terrace_columns and sunlit_depth < -level <= deepest_terrace {
      found.push(start + width / 2)
    }

    start += max(width, 1)
  }

  found
}
