// Where the ground is drawn on a core's curve, in percent of the way down the picture.
//
// The sunlit band always has the same share. What's above and below it is squeezed to fit.
import ../blend { mix }
import ../geology/strata { meter, sunlit_depth }

pub const surface_percent = 30.0
pub const sunlit_percent = 58.0

// This keeps the curve off the picture's edges.
const margin = 3.0

// The height at the picture's top and the depth at its bottom, in whole hundreds of meters.
pub data WaterScale { highest: Int, deepest: Int }

pub fn scale_for(water: [Int]) -> WaterScale {
  claim result.highest > 0 and result.deepest > 5000
  claim every depth in water { -result.highest <= depth <= result.deepest }

  var highest = 100 * meter, deepest = 200 * meter
  for depth in water {
    (highest, deepest) = (max(highest, -depth), max(deepest, depth))
  }

  WaterScale { highest: rounded_up(highest), deepest: rounded_up(deepest) }
}

fn rounded_up(height: Int) -> Int { height.ceil_div(100 * meter) * 100 * meter }

pub fn WaterScale.percent(self, depth: Int) -> F64 {
  if depth < 0 {
    return mix(surface_percent, margin, F64(-depth) / F64(@highest))
  }

  if depth <= sunlit_depth {
    return mix(surface_percent, sunlit_percent, F64(depth) / F64(sunlit_depth))
  }

  mix(sunlit_percent, 100.0 - margin, F64(depth - sunlit_depth) / F64(@deepest - sunlit_depth))
}

test "the sunlit band is as tall over ground that's 1,000 m down as over a reef" {
  scale = scale_for([-11_103, each(1109, 100_000)])
  expect [0, 2500, 5000].map(depth => scale.percent(depth)) == [30.0, 44.0, 58.0]
  expect scale.highest == 20_000 and scale.percent(-20_000) == 3.0
  expect scale.percent(scale.deepest) == 97.0
}
