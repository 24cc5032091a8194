// When the traveler can see a site, and which way she should go if she can't.
import ../geology/strata { meter }
import ../voyage/pose { Pose }
import ../voyage/voyage { Course, deepest_dive, turn_between }
import ./sites { Site }

// These are a little over half of one press of the helm, so she can't step over a site.
const bearing_slack = 18.0
const depth_slack = 1.4

// The best view is from a little above and to the left, since she looks along the slope.
pub fn viewpoint(site: Site) -> Course {
  depth = F64(site.depth) / F64(meter)
  above = if site.feature == :summit { depth * 0.4 } else { depth - min(depth * 0.55, 130.0) }
  Course {
    island: site.spot.island,
    bearing: F64(site.spot.bearing()) + 7.0,
    depth: above.round().clamp(12.0, deepest_dive),
    is_in_lagoon: site.feature == :lagoon,
  }
}

// This is empty just when the site is in sight.
pub fn directions(site: Site, pose: Pose) -> List<Text> {
  goal = viewpoint(site)
  turn = turn_between(pose.bearing, goal.bearing)
  sinking = (goal.depth + 15.0) / (pose.depth + 15.0)
  var ways = List<Text>()
  if turn > bearing_slack { ways.push("circle left") }
  if turn < -bearing_slack { ways.push("circle right") }
  if sinking > depth_slack or pose.depth < 9.0 { ways.push("dive") }
  if sinking < 1.0 / depth_slack { ways.push("rise") }
  ways
}
