// How the traveler moves. Her orders change only her course, and she then eases toward it, so any
// order can interrupt any other.
import ../blend { mix, ramp }
import ../geology/chain { IslandNumber, island_count }
import ../geology/relief { Relief }
import ./pose { Pose, anchorage, sea_lane }

pub const deepest_dive = 1000.0
const deepest_in_lagoon = 24.0
const depth_stops = [0.0, 12.0, 30.0, 60.0, 120.0, 200.0, 300.0, 450.0, 600.0, 800.0, deepest_dive]

// She keeps this many meters off the rock and the reef.
const clearance = 260.0

pub data Course {
  island: IslandNumber = 0,
  bearing: F64 = sea_lane,
  depth: F64 = 0.0,
  is_in_lagoon: Bool = false,
}

pub type Voyage {
  pub readonly pose: Pose,
  pub readonly course: Course,
  ground_step: Int? = none,  // The moment whose ground she last steered by.
}

pub fn Voyage.new(island: IslandNumber) -> Voyage {
  Voyage { pose: Pose { along: F64(island) }, course: Course { island } }
}

// It's put this way round so that even a place that isn't a number can't count as an arrival.
pub fn Voyage.is_sailing(self) -> Bool { not ((@pose.along - F64(@course.island)).abs() <= 0.02) }

pub fn Voyage.nearest_island(self) -> IslandNumber {
  @pose.along.round().to_int_clamped(0, island_count - 1)
}

pub fn Voyage.set_course(edit self, course: Course) { @course = course }

// A clockwise turn takes her to her left. A held key can't send her course far ahead of her.
pub fn Voyage.circle(edit self, degrees: F64) {
  if @is_sailing() { return }
  ahead = turn_between(@pose.bearing, @course.bearing) + degrees
  @course.bearing = @pose.bearing + ahead.clamp(-120.0, 120.0)
}

// Surfacing takes her out of a lagoon, and so does a dive that's too deep for it.
pub fn Voyage.dive_to(edit self, depth: F64) {
  @course.depth = depth.clamp(0.0, deepest_dive)
  if not 0.0 < @course.depth <= deepest_in_lagoon { @course.is_in_lagoon = false }
}

pub fn Voyage.dive(edit self) {
  @dive_to(depth_stops.first_where(stop => stop > @course.depth) else deepest_dive)
}

pub fn Voyage.rise(edit self) {
  @dive_to(depth_stops.last_where(stop => stop < @course.depth) else 0.0)
}

// The shorter way round from one bearing to another, in degrees clockwise. Bearings aren't wrapped
// at 360, so two can only be compared by this.
pub fn turn_between(from: F64, to: F64) -> F64 { (to - from + 180.0).floor_mod(360.0) - 180.0 }

// `relief` is that of the nearest island, at the moment that's shown.
pub fn Voyage.advance(edit self, seconds: F64, relief: Relief) {
  claim identical(@course, old @course)

  @escape_new_ground(relief)
  goal = @next_goal(relief)
  before = @pose
  @pose = Pose {
    along: approach(
      @pose.along,
      goal.along,
      seconds,
      rate: 2.0,
      slowest: 0.02,
      fastest: @sailing_speed(),
    ),
    bearing: approach(
      @pose.bearing,
      goal.bearing,
      seconds,
      rate: 6.0,
      slowest: 2.0,
      fastest: 130.0,
    ),
    range: approach(@pose.range, goal.range, seconds, rate: 3.5, slowest: 60.0, fastest: 6000.0),
    depth: approach(
      @pose.depth,
      goal.depth,
      seconds,
      rate: 4.0,
      slowest: 2.0,
      fastest: 8.0 + 2.5 * @pose.depth,
    ),
    glance: approach(@pose.glance, goal.glance, seconds, rate: 3.0, slowest: 3.0, fastest: 90.0),
  }

  @fend_off(before, relief)
}

// When an island is wound to another moment, a lagoon can turn into a mountain between two frames.
// So unless she's well clear of the new ground, she's out at the anchorage at once.
fn Voyage.escape_new_ground(edit self, relief: Relief) {
  if @ground_step == relief.step { return }
  @ground_step = relief.step
  if @pose.range < least_range(@pose, relief) { @pose.range = anchorage }
}

// Outside the rim, she comes no closer to the island's middle than this.
fn least_range(pose: Pose, relief: Relief) -> F64 {
  relief.flank(pose.bearing.to_radians(), pose.depth) + clearance - 10.0
}

// No island is round, so circling one at a steady range would run her into it.
fn Voyage.fend_off(edit self, before: Pose, relief: Relief) {
  angle = @pose.bearing.to_radians()
  rim_before = relief.rim(before.bearing.to_radians())
  if before.range < rim_before {
    @pose.range += relief.rim(angle) - rim_before
  } else if @pose.depth > 0.0 {
    @pose.range = max(@pose.range, least_range(@pose, relief))
  }
}

// She can only cross a reef or leave an island at the surface, so those take more than one leg.
fn Voyage.next_goal(self, relief: Relief) -> Pose {
  bearing = @pose.bearing
    + turn_between(@pose.bearing, if @is_sailing() { sea_lane } else { @course.bearing })
  afloat = Pose { along: F64(@course.island), bearing: bearing.round_to(6) }
  angle = @pose.bearing.to_radians()
  rim = relief.rim(angle)
  is_diving = @course.depth > 0.0 and not @is_sailing()
  wants_lagoon = is_diving and @course.is_in_lagoon
  if wants_lagoon != (@pose.range < rim) and @pose.depth > 0.0 {
    return Pose { ..afloat, range: @pose.range }
  }

  if not is_diving { return afloat }

  if wants_lagoon {
    inside = Pose { ..afloat, range: rim - 640.0 }
    return if @pose.range > rim - 500.0 {
      inside
    } else {
      Pose { ..inside, depth: @course.depth, glance: 118.0 }
    }
  }

  // She stands further off as she goes deeper, and waits for that before she sinks into the slope.
  flank = relief.flank(angle, min(@course.depth, @pose.depth + 200.0))
  close = max(flank, relief.flank(angle, @pose.depth)) + 290.0 + 2.8 * min(@pose.depth, 220.0)

  // Above a drowned island she backs away and faces it, to take in the whole summit.
  overhead = ramp(-relief.at(angle, rim).height - @pose.depth, 0.0, 120.0)
  has_room = @pose.range > relief.flank(angle, @pose.depth) + clearance
  Pose {
    ..afloat,
    range: mix(anchorage, close + 3000.0 * overhead, ramp(@course.depth, 0.0, 12.0)),

    // Once she's close, she looks along the slope, which shows its steps against the open water.
    glance: 42.0 * ramp(@pose.range - close, 1500.0, 300.0) * (1.0 - overhead),
    depth: if has_room { @course.depth } else { min(@course.depth, @pose.depth) },
  }
}

// She gathers way only once she's out in the sea lane, which passes clear of every island.
fn Voyage.sailing_speed(self) -> F64 {
  if not @is_sailing() { return 1.0 }
  in_lane = ramp(turn_between(@pose.bearing, sea_lane).abs(), 25.0, 0.0)
  offshore = ramp(@pose.range, anchorage - 1500.0, anchorage) * ramp(@pose.depth, 9.0, 0.0)
  in_lane * offshore * (0.16 + 0.2 * (@pose.along - F64(@course.island)).abs())
}

// Closes `rate` times the gap each second, within limits on the speed, and stops just at the goal.
fn approach(value: F64, goal: F64, seconds: F64, rate: F64, slowest: F64, fastest: F64) -> F64 {
  gap = goal - value
  stride = min(gap.abs() * rate + slowest, fastest) * seconds
  if gap.abs() <= stride { goal } else { value + stride * gap.sign() }
}
