// Fills in the ground between a survey's sides. Lengths here are in meters.
import math { tau }
import ./island { Cover, Sounding, Survey, side_count }
import ./strata { meter }
import ./side { column_count, column_meters }
import ../blend { mix, ramp }

// How far the simulated ground reaches from an island's middle.
pub const reach = F64((column_count - 1) * column_meters)

// The ground's height above the sea, and the shares of it that have each cover. The last two
// count only the columns that stand above the sea.
pub data Ground { height: F64, basalt: F64, living: F64, sand: F64, dry: F64, dry_basalt: F64 }

fn Ground.toward(self, other: Ground, share: F64) -> Ground {
  Ground {
    height: mix(@height, other.height, share),
    basalt: mix(@basalt, other.basalt, share),
    living: mix(@living, other.living, share),
    sand: mix(@sand, other.sand, share),
    dry: mix(@dry, other.dry, share),
    dry_basalt: mix(@dry_basalt, other.dry_basalt, share),
  }
}

// The rim is how far out the shore or the reef gives way to the long slope down. A column's crest
// is the height of the highest ground from there outward.
data Profile { grounds: List<Ground>, crests: List<F64>, rim: F64 }

pub type Relief { pub readonly step: Int, profiles: List<Profile> }

pub fn Relief.new(survey: Survey) -> Relief {
  Relief { step: survey.step, profiles: survey.sides.map(side => profile_of(side)) }
}

fn profile_of(side: [Sounding]) -> Profile {
  grounds = side.map(it => Ground {
    height: F64(it.ground) / F64(meter),
    basalt: share_of(it, :basalt),
    living: share_of(it, :living_coral),
    sand: share_of(it, :sand),
    dry: if it.ground > 0 { 1.0 } else { 0.0 },
    dry_basalt: if it.ground > 0 { share_of(it, :basalt) } else { 0.0 },
  })

  var crests = grounds.map(it => it.height)
  for i in reverse 1..crests.size { crests[i - 1] = max(crests[i - 1], crests[i]) }

  highest = side.map(it => min(it.ground, 0)).max() else 0
  rim = side.find_last_where(it => it.ground > highest - 25 * meter) else 0
  Profile { grounds, crests, rim: F64(max(rim, 10) * column_meters) }
}

fn share_of(sounding: Sounding, cover: Cover) -> F64 {
  if sounding.cover == cover { 1.0 } else { 0.0 }
}

// The column just inside a point, and how much the next one counts. `out` is 0 at the middle, and 1
// at the rim.
inline fn Profile.column_at(self, out: F64) -> (Int, F64) {
  place = out * @rim / F64(column_meters)
  inner = place.to_int_clamped(0, column_count - 2)
  (inner, place - F64(inner))
}

fn Profile.at(self, out: F64) -> Ground {
  (inner, share) = @column_at(out)
  @grounds[inner].toward(@grounds[inner + 1], share)
}

fn Profile.crest(self, out: F64) -> F64 {
  (inner, share) = @column_at(out)
  mix(@crests[inner], @crests[inner + 1], share)
}

// The bearing is in radians, clockwise from north. The two nearest sides are stretched until their
// rims meet, since plainly averaging them would make two low reefs out of one high one.
pub fn Relief.at(self, bearing: F64, distance: F64) -> Ground {
  (before, after, share) = sides_around(bearing)
  out = distance / mix(@profiles[before].rim, @profiles[after].rim, share)
  @profiles[before].at(out).toward(@profiles[after].at(out), share)
}

pub fn Relief.rim(self, bearing: F64) -> F64 {
  (before, after, share) = sides_around(bearing)
  mix(@profiles[before].rim, @profiles[after].rim, share)
}

// How far out the island's flank is at a depth, which takes in any old reef that stands off it.
// Above a drowned island, it's as far as the rim.
pub fn Relief.flank(self, bearing: F64, depth: F64) -> F64 {
  (before, after, share) = sides_around(bearing)
  rim = @rim(bearing)
  var inside = rim, outside = reach
  while outside - inside > 0.1 {
    middle = (inside + outside) / 2.0
    crest = mix(@profiles[before].crest(middle / rim), @profiles[after].crest(middle / rim), share)
    if crest > -depth { inside = middle } else { outside = middle }
  }

  outside
}

// The two sides that a bearing lies between, and how much the second one counts.
inline fn sides_around(bearing: F64) -> (Int, Int, F64) {
  turns = bearing / tau
  place = (turns - turns.floor()) * F64(side_count)
  side = place.to_int_clamped(0, side_count - 1)
  past = place - F64(side)
  (side, (side + 1) % side_count, mix(past, ramp(past, 0.0, 1.0), 0.4))
}
