// Fills in the ground between a survey's spokes. Lengths in the scene are in meters.
import math { tau }
import ../geology/island { Cover, Sounding, Survey, spoke_count }
import ../geology/strata { meter }
import ../geology/transect { column_count, column_meters }
import ./blend { mix, ramp }

// How far the simulated ground reaches from an island's middle.
pub const reach = F64((column_count - 1) * column_meters)

// The ground's height above the sea, and the shares of it that have each cover.
pub data Ground { height: F64, basalt: F64, living: F64, sand: F64 }

fn Ground.toward(self, other: Ground, share: F64) -> Ground {
  Ground {
    height: mix(@height, other.height, share),
    basalt: mix(@basalt, other.basalt, share),
    living: mix(@living, other.living, share),
    sand: mix(@sand, other.sand, share),
  }
}

// The rim is how far out the shore or the reef gives way to the long slope down.
data Profile { grounds: List<Ground>, rim: F64 }

pub type Relief { profiles: List<Profile> }

pub fn Relief.new(survey: Survey) -> Relief {
  Relief { profiles: survey.spokes.map(spoke => profile_of(spoke)) }
}

fn profile_of(spoke: [Sounding]) -> Profile {
  grounds = spoke.map(it => Ground {
    height: F64(it.ground) / F64(meter),
    basalt: share_of(it, :basalt),
    living: share_of(it, :living_coral),
    sand: share_of(it, :sand),
  })

  highest = spoke.map(it => min(it.ground, 0)).max() else 0
  rim = spoke.find_last_where(it => it.ground > highest - 25 * meter) else 0
  Profile { grounds, rim: F64(max(rim, 10) * column_meters) }
}

fn share_of(sounding: Sounding, cover: Cover) -> F64 {
  if sounding.cover == cover { 1.0 } else { 0.0 }
}

fn Profile.at(self, distance: F64) -> Ground {
  place = distance / F64(column_meters)
  inner = place.to_int_clamped(0, column_count - 2)
  @grounds[inner].toward(@grounds[inner + 1], place - F64(inner))
}

// The bearing is in radians, clockwise from north. The two nearest spokes are stretched until their
// rims meet, since plainly averaging them would make two low reefs out of one high one.
pub fn Relief.at(self, bearing: F64, distance: F64) -> Ground {
  turns = bearing / tau
  place = (turns - turns.floor()) * F64(spoke_count)
  spoke = place.to_int_clamped(0, spoke_count - 1)
  before = @profiles[spoke]
  after = @profiles[(spoke + 1) % spoke_count]
  share = mix(place - F64(spoke), ramp(place - F64(spoke), 0.0, 1.0), 0.4)
  out = distance / mix(before.rim, after.rim, share)
  before.at(out * before.rim).toward(after.at(out * after.rim), share)
}

// The height at which something is drawn. Everything is stretched upward, and the shallows most of
// all, or a lagoon would be too thin to see.
pub fn stretched(height: F64) -> F64 {
  if height >= 0.0 {
    height * 1.5 + 160.0 * height / (height + 250.0)
  } else {
    height * 1.2 + 190.0 * height / (60.0 - height)
  }
}
