// Where the traveler is, and which way she's looking.

// How far out the canoe lies, and on which side it passes each island. From there, the rest of the
// chain shows on the horizon.
pub const anchorage = 8200.0
pub const sea_lane = 146.0

pub data Pose {
  along: F64 = 0.0,         // 0 at the first island, 1 at the second, and so on.
  bearing: F64 = sea_lane,  // Degrees clockwise from north, as seen from the island.
  range: F64 = anchorage,   // Meters from the island's middle.
  depth: F64 = 0.0,         // Meters under the surface.
  glance: F64 = 0.0,        // Degrees that she has turned right from facing the island's middle.
}
