// The view is two pictures that meet at the waterline. One lens is high up, so that a ring looks
// like a ring, and the other is in the water. They face the same way, so the halves of an island
// line up.
import ../voyage/pose { Pose }
import ../blend { mix, ramp }

// The islands are drawn far closer together than they are, so that the next ones can be seen.
pub const island_spacing = 19_000.0

// The waves carry the waterline up to this many pixels either way.
pub const swell = 14.0

pub data Point { x: F64, y: F64, height: F64 }

// Where a point falls on the screen, how far ahead it is, and how many pixels a meter is there.
pub data Projected { x: F64, y: F64, distance: F64, scale: F64 }

pub data Lens { eye: Point, ahead_x: F64, ahead_y: F64, focal: F64, center: F64, horizon: F64 }

pub data Camera {
  pose: Pose,
  immersion: F64,  // From 0 at the surface to 1 when the view is all water.
  width: F64,
  height: F64,
  waterline: F64,
  above: Lens,
  below: Lens,
  visibility: F64,  // How far she can see under water.
}

pub fn Camera.new(pose: Pose, width: F64, height: F64) -> Camera {
  angle = (pose.bearing + pose.glance).to_radians()
  under = ramp(pose.depth, 0.0, 9.0)
  focal = min(width * 1.15, max(height * 1.36, width * 0.6))
  waterline = mix(height * 0.54, -2.0 * swell, under)
  above = Lens {
    eye: point_at(pose.along, pose.bearing, pose.range, pose.range * 0.13),
    ahead_x: -angle.sin(),
    ahead_y: -angle.cos(),
    focal,
    center: width / 2.0,
    horizon: waterline - 0.228 * focal,
  }

  below = Lens {
    ..above,
    eye: Point { ..above.eye, height: stretched(-pose.depth) - 2.0 },
    horizon: mix(height * 0.54, height * mix(0.42, 0.3, ramp(pose.depth, 10.0, 100.0)), under),
  }

  visibility = mix(15_000.0, 2500.0 + min(pose.depth, 300.0) * 12.0, under)
  Camera {
    pose,
    immersion: under,
    width,
    height,
    waterline,
    above,
    below,
    visibility: max(visibility, pose.range * 2.1 * ramp(pose.glance, 30.0, 0.0)),
  }
}

// How large to draw the traveler and the animals on this screen.
pub fn Camera.zoom(self) -> F64 { 0.3 + @above.focal / 1600.0 }

// About how many pixels she has moved to her right, for things that slide past close by.
pub fn Camera.travel(self) -> F64 { @pose.along * 2400.0 - (@pose.bearing - @pose.glance) * 14.0 }

// The height at which something is drawn. Everything is stretched upward, and the shallows most of
// all, or a lagoon would be too thin to see.
pub fn stretched(height: F64) -> F64 {
  if height >= 0.0 {
    height * 1.5 + 160.0 * height / (height + 250.0)
  } else {
    height * 1.2 + 190.0 * height / (60.0 - height)
  }
}

pub fn point_at(along: F64, bearing: F64, range: F64, height: F64) -> Point {
  angle = bearing.to_radians()
  Point { x: range * angle.sin(), y: along * island_spacing + range * angle.cos(), height }
}

// This is none for a point that's behind the lens.
pub fn Lens.project(self, point: Point) -> Projected? {
  (east, north) = (point.x - @eye.x, point.y - @eye.y)
  distance = east * @ahead_x + north * @ahead_y
  if distance < 10.0 { return none }
  scale = @focal / distance
  x = @center + (east * @ahead_y - north * @ahead_x) * scale
  Projected { x, y: @horizon + (@eye.height - point.height) * scale, distance, scale }
}

// How much of something shows through this much water or air.
pub inline fn clarity(distance: F64, visibility: F64) -> F64 {
  left = 1.0 - distance * (1.0 / visibility)
  if left > 0.0 { left } else { 0.0 }
}

test "both lenses put the island's middle in the middle, and east on the right when facing north" {
  camera = Camera(Pose { bearing: 180.0 }, 1000.0, 800.0)
  lens = each(camera.above, camera.below)
  expect lens.project(Point { x: 0.0, y: 0.0, height: 0.0 }) is some(middle)
    and middle.x.is_near(500.0, 0.01)
  expect lens.project(Point { x: 900.0, y: 0.0, height: 0.0 }) is some(east) and east.x > 600.0
}
