import ../geology/chain { volcanoes }
import ../geology/island { Island }
import ../voyage/pose { Pose }
import ./camera { Camera }

test "a lens is lifted by the island that it's in, and left alone in open water" {
  grounds = [6, 0, 6].map(island => Terrain(Island(volcanoes[island]).today(), Grain(), 129, 0.0))
  terrains = grounds.map(it => some(it))
  bearing = each(0.0, 90.0, 180.0)

  // Only the middle one of these islands has land.
  for along in [0.0, 1.0, 2.0] {
    near = Camera(Pose { along, bearing, range: 1000.0, depth: 30.0 }, 1000.0, 640.0).below
    far = Camera(Pose { along, bearing, depth: 1000.0 }, 1000.0, 640.0).below
    expect clear_of_ground(far, terrains) == far
    if along == 1.0 {
      land = grounds[1].height_at(grounds[1].place(near.eye.x, near.eye.y - 19_000.0))
      expect land > 500.0 and clear_of_ground(near, terrains).eye.height == land + 20.0
    } else {
      expect clear_of_ground(near, terrains) == near
    }
  }
}
