import ./chain { each_island, volcanoes }
import ./island { Island }

test "along a side, the relief is just what was surveyed" {
  survey = Island(volcanoes[2]).today()
  relief = Relief(survey)
  for side, soundings in survey.sides {
    for column, sounding in soundings {
      ground = relief.at(tau * F64(side) / 12.0, F64(column * 50))
      expect ground.height.is_near(F64(sounding.ground) / 100.0, 0.01)
    }
  }
}

test "beyond the flank at a depth, the ground never comes up to that depth again" {
  set_time_limit(120s)
  island = Island(volcanoes[each_island()])
  for step in 0..=island.volcano.age by 10 {
    relief = Relief(island.survey(step))
    for degrees in 0..360 by 23 {
      bearing = F64(degrees).to_radians()
      for depth in [0.0, 12.0, 30.0, 60.0, 120.0, 300.0, 800.0] {
        var distance = relief.flank(bearing, depth)
        while distance < reach {
          expect relief.at(bearing, distance).height <= -depth
          distance += 40.0
        }
      }
    }
  }
}
