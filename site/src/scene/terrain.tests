import ./camera { stretched }
import ../geology/chain { volcanoes }
import ../geology/island { Island }
import ../geology/stage { stage_of }

test "an atoll is drawn with nothing higher than its islets, and water in the middle" {
  terrain = Terrain(Island(volcanoes[4]).today(), Grain(), 129, 0.0)
  expect 0.0 < terrain.peak <= 34.0
  expect terrain.height_at(terrain.place(0.0, 0.0)).is_near(stretched(-42.0), 10.0)
}

test "a drowned island is drawn wholly under water" {
  expect Terrain(Island(volcanoes[6]).today(), Grain(), 129, 0.0).peak < stretched(-100.0)
}

test "coral is planted on a living reef, and not on lava or a drowned one" {
  has_coral = [0, 4, 6].map(island => {
    Terrain(Island(volcanoes[island]).today(), Grain(), 129, 0.0).growths
      .any(it => it.species == :coral)
  })

  expect has_coral == [false, true, false]
}

test "no atoll of the past is drawn with more than islets, and no drowned island with any land" {
  set_time_limit(120s)
  island = Island(volcanoes[each(4..7)])
  grain = Grain()
  for step in 0..=island.volcano.age by 10 {
    survey = island.survey(step)
    match stage_of(survey) {
      :atoll => expect Terrain(survey, grain, 129, 0.0).peak <= 34.0
      :drowned => expect Terrain(survey, grain, 129, 0.0).peak < 0.0
      else => {}
    }
  }
}

test "a stranded reef is pale or green in its shadows too" {
  set_time_limit(120s)
  island = Island(volcanoes[each(4, 5)])
  terrain = Terrain(island.survey(island.volcano.age - 2), Grain(), 352, 0.0)
  land = terrain.cells.filter(cell => cell.height > 0.0)
  expect land.size > 5000
  for cell in land {
    (red, green) = (Int(cell.from_above & 255), Int((cell.from_above >> 8) & 255))
    expect green >= 150 or (green >= 70 and green > red + 8)
  }
}
