import ../geology/chain { each_island, simulate_chain, volcanoes }
import ./wording { details_of, kind_of, summary, water_at }

fn drill_at(name: Str, bearing: Int, distance: Int) -> Core {
  island = volcanoes.find_where(it => it.name == name) else panic("there's no such island")
  drill(simulate_chain(), Spot { island, side: bearing / 30, column: distance / 50 })
}

fn told(core: Core) -> List<Text> {
  core.entries.map(entry => "{kind_of(entry, core)}: {details_of(entry)}")
}

test "Garland's living reef has the 253 layers of its story, and 61 gaps" {
  core = drill_at("Garland", 180, 3150)
  expect summary(core) == "823.61 m thick, with 25 layers of coral and 228 of sand."
  expect core.entries.size == 253 + 61
  expect told(core)[..3] == [
    "Living coral: Today · 10.59 m thick, begun in 11.09 m of water",
    "Dry: 10,000 to 90,000 years ago",
    "Old coral: 100,000 years ago · 10.60 m thick, begun in 11.10 m of water",
  ]
  expect told(core).last() == "Dry: 5.71 to 6.19 million years ago"
}

test "Two Shores' drowned terrace has just six entries" {
  core = drill_at("Two Shores", 120, 4650)
  expect summary(core) == "36.35 m thick, with 3 layers of coral and 0 of sand."
  expect told(core) == [
    "Too deep: Today to 2 million years ago",
    "Old coral: 2.01 million years ago · 6.08 m thick, begun in 45.18 m of water",
    "Dry: 2.02 to 2.06 million years ago",
    "Old coral: 2.07 million years ago · 14.84 m thick, begun in 15.34 m of water",
    "Dry: 2.08 million years ago",
    "Old coral: 2.09 million years ago · 15.43 m thick, begun in 15.93 m of water",
  ]
}

test "The Sleeper's middle has a layer of one centimeter, and a gap for each change of reason" {
  core = drill_at("The Sleeper", 0, 0)
  expect summary(core) == "422.34 m thick, with 0 layers of coral and 226 of sand."
  expect told(core)[..3] == [
    "Too deep: Today to 1.71 million years ago",
    "Sunlit, but nothing grew: 1.72 million years ago",
    "Too deep: 1.73 to 2.01 million years ago",
  ]
  expect told(core)
    .has("Lagoon sand: 2.44 million years ago · 0.01 m thick, begun in 7.59 m of water")
  expect core.entries.size == 304 and core.entries.sum(it => it.oldest - it.youngest + 1) == 1310
}

test "bare rock still has its gaps, and an erupting volcano has no entries" {
  peak = drill_at("Two Shores", 0, 0)
  expect summary(peak) == "Bare volcano rock. 0.00 m thick, with 0 layers of coral and 0 of sand."
  expect told(peak) == ["Dry: Today to 2.09 million years ago"]
  foot = drill_at("High Fern", 0, 6350)
  expect summary(foot) == summary(peak) and told(foot) == ["Too deep: Today to 590,000 years ago"]
  expect told(drill_at("Kindling", 0, 0)) == []
}

test "ground that's exactly level with the sea, or exactly 50 m down, is sunlit" {
  (name, distance, ago, depth) = each(("Garland", 0, 38, 0), ("Last Tooth", 4400, 391, 5000))
  core = drill_at(name, 0, distance)
  expect core.water[ago] == depth
  expect core.entries.has(Entry { youngest: ago, oldest: ago, content: :gap(:sunlit) })
}

test "a moment before a core's first is in the eruptions, or before the island" {
  core = drill_at("Two Shores", 120, 4650)
  expect [0, 200, 201, 209, 210, 240, 241].map(ago => core.record_at(ago))
    == [:entry(0), :entry(0), :entry(1), :entry(5), :erupting, :erupting, :unformed]
}

test "the water is said to be before a layer in just the moments that have one, coral or sand" {
  islands = simulate_chain()
  island = each_island()
  (core, age) = (drill(islands, Spot { island, side: 6, column: 63 }), volcanoes[island].age)
  layers = islands[island].sides[6].columns[63].layers
  for ago in 0..age - 30 {
    expect water_at(core, ago)?.ends_with(" m deep before this layer.")
      == layers.any(layer => layer.step == age - ago)
  }

  expect water_at(core, age - 30) is none and water_at(core, age + 1) is none
}

test "on a whole side of each island, every moment of every core agrees with that moment's survey" {
  set_time_limit(120s)
  islands = simulate_chain()
  island = each_island()
  (side, age) = (island * 5 % 12, Int(volcanoes[island].age))
  columns = islands[island].sides[side].columns
  cores = List.filled_by(128, column => drill(islands, Spot { island, side, column }))
  for i, core in cores {
    expect layers_in(core.entries) == columns[i].layers.reversed()
    expect core.entries.sum(it => it.oldest - it.youngest + 1) == age - 30
  }

  for ago in 0..age - 30 {
    for i, sounding in islands[island].survey(age - ago).sides[side] {
      :entry(at) = cores[i].record_at(ago) else panic("each moment has an entry")
      (entry, depth) = (cores[i].entries[at], cores[i].water[ago])
      expect entry.youngest <= ago <= entry.oldest
      match entry.content {
        :layer(layer) => expect sounding.ground == layer.top - layer.base - depth
        :gap(reason) => {
          expect sounding.ground == -depth and sounding.cover != :living_coral
          expect (reason == :dry, reason == :too_deep)
            == (sounding.ground > 0, sounding.ground < -5000)
        }
      }
    }
  }
}
