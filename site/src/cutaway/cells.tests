import ../finds/sites { sites_of }
import ../geology/chain { each_island, volcanoes }
import ../geology/volcano { Volcano }

test "a cut through an atoll's lagoon meets air, water, ever older layers and then rock" {
  island = Island(volcanoes[4])
  site = sites_of(4, island.today())[1]
  cells = cut(island, frame_for(site.spot, island, :whole, 650), 650)[column_count]

  // The frame starts 1,300 m up, in rows of 9 m. The floor is 42 m down, and the summit 142 m.
  expect cells.find(:water) == 145 and cells.find_where(cell => cell is :layer(_)) == 150
  expect cells.find(:rock) == 161
  steps = cells.filter_map(cell => if cell is :layer(layer) { layer.step } else { none })
  expect steps.size == 11 and steps == steps.sorted().reversed()
}

test "the left of a frame is the far side of the island" {
  island = Island(volcanoes[1])
  frame = Frame { side: 8, first_place: -60, place_count: 120, top: 0, row_height: 1 }
  expect frame.column(island, 0) == island.sides[2].columns[59]
  expect frame.column(island, 119) == island.sides[8].columns[59]
}

test "a replay runs from birth to today, and slows down for the terrace's last coral in step 43" {
  island = Island(volcanoes[1])
  steps = replay_steps(sites_of(1, island.today())[2].spot, island)
  expect steps[..4] == [0, 10, 13, 14] and steps[steps.size - 6..] == [52, 53, 60, 70, 80, 90]
}

test "20,000 years ago, Two Shores' reef stands dry over a sea that's 120 m lower" {
  island = Island(volcanoes[2])
  site = sites_of(2, island.today())[0]
  cells = cut(island, frame_for(site.spot, island, :whole, 238), 238)

  // The frame starts 1,700 m over today's sea, so the sea begins in the first row past 1,820 / 9.
  expect cells[0].find(:water) == 203
  expect cells.any(column => column[..203].any(cell => cell is :layer(_)))
  expect cells.all(column => not column[..203].has(:water) and not column[203..].has(:air))
}

test "at every moment, each find's whole island fits in rows of 9 m, summit and all" {
  set_time_limit(120s)
  number = each_island()
  island = Island(volcanoes[number])
  for site in sites_of(number, island.today()) {
    for step in 0..=island.volcano.age {
      frame = frame_for(site.spot, island, :whole, step)
      expect frame.row_height == 900
      expect island.sides[site.spot.side].columns[0].rock_at(step) < frame.top
      expect frame.height_of(row_count - 1) < island.volcano.waterline(step) < frame.top
    }
  }
}

test "an island that has sunk further than any in the chain gets taller rows, and keeps its oldest reef" {
  island = Island(Volcano { ..volcanoes[6], age: 900, pace: 250 })
  spot = Spot { island: 6, side: 0, column: 0 }
  frame = frame_for(spot, island, :whole, 900)
  bases = island.sides[0].columns.filter_map(column => column.layers.first()?.base)
  expect frame.row_height > 900 and not bases.is_empty()
  expect bases.all(base => frame.height_of(row_count - 1) <= base)
  expect frame_for(spot, island, :whole, 100).row_height == frame.row_height
}
