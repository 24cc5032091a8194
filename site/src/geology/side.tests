fn aged(age: Int) -> Volcano {
  Volcano { name: "Test", age, peak: 1200, radius: 3600, settling: 400, pace: 100 }
}

test "a volcano sinks by its own settling and pace" {
  expect aged(80).sunk(30) == 0

  // Fifty steps after the last eruption, that's half of 400 m, and 100 m for each million years.
  expect aged(80).sunk(80) == 250 * meter
  expect Volcano { ..aged(80), pace: 300 }.sunk(80) == 350 * meter
}

test "the waterline follows both the sinking and the ice ages" {
  expect aged(82).waterline(80) == (250 - 120) * meter
}

test "a volcano rises from under the sea to its full height, and has no coral while it erupts" {
  columns = simulate(aged(30), 100).columns
  expect columns[0].rock_at(0) == -600 * meter and columns[0].top == 1200 * meter
  expect columns.all(column => column.layers.is_empty())
}

test "coral grows fastest in bright, warm surf" {
  expect coral_growth(10 * meter, 0, 100) == 32 * meter
  expect coral_growth(3750, 0, 100) == 16 * meter
  expect coral_growth(10 * meter, 8, 100) == 8 * meter
  expect coral_growth(10 * meter, 0, 1000) == 16 * meter
  expect coral_growth(50 * meter, 0, 100) == 0
}

test "a reef keeps up with the sea long after its volcano has gone under" {
  volcano = aged(800)
  columns = simulate(volcano, 100).columns
  expect columns[0].rock_at(800) < volcano.waterline(800) - 200 * meter
  expect columns.map(column => column.top).max() == volcano.waterline(800) - low_tide
}

test "a reef drowns if its volcano sinks too fast, or its water turns cold" {
  volcano = each(Volcano { ..aged(200), pace: 3000 }, aged(1300))
  waterline = volcano.waterline(volcano.age)
  expect simulate(volcano, 100).columns.all(column => column.top < waterline - sunlit_depth)
}

test "the rock at any step is as a run that stopped there left it" {
  // These ages differ by whole rounds of seven ice ages, so each run has the same seas.
  columns = simulate(aged(450), 100).columns
  age = each(30, 100, 240)
  for i, then in simulate(aged(age), 100).columns {
    expect columns[i].rock_at(age) == (then.layers.first()?.base else then.top)
    expect columns[i].surface_at(age) == then.layers.last()
  }
}
