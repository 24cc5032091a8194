test "coral takes hold at 50 m, but not a centimeter deeper" {
  var column = Column(0)
  column.deposit(1, :coral, 300, 5001)
  expect column.layers.is_empty()
  column.deposit(1, :coral, 300, 5000)
  expect column.layers == [Layer { step: 1, material: :coral, base: 0, top: 300, waterline: 5000 }]
}

test "sand settles in the dark, and nothing settles in the air" {
  var column = Column(0)
  column.deposit(1, :sand, 100, 90_000)
  column.deposit(2, :sand, 100, 150)
  column.deposit(3, :coral, 100, 150)
  expect column.top == 100
}

test "a layer can't be laid on one that's as young" {
  var column = Column(0)
  for step in [5, 5, 4, 6] { column.deposit(step, :coral, 100, 1000) }
  expect column.layers.map(layer => layer.step) == [5, 6]
}

test "a column remembers its past, and buried rock doesn't wear away" {
  var column = Column(900)
  column.reshape(2, 700)
  column.deposit(4, :coral, 100, 1000)
  column.deposit(6, :sand, 50, 1000)
  column.reshape(7, 0)
  expect [1, 2, 7].map(step => column.rock_at(step)) == [900, 700, 700]
  expect [3, 4, 5, 6].map(step => column.surface_at(step)?.top) == [none, 800, 800, 850]
}
