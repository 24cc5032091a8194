fn spot(column: Int) -> Spot { Spot { island: 4, side: 6, column } }

test "a 13th core is refused until one is discarded, and a kept one never is" {
  var rack = Rack()
  for column in reverse 0..12 { expect rack.keep(spot(column)) }
  expect rack.keep(spot(11)) and not rack.keep(spot(12))
  rack.discard(spot(5))
  expect rack.keep(spot(12))
  expect rack.spots.map(it => it.column) == [11, 10, 9, 8, 7, 6, 4, 3, 2, 1, 0, 12]
}

test "a rack reads back as it was saved" (spots: List<Spot>) {
  var rack = Rack()
  for it in spots { _ = rack.keep(it) }
  expect read_rack(json.encode(rack)) == rack
}

test "a damaged core is dropped, and those on both sides of it are kept" {
  damaged = each(
    `{"island":7,"spoke":0,"column":0}`,
    `{"island":-1,"spoke":0,"column":0}`,
    `{"island":"Atlantis","spoke":0,"column":0}`,
    `{"island":0,"spoke":12,"column":0}`,
    `{"island":0,"spoke":0,"column":128}`,
    `{"island":0,"spoke":0,"column":1.5}`,
    `{"island":0,"spoke":0,"column":1e999}`,
    `{"island":0,"island":9,"spoke":0,"column":0}`,
    `{"island":0}`,
    `{"island":4,"spoke":6,"column":9}`,
    "null",
    "[]",
  )
  text = "\{\"spots\":[{json.encode(spot(9))},{damaged},{json.encode(spot(2))}]}"
  expect read_rack(text)?.spots == [spot(9), spot(2)]
}

test "of more than 12 saved cores, the first 12 are kept" {
  spots = List.filled_by(14, column => spot(column))
  expect read_rack("\{\"spots\":{json.encode(spots)}}")?.spots == spots[..12]
}

test "cores are saved in the form that travelers' browsers already hold" {
  saved = `{"spots":[{"island":4,"spoke":6,"column":63}]}`
  expect read_rack(saved) is some(rack) and rack.spots == [spot(63)] and json.encode(rack) == saved
}
