fn chain() -> List<Island> { volcanoes.map(volcano => Island(volcano)) }

test "a replay shows each step of the eruptions, and then each ice age up to today" {
  var passage = Passage(), shown = List<Int>()
  passage.obey(:sail_on)
  passage.begin_replay()
  expect passage.steps_ago == 0
  islands = chain()
  passage.advance(20.0, Relief(islands[0].today()), islands)
  passage.begin_replay()
  while passage.steps_ago > 0 {
    shown.push(90 - passage.steps_ago)
    passage.continue_replay()
  }

  expect shown == List.filled_by(31, step => Int(step)) + [40, 50, 60, 70, 80]
}
