import ./stage { Stage, stage_of }
import ./volcano { warmth }

// Any test can call this, and then runs once for each island.
pub fn each_island() -> IslandNumber { each(0..island_count) }

test "sailing down the chain turns a peak into a ring, and then drowns it" {
  expected: List<Stage> = [
    :erupting, :fringing_reef, :barrier_reef, :last_peak, :atoll, :atoll, :drowned,
  ]
  expect volcanoes.map(volcano => stage_of(Island(volcano).today())) == expected
}

test "the oldest island has been each of the others in its time" {
  sleeper = Island(volcanoes[6])
  expected: List<Stage> = [:erupting, :fringing_reef, :barrier_reef, :last_peak, :atoll]
  expect [30, 40, 200, 400, 800].map(step => stage_of(sleeper.survey(step))) == expected
}

test "an atoll isn't one while an ice age has drained its lagoon" {
  expect stage_of(Island(volcanoes[4]).survey(648)) == :stranded_reef
}

fn stages(island: Int, steps_ago: [Int]) -> List<Stage> {
  simulated = Island(volcanoes[island])
  steps_ago.map(steps => stage_of(simulated.survey(simulated.volcano.age - steps)))
}

test "a ring is an atoll as soon as its volcano has gone under, though that leaves a shoal" {
  expect stages(4, [140, 130]) == [:last_peak, :atoll]
  expect stages(5, [370]) == [:atoll]
  expect stages(6, [760]) == [:atoll]
}

// The names at each stop of "Its past", from this many steps ago to today.
fn stops_since(island: Int, steps_ago: Int) -> List<Stage> {
  stages(island, List.filled_by(steps_ago / 10 + 1, stop => steps_ago - 10 * stop))
}

test "Two Shores goes back to a fringing reef while its outer reef lies too deep to grow" {
  (fringing, barrier) = (Stage.fringing_reef, Stage.barrier_reef)
  expect stops_since(2, 170)
    == [fringing, barrier] + List.filled(3, fringing) + List.filled(13, barrier)
}

test "Last Tooth is a barrier reef at every stop from 3.3 million to 400,000 years ago" {
  expect stops_since(3, 390)
    == List.filled(6, Stage.fringing_reef)
      + List.filled(30, Stage.barrier_reef)
      + List.filled(4, Stage.last_peak)
}

test "a barrier reef is stranded all through the last ice age" {
  expect stages(2, [9, 8, 7, 6, 5, 4, 3, 2, 1]) == List.filled(9, Stage.stranded_reef)
  expect stages(2, [10, 0]) == [:barrier_reef, :barrier_reef]
}

test "a ring that stands dry is stranded, though coral lives inside it" {
  expect stages(3, [9, 7, 0]) == [:stranded_reef, :stranded_reef, :last_peak]
  expect stages(4, [59]) == [:stranded_reef]
}

test "dry reef isn't stranded while coral lives seaward of it" {
  expect stages(1, [5, 2]) == [:stranded_reef, :fringing_reef]
}

test "at no moment is an island said to be dark while it's sunlit, or cold while it's warm" {
  set_time_limit(120s)
  island = Island(volcanoes[each_island()])
  for step in 0..=island.volcano.age {
    survey = island.survey(step)
    stage = stage_of(survey)
    if survey.sides.any(side => side.any(it => it.ground >= -5000)) {
      expect not ["light", "dark"].any(word => stage.description.contains(word))
    }

    expect stage.description.contains("cold") == (stage == :drowned)
    if stage == :drowned { expect warmth(step) == 0 }
  }
}

// These are counted from the simulation as it is. A change to them renames part of an island's
// past.
test "each island spends as many steps under each name as it should" {
  set_time_limit(120s)

  // The columns are erupting, bare, fringing, barrier, last peak, atoll, stranded, bank and
  // drowned.
  expected = [
    [31, 0, 0, 0, 0, 0, 0, 0, 0],
    [31, 0, 49, 0, 0, 0, 11, 0, 0],
    [31, 0, 26, 36, 0, 0, 148, 0, 0],
    [31, 0, 23, 68, 4, 0, 305, 0, 0],
    [31, 0, 23, 51, 25, 14, 507, 0, 0],
    [31, 0, 15, 64, 24, 38, 749, 0, 0],
    [31, 0, 18, 46, 28, 53, 948, 0, 217],
  ]
  number = each_island()
  island = Island(volcanoes[number])
  var counts = [0; 9]
  for step in 0..=island.volcano.age { counts[Int(stage_of(island.survey(step)))] += 1 }
  expect counts == expected[number]
}
