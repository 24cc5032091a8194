import ./island { Cover }

fn at(meters: Int, cover: Cover) -> Sounding {
  Sounding { ground: meters * meter, rock: -300 * meter, cover }
}

fn ring() -> Survey {
  side: List<Sounding> = [
    at(-30, :sand), at(-20, :sand), at(-1, :living_coral), at(-90, :dead_coral),
  ]
  Survey { step: 500, sides: List.filled(side_count, side) }
}

expect stage_of(ring()) == :atoll

test "one centimeter of volcano above the water is too much for an atoll" {
  var survey = ring()
  survey.sides[7][each(0..4)] = Sounding { ground: 1, rock: 1, cover: :basalt }
  expect stage_of(survey) == :last_peak
}

test "a ring that's dead on any one side isn't an atoll" {
  var survey = ring()
  survey.sides[each(0..12)][2].cover = :dead_coral
  expect stage_of(survey) == :bank
}

test "a ring whose lagoon has filled up isn't an atoll" {
  var survey = ring()
  for edit side in survey.sides { side[..2].fill(at(-10, :sand)) }
  expect stage_of(survey) == :bank
}

test "a shoal doesn't undo a lagoon that's 10 m below its reef, on either side of the shoal" {
  var survey = ring()
  deep = each(0, 1)
  for edit side in survey.sides {
    side[deep] = at(-11, :sand)
    side[1 - deep] = at(-1, :basalt)
  }

  expect stage_of(survey) == :atoll
  survey.sides[5][deep].ground += 1
  expect stage_of(survey) == :bank
}

test "six stranded sides come before any other name, and five don't" {
  (peak, name) = each((-30, Stage.atoll), (100, Stage.last_peak), (900, Stage.barrier_reef))
  dry = Sounding { ..at(0, each(Cover.dead_coral, Cover.sand)), ground: 1 }
  var survey = ring()
  survey.sides[0][0] = Sounding { ground: peak * meter, rock: peak * meter, cover: :basalt }
  for side in 0..5 { survey.sides[side][3] = dry }
  survey.sides[5][3] = Sounding { ..dry, ground: 0 }
  expect stage_of(survey) == name
  survey.sides[5][3] = dry
  expect stage_of(survey) == :stranded_reef
}

test "with no living coral, one stranded side is enough, and dry lava is none" {
  var survey = ring()
  for edit side in survey.sides {
    side[0] = Sounding { ground: 900, rock: 900, cover: :basalt }
    side[2].cover = :dead_coral
  }

  expect stage_of(survey) == :bare
  survey.sides[7][2].ground = 1
  expect stage_of(survey) == :stranded_reef
}

test "six lagoons make a barrier reef, and under 350 m its volcano is a last peak" {
  (rock, name) = each((35_000, Stage.barrier_reef), (34_999, Stage.last_peak))
  var survey = ring()
  survey.sides[0][0] = Sounding { ground: rock, rock, cover: :basalt }
  for edit side in survey.sides[6..] { side[..2].fill(at(-10, :sand)) }
  expect stage_of(survey) == name
  survey.sides[0][1].ground = -1099
  expect stage_of(survey) == :fringing_reef
}

test "a reef has a lagoon 10 m below it, whether coral by the shore is lower, as high or higher" {
  var side = [at(each(-12, -8, -1), :living_coral), at(-18, :sand), at(-8, :living_coral)]
  expect has_lagoon(side)
  side[1].ground += 1
  expect not has_lagoon(side)
}

test "there's no lagoon behind a dead reef, or seaward of a living one" {
  expect not has_lagoon([at(-1, :living_coral), at(-30, :sand), at(-8, :dead_coral)])
  expect not has_lagoon([])
}

test "a ring with no living coral has drowned" {
  var survey = ring()
  for edit side in survey.sides { side[2].cover = :dead_coral }
  expect stage_of(survey) == :drowned
}

expect stage_of(Survey { step: 500, sides: [] }) == :drowned
