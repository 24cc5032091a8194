import random

import ../geology/chain { each_island, volcanoes }
import ../geology/island { Island }
import ../geology/relief { reach }

fn relief_of(island: Int) -> Relief { Relief(Island(volcanoes[island]).today()) }

fn run(edit voyage: Voyage, relief: Relief, frames: Int) {
  for _ in 0..frames {
    voyage.advance(0.05, relief)
    pose = voyage.pose
    if pose.range <= reach {
      expect relief.at(pose.bearing.to_radians(), pose.range).height < -pose.depth
    }
  }
}

expect turn_between(350.0, 10.0) == 20.0 and turn_between(730.0, 350.0) == -20.0

test "from deep on the far side, she surfaces and comes to rest at the next island" {
  relief = relief_of(1)
  var voyage = Voyage(1)
  voyage.set_course(Course { island: 1, bearing: 300.0, depth: 800.0 })
  run(edit voyage, relief, 200)
  expect voyage.pose.depth == 800.0
  voyage.set_course(Course { island: 2 })
  run(edit voyage, relief, 300)
  expect voyage.pose == Pose { along: 2.0 }
}

test "she crosses the reef into a lagoon, and leaves it by surfacing" {
  relief = relief_of(4)
  var voyage = Voyage(4)
  voyage.set_course(Course { island: 4, depth: 20.0, is_in_lagoon: true })
  run(edit voyage, relief, 200)
  expect voyage.pose.depth == 20.0 and voyage.pose.range < relief.rim(sea_lane.to_radians())
  voyage.dive_to(0.0)
  run(edit voyage, relief, 200)
  expect voyage.pose == Pose { along: 4.0 }
}

test "no run of orders takes her into the ground" {
  island = each_island()
  relief = relief_of(island)
  var voyage = Voyage(island), dice = random.new(u64(island))
  for _ in 0..1500 {
    match dice.below(7) {
      0 | 1 => voyage.circle(F64(dice.below(240) - 120))
      2 => voyage.dive()
      3 => voyage.rise()
      4 => voyage.dive_to(F64(dice.below(1200) - 200))
      5 if 2 <= island <= 5 => voyage.set_course(Course { island, depth: 20.0, is_in_lagoon: true })
      else => voyage.dive_to(0.0)
    }

    run(edit voyage, relief, dice.below(40))
  }
}

test "bound for the far side of another island, she keeps to the sea lane until she's there" {
  reliefs = [0, 1, 2].map(relief_of)
  var voyage = Voyage(0)
  voyage.set_course(Course { island: 2, bearing: 0.0, depth: 30.0 })
  for _ in 0..400 {
    voyage.advance(0.05, reliefs[voyage.nearest_island()])
    if voyage.is_sailing() {
      expect voyage.pose.bearing == sea_lane and voyage.pose.depth == 0.0
    }
  }

  expect voyage.pose.bearing == 0.0 and voyage.pose.depth == 30.0
}

test "from down in Garland's lagoon, she's in open water when its volcano comes back" {
  garland = Island(volcanoes[4])
  var voyage = Voyage(4)
  voyage.set_course(Course { island: 4, bearing: 307.0, depth: 21.0, is_in_lagoon: true })
  run(edit voyage, Relief(garland.today()), 200)
  voyage.dive_to(0.0)

  // The slider goes straight there, and a replay takes every step from the island's birth.
  for step in each(30, 0)..=30 { run(edit voyage, Relief(garland.survey(step)), 3) }
  run(edit voyage, Relief(garland.survey(30)), 200)
  expect voyage.pose == Pose { along: 4.0, bearing: 307.0 }
}

test "from 200 m down at Garland's birth, she's in open water when today comes back" {
  garland = Island(volcanoes[4])
  var voyage = Voyage(4)
  bearing = F64(each(-1..11)) * 30.0
  voyage.set_course(Course { island: 4, bearing, depth: 200.0 })
  run(edit voyage, Relief(garland.survey(0)), 200)
  expect voyage.pose.depth == 200.0
  voyage.dive_to(0.0)
  run(edit voyage, Relief(garland.today()), 200)
  expect voyage.pose == Pose { along: 4.0, bearing }
}

test "however the ground is wound, and whatever she's doing, she's in open water" (seed: u64) {
  set_time_limit(120s)
  number = each_island()
  island = Island(volcanoes[number])
  var voyage = Voyage(number), relief = Relief(island.today()), dice = random.new(seed)
  for _ in 0..100 {
    match dice.below(7) {
      0 => voyage.circle(F64(dice.below(240) - 120))
      1 => voyage.dive()
      2 => voyage.dive_to(F64(dice.below(1200) - 200))

      // "Go there" brings back today, and it's the only way into a lagoon.
      3 | 4 => {
        relief = Relief(island.today())
        voyage.set_course(Course { island: number, depth: 20.0, is_in_lagoon: 2 <= number <= 5 })
      }

      // The slider sends her up, but she may dive again while a replay runs.
      else => {
        if voyage.course.is_in_lagoon or dice.below(2) == 0 { voyage.dive_to(0.0) }
        relief = Relief(island.survey(dice.below(island.volcano.age + 1)))
      }
    }

    run(edit voyage, relief, [0, 1, 5, 20, 100][dice.below(5)])
  }
}

test "she doesn't dive into a drowned reef that stands off the island" {
  // The second of these is where random orders first found it.
  (number, step, bearing) = each((IslandNumber(4), 160, 26.0), (IslandNumber(5), 91, sea_lane))
  relief = Relief(Island(volcanoes[number]).survey(step))
  var voyage = Voyage(number)
  voyage.set_course(Course { island: number, bearing, depth: each(45.0, 60.0) })
  run(edit voyage, relief, 200)
  expect voyage.pose.depth == voyage.course.depth
}
