import random

import ../finds/search { directions, viewpoint }
import ../finds/sites { Site, sites_of }
import ../geology/chain { each_island, simulate_chain }
import ../geology/relief { reach }
import ../scene/camera { island_spacing, point_at }
import ./pose { Pose }
import ./voyage { turn_between }

test "a replay shows each step of the eruptions, and then each ice age up to today" {
  var passage = Passage(), shown = List<Int>()
  passage.obey(:sail_on)
  passage.begin_replay()
  expect passage.steps_ago() == 0
  islands = simulate_chain()
  passage.advance(20.0, Relief(islands[0].today()), islands)
  passage.begin_replay()
  while passage.steps_ago() > 0 {
    shown.push(90 - passage.steps_ago())
    passage.continue_replay()
  }

  expect shown == List.filled_by(31, step => Int(step)) + [40, 50, 60, 70, 80]
}

test "from between two stops, a replay goes on to the next, and then by the stops to today" {
  var passage = Passage(), shown = List<Int>()
  islands = simulate_chain()
  passage.obey(:sail_on)
  passage.advance(20.0, Relief(islands[0].today()), islands)
  expected = each<List<Int>>([2], [21, 20, 10], [29, 20, 10])
  passage.look_back(expected[0])
  passage.begin_replay()
  while passage.steps_ago() > 0 {
    shown.push(passage.steps_ago())
    passage.continue_replay()
  }

  expect shown == expected
}

// A passage with the ground that she could run into. The page winds back every island, but in the
// past only her own is within her reach, so this leaves the others as they are today.
type Trial { passage: Passage, islands: List<Island>, sites: List<Site>, shown: List<Relief> }

fn Trial.new() -> Trial {
  islands = simulate_chain()
  var sites = List<Site>()
  for number in 0..island_count { sites.append(sites_of(number, islands[number].today())) }
  Trial { passage: Passage(), islands, sites, shown: islands.map(it => Relief(it.today())) }
}

fn Trial.show(edit self) {
  for number, island in @islands {
    is_here = number == @passage.voyage.nearest_island()
    step = island.volcano.age - if is_here { @passage.steps_ago() } else { 0 }
    if @shown[number].step != step { @shown[number] = Relief(island.survey(step)) }
  }
}

// After each frame, this measures her against every island from where the camera puts her.
fn Trial.run(edit self, frames: Int, seconds: F64) {
  for _ in 0..frames {
    @show()
    @passage.advance(seconds, @shown[@passage.voyage.nearest_island()], @islands)
    @show()
    pose = @passage.voyage.pose
    here = point_at(pose.along, pose.bearing, pose.range, -pose.depth)
    for number, relief in @shown {
      north = here.y - F64(number) * island_spacing
      distance = here.x.hypot(north)
      if distance <= reach {
        expect relief.at(here.x.atan2(north), distance).height < here.height
      }
    }

    expect @passage.steps_ago() == 0 or not @passage.voyage.is_sailing()
  }
}

// Any side of any island, and any moment of that island's life.
fn any_sight(edit dice: random.Rng) -> (Spot, Int) {
  spot = Spot { island: dice.below(island_count), side: dice.below(12), column: dice.below(128) }
  (spot, dice.below(volcanoes[spot.island].age + 1))
}

// Does any one thing that a visitor can, and lets some frames go by.
fn Trial.do_anything(edit self, edit dice: random.Rng) {
  age = volcanoes[@passage.voyage.nearest_island()].age
  match dice.below(13) {
    0 | 1 | 2 => @passage.obey(Order.all[dice.below(Order.all.size)])
    3 | 4 => @passage.drag(F64(dice.below(1200) - 600), F64(dice.below(1200) - 600))
    5 => @passage.drag(0.0, F64(dice.below(120) - 60))
    6 => @passage.steer(Course { island: dice.below(island_count) })
    7 | 8 => @passage.steer(viewpoint(@sites[dice.below(@sites.size)]))
    9 => @passage.look_back(dice.below(age + 1))
    10 => @passage.begin_replay()
    11 => {
      (spot, steps_ago) = any_sight(edit dice)
      @passage.see_then(spot, steps_ago)
    }
    else => for _ in 0..dice.below(8) {
      @passage.continue_replay()
      @run(3, 0.047)
    }
  }

  // A frame is as short as a fast screen's, as long as a stalled one's, or a jump with less motion.
  (frames, seconds) = [
    (0, 0.0), (1, 0.008), (60, 0.016), (20, 0.05), (100, 0.05), (12, 0.5), (1, 20.0),
  ][dice.below(7)]
  @run(dice.below(frames + 1), seconds)
}

test "whatever she does, all down the chain, every frame has her in open water" (seed: u64) {
  set_time_limit(120s)
  var trial = Trial(), dice = random.new(seed)
  for _ in 0..400 { trial.do_anything(edit dice) }
}

// Lets her get to where she's bound, and expects her to stay there.
fn Trial.come_to_rest(edit self) -> Pose {
  @run(2, 20.0)
  pose = @passage.voyage.pose
  @run(1, 0.05)
  expect @passage.voyage.pose == pose
  pose
}

test "whatever came before, an order or a drag moves her just as it says" (seed: u64) {
  set_time_limit(120s)
  var trial = Trial(), dice = random.new(seed)
  for _ in 0..30 {
    for _ in 0..3 { trial.do_anything(edit dice) }
    from = trial.come_to_rest()
    order = Order.all[dice.below(Order.all.size)]
    trial.passage.obey(order)
    to = trial.come_to_rest()

    // Her bearing isn't wrapped at 360, so this also tells which way round she went.
    turn = (to.bearing - from.bearing).round_to(3)
    stays_here = to.along == from.along
    expect match order {
      :left => stays_here and turn == 30.0 and to.depth == from.depth
      :right => stays_here and turn == -30.0 and to.depth == from.depth
      :dive => stays_here and turn == 0.0 and (to.depth > from.depth or to.depth == 1000.0)
      :rise => stays_here and turn == 0.0 and (to.depth < from.depth or to.depth == 0.0)
      :surface => stays_here and turn == 0.0 and to.depth == 0.0
      :sail_on => to.along == min(from.along + 1.0, 6.0)
      :sail_back => to.along == max(from.along - 1.0, 0.0)
    }

    // Five pixels make a degree, and the world follows the pointer.
    pixels = F64(dice.below(1000) - 500)
    trial.passage.drag(pixels, 0.0)
    expect (trial.come_to_rest().bearing - to.bearing).is_near(pixels / 5.0, 0.001)
  }
}

test "whatever came before, she comes to a spot's side at its moment, and sees no other" (
  seed: u64,
) {
  set_time_limit(120s)
  var trial = Trial(), dice = random.new(seed)
  for _ in 0..10 {
    for _ in 0..3 { trial.do_anything(edit dice) }
    (spot, steps_ago) = any_sight(edit dice)
    trial.passage.see_then(spot, steps_ago)
    for _ in 0..200 {
      voyage = copy trial.passage.voyage
      expect trial.passage.steps_ago() == if voyage.is_sailing() { 0 } else { steps_ago }
      expect voyage.is_sailing() or voyage.nearest_island() == spot.island
      trial.run(1, 0.1)
    }

    pose = trial.come_to_rest()
    expect pose.along == F64(spot.island) and pose.depth == 0.0
    expect turn_between(pose.bearing, F64(spot.side * 30)).is_near(0.0, 0.001)
    expect trial.shown[spot.island].step == volcanoes[spot.island].age - steps_ago
  }
}

test "on the way to a moment, only another course gives it up" {
  var trial = Trial()
  trial.passage.see_then(Spot { island: 4, side: 6, column: 63 }, 2)
  trial.run(20, 0.05)
  for order in [Order.left, :right, :dive, :rise, :surface] { trial.passage.obey(order) }
  trial.passage.drag(0.0, -200.0)
  trial.passage.look_back(20)
  trial.passage.begin_replay()
  trial.passage.continue_replay()
  turns_aside = each(false, true)
  if turns_aside { trial.passage.obey(:sail_back) }
  pose = trial.come_to_rest()
  expect (pose.along, trial.passage.steps_ago()) == if turns_aside { (3.0, 0) } else { (4.0, 2) }
}

// Takes her to a find, as "Go there" does with less motion.
fn Trial.go_to(edit self, site: Site) {
  @passage.steer(viewpoint(site))
  @run(2, 20.0)
  expect directions(site, @passage.voyage.pose) == []
}

test "she sails from every find to every other through open water, and gets there" {
  set_time_limit(120s)
  var trial = Trial()
  start = copy trial.sites[each(0..14)]
  for goal in copy trial.sites {
    trial.go_to(start)
    trial.passage.steer(viewpoint(goal))
    trial.run(600, 0.05)
    expect trial.passage.voyage.pose.along == F64(goal.spot.island)
    expect directions(goal, trial.passage.voyage.pose) == []
  }
}

test "from deep on any side of an island that's wound back, she leaves by today's open water" {
  set_time_limit(120s)
  var trial = Trial()
  island = each_island()
  age = volcanoes[island].age
  for step in [0, 20, age / 2, age - 2] {
    for sixth in 0..6 {
      trial.passage.steer(Course { island, bearing: F64(sixth) * 60.0 })
      trial.run(2, 20.0)
      trial.passage.look_back(age - step)
      for _ in 0..=sixth { trial.passage.obey(:dive) }
      trial.run(1, 20.0)
      expect trial.shown[island].step == step and trial.passage.voyage.pose.depth > 0.0
      is_onward = island == 0 or (island < 6 and sixth % 2 == 0)
      trial.passage.obey(if is_onward { :sail_on } else { :sail_back })
      trial.run(400, 0.05)
      expect trial.shown[island].step == age
      expect trial.passage.voyage.pose.along == F64(island + if is_onward { 1 } else { -1 })
    }
  }
}

test "she can go right round each lagoon, as deep as it lets her, and dive on out of it" {
  set_time_limit(120s)
  var trial = Trial()
  lagoon = copy trial.sites.filter(site => site.feature == :lagoon)[each(0..4)]
  trial.go_to(lagoon)

  // She's dragged down a pixel at a time, until one more would take her out of the lagoon.
  loop {
    var deeper = copy trial.passage
    deeper.drag(0.0, -1.0)
    if not deeper.voyage.course.is_in_lagoon { break }
    trial.passage = deeper
  }

  for order in [Order.left, :right] {
    for _ in 0..12 {
      trial.passage.obey(order)
      trial.run(30, 0.02)
    }
  }

  pose = trial.passage.voyage.pose
  expect pose.depth > 23.0
    and pose.range < trial.shown[lagoon.spot.island].rim(pose.bearing.to_radians())
  trial.passage.obey(:dive)
  trial.run(300, 0.05)
  expect trial.passage.voyage.pose.depth == 30.0
}
