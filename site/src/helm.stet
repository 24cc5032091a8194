// The state of the voyage. What each order does to it is in voyage/passage.stet.
import ./blend { mix }
import ./geology/chain { IslandNumber, island_count, simulate_chain, volcanoes }
import ./geology/relief { Relief }
import ./geology/spot { Spot }
import ./voyage/outlook { Outlook }
import ./voyage/passage { Order, Passage, wound_back }
import ./voyage/voyage { Course }

pub var islands = simulate_chain()
pub live surveys = @islands.map(island => island.today())
var passage = Passage()

pub live voyage = @passage.voyage
pub live steps_ago = @passage.steps_ago()
pub live time_stride = @passage.time_stride()
pub live nearest = @voyage.nearest_island()
pub live is_sailing = @voyage.is_sailing()
pub live survey = wound_back(@islands[@nearest], @steps_ago)
live relief = Relief(@survey)

pub live outlook = Outlook {
  nearest: @nearest,
  steps_ago: @steps_ago,
  is_changing: @steps_ago > 0 and come_to_rest.running,
}

// The age of the chain where she is, which runs smoothly from one island's to the next. An island's
// own age is its survey's step.
pub live chain_age = age_along(@voyage.pose.along)

fn age_along(along: F64) -> Int {
  behind = along.to_int_clamped(0, island_count - 2)
  steps = mix(F64(volcanoes[behind].age), F64(volcanoes[behind + 1].age), along - F64(behind))
  steps.round().to_int_clamped()
}

pub fn can_obey(order: Order) -> Bool { @passage.can_obey(order) }

pub fn obey(order: Order) {
  @passage.obey(order)

  // Sailing away brings back today, which ends a replay.
  if @steps_ago == 0 { replay_life.stop() }
}

pub fn steer(course: Course) {
  replay_life.stop()
  @passage.steer(course)
}

pub fn see_then(spot: Spot, steps_ago: Int) {
  replay_life.stop()
  @passage.see_then(spot, steps_ago)
}

pub fn sail_to(island: IslandNumber) { steer(Course { island }) }

pub fn drag(right: F64, down: F64) { @passage.drag(right, down) }

pub fn advance(seconds: F64) {
  var moved = copy @passage
  moved.advance(seconds, @relief, @islands)
  if moved != @passage { @passage = moved }
}

pub fn look_back(steps: Int) {
  replay_life.stop()
  @passage.look_back(steps)
  come_to_rest()
}

// The moment counts as changing for a little while after the slider or a replay has moved it.
action come_to_rest() {
  restart if running

  await sleep(600ms)
}

pub action replay_life() {
  restart if running

  @passage.begin_replay()
  while @steps_ago > 0 {
    come_to_rest()
    await sleep(140ms)
    @passage.continue_replay()
  }
}
