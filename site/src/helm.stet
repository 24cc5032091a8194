// The state of the voyage, and the orders that the traveler can give.
import ./geology/sea_level { steps_per_ice_age }
import ./geology/volcano { last_eruption }
import ./blend { mix }
import ./geology/chain { island_count, volcanoes }
import ./geology/island { Island }
import ./geology/relief { Relief }
import ./voyage/voyage { Course, IslandNumber, Voyage, deepest_dive }

const longest_move = 0.05

pub var islands = volcanoes.map(volcano => Island(volcano))
pub live surveys = @islands.map(island => island.today())
pub var voyage = Voyage(0)

// How far she has wound back the island that she's at. It's always 0 while she sails.
pub var steps_ago = 0

pub live nearest = @voyage.nearest_island()
pub live is_sailing = @voyage.is_sailing()
pub live survey = @islands[@nearest].survey(volcanoes[@nearest].age - @steps_ago)
live relief = Relief(@survey)

// The age of the chain where she is, which runs smoothly from one island's to the next.
pub live age = if @is_sailing { age_along(@voyage.pose.along) } else { @survey.step }

fn age_along(along: F64) -> Int {
  behind = along.to_int_clamped(0, island_count - 2)
  steps = mix(F64(volcanoes[behind].age), F64(volcanoes[behind + 1].age), along - F64(behind))
  steps.round().to_int_clamped()
}

pub table Order | label: Str     | keys: Str {
  left          | "Circle left"  | "left"
  right         | "Circle right" | "right"
  dive          | "Dive"         | "down"
  rise          | "Rise"         | "up"
  surface       | "Surface"      | "s"
  sail_on       | "Sail on"      | "n"
  sail_back     | "Sail back"    | "b"
}

pub fn can_obey(order: Order) -> Bool {
  course = @voyage.course
  match order {
    :left | :right => not @is_sailing
    :dive => not @is_sailing and course.depth < deepest_dive
    :rise | :surface => course.depth > 0.0
    :sail_on => course.island < island_count - 1
    :sail_back => course.island > 0
  }
}

pub fn obey(order: Order) {
  if not can_obey(order) { return }
  match order {
    :left => @voyage.circle(30.0)
    :right => @voyage.circle(-30.0)
    :dive => @voyage.dive()
    :rise => @voyage.rise()
    :surface => @voyage.dive_to(0.0)
    :sail_on => sail_to(@voyage.course.island + 1)
    :sail_back => sail_to(@voyage.course.island - 1)
  }
}

pub fn steer(course: Course) {
  replay_life.stop()
  @steps_ago = 0
  @voyage.set_course(course)
}

pub fn sail_to(island: Int) {
  steer(Course { island: IslandNumber.of(island) else return })
}

// The world follows the pointer, so a drag upward takes her down. It goes further in deep water.
pub fn drag(right: F64, down: F64) {
  if @is_sailing { return }
  if right.abs() >= down.abs() {
    @voyage.circle(right * 0.2)
  } else {
    @voyage.dive_to((@voyage.course.depth + 12.0) * (-down / 170.0).exp() - 12.0)
  }
}

pub fn advance(seconds: F64) {
  moves = (seconds / longest_move).ceil().to_int_clamped(1, 1000)
  var moved = copy @voyage
  for _ in 0..moves {
    moved.advance(seconds / F64(moves), @relief)

    // One long frame can reach another island, and from there she has to steer by its relief.
    if moved.nearest_island() != @nearest { @voyage = copy moved }
  }

  if moved != @voyage { @voyage = moved }
}

// An old island's past is shown a whole ice age at a time, or its lagoon would flicker wet and dry.
pub live time_stride = if volcanoes[@nearest].age > last_eruption { steps_per_ice_age } else { 1 }

// She watches from the surface, since the ground is about to move.
pub fn look_back(steps: Int) {
  if @is_sailing { return }
  replay_life.stop()
  @voyage.dive_to(0.0)
  @steps_ago = steps
}

pub action replay_life() {
  restart if running

  if @is_sailing { return }
  @voyage.dive_to(0.0)
  if @steps_ago == 0 { @steps_ago = volcanoes[@nearest].age }
  while @steps_ago > 0 {
    await sleep(140ms)

    // The eruptions are over so soon that they're shown a step at a time.
    is_erupting = @survey.step < last_eruption
    @steps_ago = max(0, @steps_ago - if is_erupting { 1 } else { @time_stride })
  }
}
