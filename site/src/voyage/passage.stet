// The orders that the traveler can give, and what they do to her voyage and to the moment that's
// shown. The helm keeps one of these, and a test can sail another with no page.
import ../geology/chain { island_count, volcanoes }
import ../geology/island { Island, Survey }
import ../geology/relief { Relief }
import ../geology/sea_level { steps_per_ice_age }
import ../geology/spot { Spot }
import ../geology/volcano { last_eruption }
import ./voyage { Course, Voyage, deepest_dive }

const longest_move = 0.05

pub table Order | label: Str     | keys: Str {
  left          | "Circle left"  | "left"
  right         | "Circle right" | "right"
  dive          | "Dive"         | "down"
  rise          | "Rise"         | "up"
  surface       | "Surface"      | "s"
  sail_on       | "Sail on"      | "n"
  sail_back     | "Sail back"    | "b"
}

pub type Passage {
  pub readonly voyage: Voyage,

  // The moment that she has chosen to see. It shows once she has reached her course's island.
  chosen_steps_ago: Int = 0,
}
  // She's never bound for a lagoon in the past, where there may be a mountain in its place.
  claim @chosen_steps_ago == 0 or not @voyage.course.is_in_lagoon

pub fn Passage.new() -> Passage { Passage { voyage: Voyage(0) } }

// How far every island is shown wound back. It's always 0 while she sails.
pub fn Passage.steps_ago(self) -> Int {
  claim @voyage.is_sailing()
    or (@voyage.nearest_island() == @voyage.course.island and result == @chosen_steps_ago)

  // No island that she passes is shown at the moment that she chose for another.
  claim if @voyage.is_sailing() or @voyage.nearest_island() != @voyage.course.island { result == 0 }

  if @voyage.is_sailing() { 0 } else { @chosen_steps_ago }
}

// How an island is shown when it's wound back this far.
pub fn wound_back(island: Island, steps_ago: Int) -> Survey {
  island.survey(island.volcano.age - steps_ago)
}

pub fn Passage.can_obey(self, order: Order) -> Bool {
  course = @voyage.course
  match order {
    :left | :right => not @voyage.is_sailing()
    :dive => not @voyage.is_sailing() and course.depth < deepest_dive
    :rise | :surface => course.depth > 0.0
    :sail_on => course.island < island_count - 1
    :sail_back => course.island > 0
  }
}

pub fn Passage.obey(edit self, order: Order) {
  // She keeps her moment for just as long as she keeps to her island.
  claim @chosen_steps_ago
    == if @voyage.course.island == old @voyage.course.island { old @chosen_steps_ago } else { 0 }
  claim order is :sail_on | :sail_back or @voyage.course.island == old @voyage.course.island

  if not @can_obey(order) { return }
  match order {
    :left => @voyage.circle(30.0)
    :right => @voyage.circle(-30.0)
    :dive => @voyage.dive()
    :rise => @voyage.rise()
    :surface => @voyage.dive_to(0.0)
    :sail_on => @steer(Course { island: @voyage.course.island + 1 })
    :sail_back => @steer(Course { island: @voyage.course.island - 1 })
  }
}

pub fn Passage.steer(edit self, course: Course) {
  claim @chosen_steps_ago == 0 and @steps_ago() == 0 and identical(@voyage.course, course)

  @chosen_steps_ago = 0
  @voyage.set_course(course)
}

// Sets a course for the surface on a spot's side of its island, as it was at a moment.
pub fn Passage.see_then(edit self, spot: Spot, steps_ago: Int) {
  require 0 <= steps_ago <= volcanoes[spot.island].age
  claim @voyage.course.island == spot.island and @chosen_steps_ago == steps_ago
  claim @voyage.course.bearing == F64(spot.side * 30) and @voyage.course.depth == 0.0

  @steer(Course { island: spot.island, bearing: F64(spot.bearing()) })
  @chosen_steps_ago = steps_ago
}

// The world follows the pointer, so a drag upward takes her down. It goes further in deep water.
pub fn Passage.drag(edit self, right: F64, down: F64) {
  claim @chosen_steps_ago == old @chosen_steps_ago
    and @voyage.course.island == old @voyage.course.island

  if @voyage.is_sailing() { return }
  if right.abs() >= down.abs() {
    @voyage.circle(right * 0.2)
  } else {
    @voyage.dive_to((@voyage.course.depth + 12.0) * (-down / 170.0).exp() - 12.0)
  }
}

// `relief` is that of the nearest island as it's shown, which the caller keeps between frames.
pub fn Passage.advance(edit self, seconds: F64, relief: Relief, islands: [Island]) {
  claim @chosen_steps_ago == old @chosen_steps_ago and identical(@voyage.course, old @voyage.course)

  moves = (seconds / longest_move).ceil().to_int_clamped(1, 1000)
  var reached: Relief? = none
  for _ in 0..moves {
    before = (@voyage.nearest_island(), @steps_ago())
    @voyage.advance(seconds / F64(moves), reached else relief)

    // One long frame can reach another island or its past, and she then has to steer by that
    // relief.
    (nearest, steps_ago) = (@voyage.nearest_island(), @steps_ago())
    if (nearest, steps_ago) != before { reached = Relief(wound_back(islands[nearest], steps_ago)) }
  }
}

fn Passage.age(self) -> Int { volcanoes[@voyage.nearest_island()].age }

// An old island's past is shown a whole ice age at a time, or its lagoon would flicker wet and dry.
pub fn Passage.time_stride(self) -> Int {
  if @age() > last_eruption { steps_per_ice_age } else { 1 }
}

// The stop of "Its past" that she comes to when its slider is moved to `asked`. A key moves it a
// single step from between two stops, and that counts as far as the next one.
pub fn stop_for(asked: Size, shown: Int, stride: Int) -> Int {
  require stride == 1 or stride == steps_per_ice_age
  claim result % stride == 0
  claim if asked % stride == 0 { result == asked }
  claim if asked == shown + 1 {
    shown < result <= shown + stride
  } else if asked == shown - 1 {
    shown - stride <= result < shown
  } else {
    (result - asked).abs() <= stride / 2
  }

  reach = if asked == shown + 1 { stride - 1 } else if asked == shown - 1 { 0 } else { stride / 2 }
  (asked + reach) / stride * stride
}

// She watches from the surface, since the ground is about to move.
pub fn Passage.look_back(edit self, steps: Int) {
  claim @chosen_steps_ago == if (old @voyage).is_sailing() { old @chosen_steps_ago } else { steps }
  claim @steps_ago() == if (old @voyage).is_sailing() { 0 } else { steps }

  if @voyage.is_sailing() { return }
  @voyage.dive_to(0.0)
  @chosen_steps_ago = steps
}

// A replay goes on from the moment that's shown, or from the island's birth if that's today.
pub fn Passage.begin_replay(edit self) {
  @look_back(if @chosen_steps_ago == 0 { @age() } else { @chosen_steps_ago })
}

// The eruptions are over so soon that they're shown a step at a time. After them, it goes from
// stop to stop.
pub fn Passage.continue_replay(edit self) {
  claim if (old @voyage).is_sailing() { @chosen_steps_ago == old @chosen_steps_ago }

  if @voyage.is_sailing() { return }
  is_erupting = @age() - @chosen_steps_ago < last_eruption
  stride = if is_erupting { 1 } else { @time_stride() }
  @chosen_steps_ago = stop_for(max(0, @chosen_steps_ago - 1), @chosen_steps_ago, stride)
}
