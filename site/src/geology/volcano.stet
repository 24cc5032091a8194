// What sets one volcano apart: its age, its size and the pace at which it sinks.
import ./sea_level { sea_level }
import ./strata { meter }

// A volcano erupts up to and including this step.
pub const last_eruption = 30

// A new volcano bends the plate under its weight, and half of that is over in this many steps.
const settling_steps = 50

// The plate carries every island out of the tropics between these ages.
const cooling_starts = 900
const cooling_ends = 1100

pub type Steps = Int where 0 <= it <= 5000
pub type Meters = Int where 0 <= it <= 5000

pub data Volcano {
  name: Text,
  age: Steps,
  peak: Meters,      // Its height when the eruptions end.
  radius: Meters,    // How far the shore is from the summit then.
  settling: Meters,  // How far it sinks under its own weight.
  pace: Meters,      // How much further it sinks every million years, as the plate cools.
}

// How far the volcano has sunk by the end of a step.
pub fn Volcano.sunk(self, step: Int) -> Int {
  // It sinks only once its eruptions are over. Beyond what its pace accounts for, it has settled by
  // half after 50 steps, by two thirds after 100, and so on.
  spec quiet = step - 30
  claim if quiet <= 0 {
    result == 0
  } else {
    result - @pace * quiet == @settling * 100 * quiet / (quiet + 50)
  }

  quiet_steps = max(0, step - last_eruption)

  // A meter in a million years is a centimeter in a step.
  @settling * meter * quiet_steps / (quiet_steps + settling_steps) + @pace * quiet_steps
}

// No volcano ever rises again, or sinks more slowly than its own pace.
pub proof fn keeps_sinking(volcano: Volcano, earlier: Steps, later: Steps) {
  require earlier <= later
  claim 0 <= volcano.sunk(earlier) <= volcano.sunk(later)
  claim if earlier >= last_eruption {
    volcano.sunk(later) - volcano.sunk(earlier) >= volcano.pace * (later - earlier)
  }

  if earlier >= last_eruption {
    settles_further(volcano.settling * 100, earlier - last_eruption, later - last_eruption)
  }
}

proof fn settles_further(whole: Int, earlier: Int, later: Int) {
  require whole >= 0 and 0 <= earlier <= later
  claim whole * earlier / (earlier + 50) <= whole * later / (later + 50)
}

// How high on the island the sea stands during a step.
pub fn Volcano.waterline(self, step: Int) -> Int {
  // Every island has the same sea at the same time, however old it is.
  claim result - @sunk(step) == sea_level(@age - step)

  // An ice age only ever lowers the sea, and there's none today.
  claim @sunk(step) - 120 * meter <= result <= @sunk(step)
  claim if step == @age { result == @sunk(step) }

  @sunk(step) + sea_level(@age - step)
}

// The height of the finished cone, this many meters from its summit.
pub fn Volcano.cone_height(self, distance: Int) -> Int {
  out = F64(distance) / F64(max(@radius, 1))
  share = if out < 1.0 { (1.0 - out) * (1.0 - 0.4 * out) } else { (1.0 - out) * (0.6 * out) }
  (share * F64(@peak * meter)).to_int_clamped(-6000 * meter, 6000 * meter)
}

// How well coral likes the water round an island of this age, as a percentage.
pub fn warmth(step: Int) -> Int {
  ((cooling_ends - step) * 100 / (cooling_ends - cooling_starts)).clamp(0, 100)
}
