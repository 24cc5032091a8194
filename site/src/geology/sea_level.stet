// The level of the sea, which is the same for every island.
import ./strata { meter }

pub const years_per_step = 10_000
pub const steps_per_ice_age = 10

// How many meters the sea stood below today's, going back through one ice age. The ice melts far
// faster than it gathers.
const drops = [0, 55, 120, 105, 85, 70, 60, 35, 40, 25]

// Some ice ages were milder than the last one. These are percentages, and they repeat.
const severities = [100, 92, 78, 100, 85, 70, 95]

// The height of the sea above today's.
pub fn sea_level(steps_ago: Int) -> Int {
  claim -120 * meter <= result <= 0

  // The sea is back at today's level once in every 100,000 years, and is lower in between.
  claim (result == 0) == (steps_ago % 10 == 0)

  drop = drops[steps_ago.floor_mod(steps_per_ice_age)]
  severity = severities[(steps_ago / steps_per_ice_age).floor_mod(severities.size)]
  -drop * meter * severity / 100
}

expect [0, 2, 10, 22].map(sea_level) == [0, -12_000, 0, -9360]

test "the last ice age is as charted, and each one before it has its own low" {
  expect List.filled_by(10, sea_level)
    == [0, -5500, -12_000, -10_500, -8500, -7000, -6000, -3500, -4000, -2500]
  expect List.filled_by(8, ice_age => sea_level(ice_age * 10 + 2))
    == [-12_000, -11_040, -9360, -12_000, -10_200, -8400, -11_400, -12_000]
}
