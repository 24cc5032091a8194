// The whole page under random use. Each part of it has its own tests, beside its code.
import test_tabs

import ./browsing { with_cores, with_finds }

with test_tabs

test "nothing breaks under random use" {
  set_time_limit(240s)
  with_finds(["0-lava", "2-lagoon", "6-summit"]).run_random_steps(30)
}

test "nothing breaks under random use of the cores" {
  set_time_limit(240s)
  tab = with_cores([(4, 180, 3150), (0, 0, 0), (2, 0, 0), (1, 0, 6350)])
  tab.type("Compare with", each("Kindling, 0°, 0 m", "Two Shores, 0°, 0 m"))
  tab.run_random_steps(30)
}
