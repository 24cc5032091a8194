import test_tabs

import ../browsing { arrive_at, read, with_finds }

with test_tabs

test "where she has logged everything, the hint sends her on, or back to the oldest that she missed" {
  set_time_limit(120s)

  // These are all but High Fern's reef and Last Tooth's lagoon.
  tab = with_finds([
    "0-lava", "1-terrace", "1-lower_terrace", "2-lagoon", "2-terrace", "3-terrace", "4-reef",
    "4-lagoon", "4-terrace", "5-reef", "5-lagoon", "6-summit",
  ])
  for (island, hint) in [
    ("Kindling", "You've logged all there is here. Sail on."),
    ("Two Shores", "You've logged all there is here. Sail on."),
    ("The Sleeper", "There's more to find back at Last Tooth."),
  ] {
    arrive_at(tab, island)
    expect read(tab, ".heading h2, .open-log, .hint") == "{island} | Log 12/14 | {hint}"
  }
}
