import test_tabs { css, wait }

import ../browsing { arrive_at, read, set_out, with_finds }

with test_tabs

test "an atoll that's wound back is a mountain, until she sails on" {
  set_time_limit(120s)
  tab = set_out()
  arrive_at(tab, "Garland")
  wait(1s)
  expect read(tab, ".stage, .figures")
    == "Atoll · 6.5 million years old | Volcano's peak 142 m below the sea · sunk 1,101 m"
  expect tab.color_at(css(".sea"), 500.0, 190.0).b > 150
  tab.type("This island's past", "30")
  wait(1s)
  expect read(tab, ".stage, .figures")
    == "Active volcano · 300,000 years old | Volcano's peak 1,200 m above the sea · sunk 0 m"
  expect read(tab, ".past strong") == "6.2 million years ago"
  expect tab.color_at(css(".sea"), 500.0, 190.0).b < 120
  tab.click("Sail on")
  wait(2s)
  expect read(tab, ".stage, .past strong") == "Atoll · 9.2 million years old | Today"
}

test "nothing can be found in the past, and a replay comes back to today" {
  set_time_limit(120s)
  tab = set_out()
  tab.set_reduced_motion(true)
  tab.press_in("This island's past", "left")
  for order in ["Circle left", "Dive", "Dive"] { tab.click(order) }
  wait(1s)
  expect read(tab, ".past strong") == "10,000 years ago"
  expect read(tab, ".marker, .position") == "30 m S side"
  tab.click("Replay this island's life")
  wait(7s)
  expect read(tab, ".past strong") == "Today"
  for order in ["Dive", "Dive"] { tab.click(order) }
  wait(1s)
  expect read(tab, ".marker") == "Look closer"
}

test "from a replay that's paused between two stops, each arrow key goes a stop that way" {
  set_time_limit(120s)
  tab = set_out(width: 400, height: 700)
  arrive_at(tab, "High Fern")
  tab.click("Replay this island's life")
  wait(1750ms)
  tab.click("Pause")
  expect read(tab, ".past strong") == "780,000 years ago"
  (key, first, second) = each(("left", 800, 900), ("right", 700, 600))
  for thousands in [first, second] {
    tab.press_in("This island's past", key)
    expect read(tab, ".past strong") == "{thousands},000 years ago"
  }
}

test "sailing away ends a replay" {
  set_time_limit(120s)
  tab = set_out()
  tab.click("Replay this island's life")
  wait(1s)
  tab.click("Sail on")
  wait(1s)
  expect read(tab, ".past strong") == "Today" and tab.is_disabled("This island's past")
}

test "Garland's last peak gives way to an atoll" {
  set_time_limit(120s)
  tab = set_out()
  arrive_at(tab, "Garland")
  tab.type("This island's past", "510")
  expect read(tab, ".stage strong, .past strong") == "Last peak | 1.4 million years ago"
  tab.type("This island's past", "520")
  expect read(tab, ".stage strong, .past strong") == "Atoll | 1.3 million years ago"
}

test "Two Shores' ring round a lagoon is a barrier reef, though its highest coral is by the shore" {
  set_time_limit(120s)
  tab = set_out()
  arrive_at(tab, "Two Shores")
  tab.type("This island's past", "120")
  expect read(tab, ".stage strong, .past strong") == "Barrier reef | 1.2 million years ago"
  expect read(tab, ".heading .story").ends_with("a lagoon opens between them.")
}

test "Garland has the age that she winds it to, and its age today as soon as she sails" {
  set_time_limit(120s)
  tab = set_out()
  arrive_at(tab, "Garland")
  tab.type("This island's past", "520")
  expect read(tab, ".stage, .chain-age") == "Atoll · 5.2 million years old"
  tab.set_reduced_motion(false)
  tab.click("Sail on")
  expect read(tab, "h2, .chain-age") == "Garland | The chain here is 6.5 million years old"
  always(
    () => read(tab, "h2") != "Garland" or read(tab, ".stage") == "Atoll · 6.5 million years old",
    () => wait(4s),
  )
  expect read(tab, "h2") == "Little Halo"
}

test "a drowned ring that's still in the light is put down to the cold" {
  set_time_limit(120s)
  tab = set_out()
  arrive_at(tab, "The Sleeper")
  for (step, moment) in [(1100, "2.4 million years ago"), (1110, "2.3 million years ago")] {
    tab.type("This island's past", "{step}")
    expect read(tab, ".stage strong, .past strong") == "Drowned island | {moment}"
    expect read(tab, ".heading .story")
      == "The water grew too cold for coral, and the dead reef sank with its volcano."
  }
}

test "wound back from down in the lagoon, the volcano never hides the sky" {
  set_time_limit(120s)
  tab = with_finds(["4-lagoon"])
  tab.set_reduced_motion(true)
  tab.press("l")
  tab.click("Go there")
  wait(2s)
  expect read(tab, "h2, .position") == "Garland | 21 m NW side"
  tab.set_reduced_motion(false)
  tab.set_frame_rate(5)
  tab.type("This island's past", "30")
  for _ in 0..8 {
    wait(200ms)
    corner = tab.color_at(css(".sea"), 20.0, 20.0)
    expect corner.b > 120 and corner.b > corner.r
  }

  expect read(tab, ".stage strong, .position") == "Active volcano | 0 m NW side"
}
