import test_tabs { css, wait }

import ../browsing { arrive_at, read, set_out, with_finds }

with test_tabs

test "by the keys alone, she aims from the nearest side, drills, and stays where she was" {
  set_time_limit(120s)
  tab = set_out()
  tab.press("?")
  expect read(tab, ".shortcuts").contains("Drill a core")
  tab.press("escape")
  arrive_at(tab, "Two Shores")

  // She has circled from 146° to 86°.
  for key in ["right", "right", "down"] { tab.press(key) }
  wait(1s)
  tab.press("d")
  expect read(tab, ".rig h3") == "Two Shores, 90°, 3,200 m"
  for key in ["tab", "tab", "right", "tab", "tab", "tab", "end"] { tab.press(key) }
  expect read(tab, ".rig h3") == "Two Shores, 120°, 6,350 m"
  for _ in 0..34 { tab.press("left") }
  expect read(tab, ".rig :is(h3, p)")
    == "Two Shores, 120°, 4,650 m | SE side. The water is 638 m deep."
  for key in ["tab", "tab", "enter"] { tab.press(key) }
  expect read(tab, ".rig, .core h3, .summary")
    == "Two Shores, 120°, 4,650 m | 36.35 m thick, with 3 layers of coral and 0 of sand."
  tab.press("escape")
  wait(1s)
  expect read(tab, "dialog, .position") == "12 m E side"
}

test "the slice is of the chosen side, and the drill goes where she points, down to the rock" {
  set_time_limit(120s)
  tab = set_out()
  arrive_at(tab, "Garland")
  tab.click("Drill a core")
  tab.click("Next side")

  // The reef is in column 63, and 32 of the picture's 160 columns are beyond the middle.
  picture = tab.bounding_box(css("#slice"))
  x = picture.width * 95.5 / 160.0
  tab.point_at(css(".slice"), x, 50.0)
  tab.pointer_down()
  tab.pointer_up()
  expect read(tab, ".rig h3") == "Garland, 180°, 3,150 m"
  bit = tab.bounding_box(css(".bit"))
  expect (bit.x + bit.width / 2.0 - picture.x - x).abs() < 0.1
  for bearing in ["180", "270"] {
    tab.type("Bearing", bearing)
    tip = tab.bounding_box(css(".bit")).height
    is_rock = [-3.0, 3.0].map(below => tab.color_at(css("#slice"), x, tip + below).r == 78)
    expect is_rock == [false, true]
  }

  tab.click("Don't drill")
  tab.press("l")
  expect read(tab, ".cores h2") == "Cores 0/12"
}

test "she can't aim in the past or under sail, though a find still gives today's core" {
  set_time_limit(120s)
  tab = with_finds(["4-reef"])
  arrive_at(tab, "Garland")
  expect tab.is_enabled("Drill a core")
  tab.set_reduced_motion(false)
  is_sailing = each(false, true)
  if is_sailing { tab.click("Sail on") } else { tab.type("This island's past", "520") }
  tab.press("d")
  expect tab.is_disabled("Drill a core") and tab.count(css("dialog")) == 0
  tab.press("l")
  tab.type("Time in the cutaway", "100")
  tab.click("Drill here")
  expect read(tab, ".core h3, .summary")
    == "Garland, 180°, 3,150 m | 823.61 m thick, with 25 layers of coral and 228 of sand."
  expect read(tab, ".past strong") == if is_sailing { "Today" } else { "1.3 million years ago" }
}

test "the drill's buttons stop at the first and last side, and at the middle and the edge" {
  set_time_limit(120s)
  tab = set_out()
  tab.press("d")
  for (bearing, distance, buttons, aim) in [
    (
      330,
      6350,
      ["Next side", "Further out"],
      "330°, 6,350 m | NW side. The water is 1,807 m deep.",
    ),
    (
      0,
      0,
      ["Side before", "Nearer the middle"],
      "0°, 0 m | N side. The ground stands 1,300 m above the sea.",
    ),
  ] {
    tab.type("Bearing", "{bearing}")
    tab.type("Distance from the middle", "{distance}")
    for button in buttons {
      tab.press_in(button, "enter")
      expect read(tab, ".rig :is(h3, p)") == "Kindling, {aim}"
    }
  }
}
