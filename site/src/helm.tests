// Sailing, circling and diving, by each of the controls.
import test_tabs { css, wait }

import ./browsing { arrive_at, chain_years, read, set_out, with_finds }

with test_tabs

test "the buttons and the keys circle and dive" {
  set_time_limit(120s)
  tab = set_out()
  expect read(tab, ".position") == "0 m SE side"
  tab.click("Dive")
  tab.press("down")
  tab.click("Circle right")
  tab.press("right")
  wait(4s)
  expect read(tab, ".position") == "30 m E side"
  tab.click("Surface")
  tab.press("left")
  tab.press("left")
  wait(4s)
  expect read(tab, ".position") == "0 m SE side"
}

test "a drag turns the island and pulls her under, and stops when it's interrupted" {
  set_time_limit(120s)
  tab = set_out()
  tab.finger_down(css(".sea"), 300.0, 400.0)
  tab.finger_move(css(".sea"), 700.0, 400.0)
  tab.finger_move(css(".sea"), 700.0, 230.0)
  tab.cancel_touch()
  tab.point_at(css(".sea"), 500.0, 50.0)
  wait(4s)
  expect read(tab, ".position") == "21 m SW side"
}

test "the wheel dives, rises and circles" {
  set_time_limit(120s)
  tab = set_out()
  tab.set_reduced_motion(true)
  for (right, down, position) in [
    (0.0, 340.0, "21 m SE side"),
    (0.0, 340.0, "77 m SE side"),
    (0.0, -1000.0, "0 m SE side"),
    (600.0, 0.0, "0 m E side"),
  ] {
    tab.scroll_by(css(".sea"), right, down)
    wait(1s)
    expect read(tab, ".position") == position
  }
}

test "from the terrace on High Fern's northwest side, circling right takes her west" {
  set_time_limit(120s)
  tab = with_finds(["1-terrace"])
  tab.set_reduced_motion(true)
  tab.press("l")
  tab.click("Go there")
  wait(1s)
  expect read(tab, ".position") == "27 m NW side"
  for _ in 0..2 { tab.click("Circle right") }
  wait(1s)
  expect read(tab, ".position") == "27 m W side"
}

test "sailing on leads to an older island, and the years pass on the way" {
  set_time_limit(120s)
  tab = set_out()
  expect read(tab, "h2, .stage") == "Kindling | Active volcano · 300,000 years old"
  expect read(tab, ".figures") == "Volcano's peak 1,300 m above the sea · sunk 0 m"
  expect tab.is_disabled("Sail back") and chain_years(tab) is none
  tab.click("Sail on")
  wait(2s)
  expect tab.is_disabled("Dive")
  expect chain_years(tab) is some(years) and 300_000 < years < 900_000

  // A screen reader announces where she's bound, and not the years.
  expect read(tab, ".instruments :is([role=status], [role=alert], [aria-live])")
    == "Sailing for High Fern…"
  wait(7s)
  expect chain_years(tab) is none
  expect read(tab, "h2, .stage") == "High Fern | Fringing reef · 900,000 years old"

  // That's 900 m × 60 / 110 of settling, and 130 m a million years for 600,000 years.
  expect read(tab, ".figures").ends_with("sunk 569 m")
}

test "she can turn back halfway" {
  set_time_limit(120s)
  tab = set_out()
  tab.press("n")
  wait(2s)
  tab.press("b")
  tab.press("b")
  wait(6s)
  expect read(tab, "h2, .stage") == "Kindling | Active volcano · 300,000 years old"
}

test "from Kindling to High Fern, each has its own age in every frame" {
  set_time_limit(120s)
  tab = set_out()
  own = [
    "Kindling | Active volcano · 300,000 years old",
    "High Fern | Fringing reef · 900,000 years old",
  ]
  always(
    () => own.has(read(tab, "h2, .stage")),
    () => {
      tab.click("Sail on")
      wait(9s)
    },
  )

  expect read(tab, "h2, .stage") == own[1]
}

test "the chain's age runs one way from island to island, while each that she passes keeps its own" {
  set_time_limit(240s)
  ages = [
    "Kindling | Active volcano · 300,000 years old",
    "High Fern | Fringing reef · 900,000 years old",
    "Two Shores | Barrier reef · 2.4 million years old",
    "Last Tooth | Last peak · 4.3 million years old",
    "Garland | Atoll · 6.5 million years old",
    "Little Halo | Atoll · 9.2 million years old",
    "The Sleeper | Drowned island · 13.4 million years old",
  ]
  (from, to) = each((0, 1), (6, 0))
  tab = set_out()
  arrive_at(tab, volcanoes[from].name)
  tab.set_reduced_motion(false)
  tab.click("Sail to {volcanoes[to].name}")
  var headings = Set<Text>(), running = List<Int>()
  for _ in 0..30 {
    headings.add(read(tab, "h2, .stage"))
    if chain_years(tab) is some(years) { running.push(years) }
    wait(500ms)
  }

  passed = ages[min(from, to)..=max(from, to)]
  expect headings.size == passed.size and passed.all(heading => headings.has(heading))
  expect chain_years(tab) is none and running[0] == volcanoes[from].age * 10_000
  if from > to { running.reverse() }
  expect running == running.sorted() and Set.of(running).size >= 6
  expect running[0] >= 300_000 and running.all(it => it <= volcanoes[max(from, to)].age * 10_000)
}
