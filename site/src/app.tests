import test_tabs { BrowserTab, css, wait }

import ./browsing { arrive_at, read, set_out, with_cores, with_finds }
import ./geology/chain { volcanoes }

with test_tabs

// The chain's age as the page gives it, or none if it doesn't.
fn chain_years(tab: BrowserTab) -> Int? {
  line = try tab.texts(css(".chain-age")).first()
  (figure, unit) = match line.words().list() {
    ["The", "chain", "here", "is", figure, "years", "old"] => (figure, 1.0)
    ["The", "chain", "here", "is", figure, "million", "years", "old"] => (figure, 1e6)
    else => panic("that isn't how the chain's age is worded")
  }

  number = figure.replace(",", "").to_float() else panic("the chain's age is a number")
  (number * unit).round().to_int_clamped()
}

test "sailing on leads to an older island, and the years pass on the way" {
  set_time_limit(120s)
  tab = set_out()
  expect read(tab, "h2, .stage") == "Kindling | Active volcano · 300,000 years old"
  expect read(tab, ".figures") == "Volcano's peak 1,300 m above the sea · sunk 0 m"
  expect tab.is_disabled("Sail back") and chain_years(tab) is none
  tab.click("Sail on")
  wait(2s)
  expect tab.is_disabled("Dive")
  expect chain_years(tab) is some(years) and 300_000 < years < 900_000

  // A screen reader announces where she's bound, and not the years.
  expect read(tab, ".instruments :is([role=status], [role=alert], [aria-live])")
    == "Sailing for High Fern…"
  wait(7s)
  expect chain_years(tab) is none
  expect read(tab, "h2, .stage") == "High Fern | Fringing reef · 900,000 years old"

  // That's 900 m × 60 / 110 of settling, and 130 m a million years for 600,000 years.
  expect read(tab, ".figures").ends_with("sunk 569 m")
}

test "from Kindling to High Fern, each has its own age in every frame" {
  set_time_limit(120s)
  tab = set_out()
  own = [
    "Kindling | Active volcano · 300,000 years old",
    "High Fern | Fringing reef · 900,000 years old",
  ]
  always(
    () => own.has(read(tab, "h2, .stage")),
    () => {
      tab.click("Sail on")
      wait(9s)
    },
  )

  expect read(tab, "h2, .stage") == own[1]
}

test "the chain's age runs one way from island to island, while each that she passes keeps its own" {
  set_time_limit(240s)
  ages = [
    "Kindling | Active volcano · 300,000 years old",
    "High Fern | Fringing reef · 900,000 years old",
    "Two Shores | Barrier reef · 2.4 million years old",
    "Last Tooth | Last peak · 4.3 million years old",
    "Garland | Atoll · 6.5 million years old",
    "Little Halo | Atoll · 9.2 million years old",
    "The Sleeper | Drowned island · 13.4 million years old",
  ]
  (from, to) = each((0, 1), (6, 0))
  tab = set_out()
  arrive_at(tab, volcanoes[from].name)
  tab.set_reduced_motion(false)
  tab.click("Sail to {volcanoes[to].name}")
  var headings = Set<Text>(), running = List<Int>()
  for _ in 0..30 {
    headings.add(read(tab, "h2, .stage"))
    if chain_years(tab) is some(years) { running.push(years) }
    wait(500ms)
  }

  passed = ages[min(from, to)..=max(from, to)]
  expect headings.size == passed.size and passed.all(heading => headings.has(heading))
  expect chain_years(tab) is none and running[0] == volcanoes[from].age * 10_000
  if from > to { running.reverse() }
  expect running == running.sorted() and Set.of(running).size >= 6
  expect running[0] >= 300_000 and running.all(it => it <= volcanoes[max(from, to)].age * 10_000)
}

test "the buttons and the keys circle and dive" {
  set_time_limit(120s)
  tab = set_out()
  expect read(tab, ".position") == "0 m SE side"
  tab.click("Dive")
  tab.press("down")
  tab.click("Circle right")
  tab.press("right")
  wait(4s)
  expect read(tab, ".position") == "30 m E side"
  tab.click("Surface")
  tab.press("left")
  tab.press("left")
  wait(4s)
  expect read(tab, ".position") == "0 m SE side"
}

test "a drag turns the island and pulls her under, and stops when it's interrupted" {
  set_time_limit(120s)
  tab = set_out()
  tab.finger_down(css(".sea"), 300.0, 400.0)
  tab.finger_move(css(".sea"), 700.0, 400.0)
  tab.finger_move(css(".sea"), 700.0, 230.0)
  tab.cancel_touch()
  tab.point_at(css(".sea"), 500.0, 50.0)
  wait(4s)
  expect read(tab, ".position") == "21 m SW side"
}

test "she can turn back halfway" {
  set_time_limit(120s)
  tab = set_out()
  tab.press("n")
  wait(2s)
  tab.press("b")
  tab.press("b")
  wait(6s)
  expect read(tab, "h2, .stage") == "Kindling | Active volcano · 300,000 years old"
}

test "the volcano stands dark against the sky, until a dive fills the view with water" {
  set_time_limit(120s)
  tab = set_out()
  wait(1s)
  expect tab.color_at(css(".sea"), 500.0, 170.0).b < 130
  expect tab.color_at(css(".sea"), 100.0, 20.0).b > 160
  for _ in 0..8 { tab.press("down") }
  wait(6s)
  expect read(tab, ".position") == "600 m SE side"
  expect tab.color_at(css(".sea"), 100.0, 20.0).b < 130
}

// Whether these are all inside the window, and clear of each other.
fn all_fit(tab: BrowserTab, selector: Str, width: Int, height: Int) -> Bool {
  boxes = tab.bounding_boxes(css(selector))
  for i, box in boxes {
    if box.x < 0.0 or box.x + box.width > F64(width) { return false }
    if box.y < 0.0 or box.y + box.height > F64(height) { return false }
    if boxes[..i].any(other => other.overlaps(box)) { return false }
  }

  true
}

// The windows in which they aren't.
fn misfits(tab: BrowserTab, selector: Str) -> List<Text> {
  var windows = List<Text>()
  for height in [280, 320, 400, 530, 900] {
    for width in [320, 420, 480, 568, 630, 700, 780, 870] {
      if width < 480 and height < 400 { continue }
      tab.resize(width, height)
      if not all_fit(tab, selector, width, height) { windows.push("{width} by {height}") }
    }
  }

  windows
}

test "on a phone, the instruments are all on the screen and clear of each other" {
  set_time_limit(120s)
  (width, height) = each((360, 700), (780, 370), (568, 320))
  expect all_fit(set_out(width: width, height: height), ".instruments > *", width, height)
}

test "in any window from 320 by 400 or 480 by 280 up, every control is in reach" {
  set_time_limit(240s)
  tab = set_out()

  // Two Shores has the longest hint and the longest sentence, and a dive there brings up a marker.
  arrive_at(tab, "Two Shores")
  has_marker = each(false, true)
  if has_marker {
    for key in ["right", "right", "right", "right", "right", "down"] { tab.press(key) }
    wait(1s)
  }

  expect tab.count(css(".marker")) == if has_marker { 1 } else { 0 }
  selector = if has_marker { ".instruments :is(button, input)" } else { ".instruments > *" }
  expect misfits(tab, selector) == []
}

test "on a touch screen too, every control is in reach in any of those windows" {
  set_time_limit(240s)
  tab = set_out(has_touch: true)
  tab.set_reduced_motion(true)
  tab.tap("Sail to Two Shores")
  wait(1s)
  expect misfits(tab, ".instruments :is(h1, h2, button, input)") == []
}

test "in any of those windows, the chain's age is in full view, and clear of all text and controls" {
  set_time_limit(240s)
  tab = set_out()

  // Two Shores has the longest sentence, and the way to The Sleeper has the longest ages.
  arrive_at(tab, each("Two Shores", "Garland", "Little Halo"))
  tab.set_reduced_motion(false)
  tab.click("Sail on")
  wait(1500ms)
  expect misfits(tab, ".instruments > *") == []
  expect misfits(tab, ".instruments :is(h1, h2, p, button, input)") == []
  tab.resize(320, 400)
  expect chain_years(tab) is not none and not tab.overflows_horizontally(css(".chain-age"))
}

test "in any of those windows, the longest moment from a core is in full view" {
  set_time_limit(240s)
  tab = with_cores([(6, 300, 2600)], has_touch: each(false, true))
  tab.set_reduced_motion(true)
  tab.type("Moment", "1009")
  tab.click("See it then")
  wait(2s)
  expect read(tab, ".past strong") == "10.09 million years ago"
  expect misfits(tab, ".past strong, .instruments :is(h1, h2, button, input), .heading p, .hint")
    == []
  tab.resize(320, 400)
  expect not tab.overflows_horizontally(css(".past p"))
}

test "nothing breaks under random use" {
  set_time_limit(240s)
  with_finds(["0-lava", "2-lagoon", "6-summit"]).run_random_steps(30)
}

test "the chart shows land just where a volcano is still above the sea" {
  set_time_limit(120s)
  tab = set_out()
  has_land = [1, 2, 3, 4, 5, 6, 7].map(nth => {
    points = tab.attribute(css(".islands button:nth-of-type({nth}) .land"), "points")
    (points else panic("each island has an outline")).contains(",-")
  })

  expect has_land == [true, true, true, true, false, false, false]
}

test "with less motion, every frame from any island to any lagoon shows sky or open water" {
  set_time_limit(240s)
  tab = with_finds(["2-lagoon", "3-lagoon", "4-lagoon", "5-lagoon"])
  tab.set_reduced_motion(true)
  for goal in volcanoes[2..6] {
    for start in volcanoes {
      tab.click("Sail to {start.name}")
      tab.press("l")
      tab.click("Lagoon at {goal.name}")
      always(() => tab.color_at(css(".sea"), 20.0, 20.0).b > 150, () => tab.click("Go there"))
      expect read(tab, "h2, .marker") == "{goal.name} | Lagoon"
    }
  }
}

test "just above High Fern's terrace, she sees open water and not the inside of a bump in it" {
  set_time_limit(120s)
  tab = set_out()
  tab.set_reduced_motion(true)
  for order in ["Sail on", "Dive", "Dive", "Dive"] { tab.click(order) }
  wait(1s)
  expect read(tab, "h2, .position") == "High Fern | 60 m SE side"
  expect tab.color_at(css(".sea"), 950.0, 90.0).r < 70
}

test "the wheel dives, rises and circles" {
  set_time_limit(120s)
  tab = set_out()
  tab.set_reduced_motion(true)
  for (right, down, position) in [
    (0.0, 340.0, "21 m SE side"),
    (0.0, 340.0, "77 m SE side"),
    (0.0, -1000.0, "0 m SE side"),
    (600.0, 0.0, "0 m E side"),
  ] {
    tab.scroll_by(css(".sea"), right, down)
    wait(1s)
    expect read(tab, ".position") == position
  }
}
