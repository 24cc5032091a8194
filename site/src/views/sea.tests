// The picture of the sea and its islands, today and in the past.
import test_tabs { BrowserTab, TestColor, css, wait }

import ../browsing { arrive_at, read, set_out, with_cores, with_finds }
import ../geology/chain { volcanoes }

with test_tabs

test "the volcano stands dark against the sky, until a dive fills the view with water" {
  set_time_limit(120s)
  tab = set_out()
  wait(1s)
  expect tab.color_at(css(".sea"), 500.0, 170.0).b < 130
  expect tab.color_at(css(".sea"), 100.0, 20.0).b > 160
  for _ in 0..8 { tab.press("down") }
  wait(6s)
  expect read(tab, ".position") == "600 m SE side"
  expect tab.color_at(css(".sea"), 100.0, 20.0).b < 130
}

test "with less motion, every frame from any island to any lagoon shows sky or open water" {
  set_time_limit(240s)
  tab = with_finds(["2-lagoon", "3-lagoon", "4-lagoon", "5-lagoon"])
  tab.set_reduced_motion(true)
  for goal in volcanoes[2..6] {
    for start in volcanoes {
      tab.click("Sail to {start.name}")
      tab.press("l")
      tab.click("Lagoon at {goal.name}")
      always(() => tab.color_at(css(".sea"), 20.0, 20.0).b > 150, () => tab.click("Go there"))
      expect read(tab, "h2, .marker") == "{goal.name} | Lagoon"
    }
  }
}

test "just above High Fern's terrace, she sees open water and not the inside of a bump in it" {
  set_time_limit(120s)
  tab = set_out()
  tab.set_reduced_motion(true)
  for order in ["Sail on", "Dive", "Dive", "Dive"] { tab.click(order) }
  wait(1s)
  expect read(tab, "h2, .position") == "High Fern | 60 m SE side"
  expect tab.color_at(css(".sea"), 950.0, 90.0).r < 70
}

// From due north or south, the rest of the chain is straight ahead.
fn looking_along(island: Int, bearing: Int, steps_ago: Int = 0) -> BrowserTab {
  tab = with_cores([(island, bearing, 0)], width: 1000, height: 640)
  tab.set_reduced_motion(true)
  tab.type("Moment", "{steps_ago}")
  tab.click("See it then")
  tab.set_frame_rate(10)
  wait(1500ms)
  tab
}

// This waits for the moment to rest, and for the picture to sharpen.
fn wind_to(tab: BrowserTab, step: Int) {
  tab.type("This island's past", "{step}")
  wait(2s)
}

// These rows run from well above the horizon, which is at 147, to the next island's middle.
const rows = List.filled_by(19, i => 104 + 4 * Int(i))

fn ahead(tab: BrowserTab, row: Int) -> TestColor { tab.color_at(css(".sea"), 500.0, F64(row)) }

// The sea is bluer than land, and the sky is bluer or paler.
fn is_land(tab: BrowserTab, row: Int) -> Bool {
  color = ahead(tab, row)
  color.b - color.g < 22 and (row > 147 or color.g < 185)
}

fn highest_land(tab: BrowserTab) -> Int? { rows.first_where(row => is_land(tab, row)) }

// Smoke whitens the sky. From Garland, this is where Kindling's is today.
fn pallor(tab: BrowserTab, x: F64 = 512.0, y: F64 = 134.0) -> Int {
  color = tab.color_at(css(".sea"), x, y)
  color.r + color.g + color.b
}

test "from Garland's N side, Last Tooth rises 4 million years ago, with nothing there before it" {
  set_time_limit(240s)
  tab = looking_along(4, 0)
  (today, smoky) = (rows.map(row => ahead(tab, row)), pallor(tab))
  expect highest_land(tab) == 140
  for step in [0, 200] {
    wind_to(tab, step)
    expect highest_land(tab) is none and pallor(tab) < smoky - 50
  }

  clear_sky = pallor(tab, x: 520.0, y: 104.0)
  wind_to(tab, 250)
  expect highest_land(tab) == 112 and pallor(tab, x: 520.0, y: 104.0) > clear_sky + 100
  wind_to(tab, 650)
  expect rows.map(row => ahead(tab, row)) == today and pallor(tab) == smoky
}

test "from Garland's S side, Little Halo had a peak, and then stood dry in the last ice age" {
  set_time_limit(240s)
  tab = looking_along(4, 180, steps_ago: 2)
  expect highest_land(tab) == 172 and is_land(tab, 180)
  wind_to(tab, 0)
  expect highest_land(tab) == 164
  wind_to(tab, 650)
  expect highest_land(tab) is none and not is_land(tab, 180)
}

test "at any island's birth, no frame shows the younger ones, and they're back today" {
  set_time_limit(240s)
  island = each(1..7)
  tab = looking_along(island, 0)
  today = highest_land(tab)
  expect today is not none
  tab.type("This island's past", "0")
  wait(200ms)

  // For its first 100,000 years, her own island is still under water.
  always(
    () => [148, 164, 176].all(row => not is_land(tab, row)),
    () => {
      wait(1s)
      tab.click("Replay this island's life")
      wait(600ms)
    },
  )
  wind_to(tab, volcanoes[island].age)
  expect highest_land(tab) == today
}

test "under sail from Garland's birth, she sees today's islands" {
  set_time_limit(240s)
  tab = set_out()
  arrive_at(tab, "Garland")
  tab.set_frame_rate(20)

  // From the sea lane, Little Halo is off to the right. Its peak stood over this point of open sea.
  wind_to(tab, 0)
  expect tab.color_at(css(".sea"), 890.0, 170.0).b < 140
  tab.set_reduced_motion(false)
  tab.click("Sail on")
  wait(150ms)
  expect [860.0, 875.0, 890.0, 905.0, 920.0].all(x => tab.color_at(css(".sea"), x, 170.0).b > 160)
}

// How many of 80 points, in a box on the island, are dark and not green.
fn lava_in(tab: BrowserTab, left: Int, right: Int, top: Int, bottom: Int) -> Int {
  List
    .filled_by(80, i => {
      (x, y) = (left + (right - left) * (i % 16) / 15, top + (bottom - top) * (i / 16) / 4)
      tab.color_at(css(".sea"), F64(x), F64(y))
    })
    .count(color => color.g < 110 and color.g <= color.r + 8)
}

test "in the last ice age, the stranded reefs have no lava on them" {
  set_time_limit(240s)
  (island, left, right, top, bottom) =
    each((4, 300, 850, 230, 320), (5, 290, 740, 240, 288), (3, 300, 850, 280, 308))
  expect lava_in(looking_along(island, 180, steps_ago: 2), left, right, top, bottom) == 0
}

test "just after its eruptions, Garland is dark with lava" {
  set_time_limit(240s)
  expect lava_in(looking_along(4, 180, steps_ago: 619), 400, 640, 130, 250) == 80
}
