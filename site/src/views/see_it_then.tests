// "See it then", from a core to the island as it was.
import test_tabs { BrowserTab, css, wait }

import ../browsing {
  arrive_at, control_of, garland, open_core, read, set_out, store_cores, store_finds, two_shores,
}

with test_tabs

const past = "This island's past"

// She has one find and both cores.
fn equipped(width: Int = 400, height: Int = 700, has_touch: Bool = false) -> BrowserTab {
  tab = set_out(width: width, height: height, has_touch: has_touch)
  store_finds(tab, ["4-lagoon"])
  store_cores(tab, [(4, 180, 3150), (2, 120, 4650)])
  tab
}

fn use_button(tab: BrowserTab, core: Str) {
  tab.click(control_of(core, "See it then"))
  wait(1s)
}

fn shown(tab: BrowserTab) -> Text { read(tab, ".heading h2, .stage, .past strong") }

const ice_age = "Garland | Stranded reef · 6.48 million years old | 20,000 years ago"
const today = "Garland | Atoll · 6.5 million years old | Today"

test "Garland's core shows its reef in the last ice age, and the log is as it was" {
  set_time_limit(120s)
  tab = equipped()
  arrive_at(tab, "Garland")
  saved = ["log", "cores"].map(key => tab.stored(:local, key))
  open_core(tab, garland, steps_ago: 2)
  listed = read(tab, ".contents button, .cores .link")
  tab.click("See it then")
  expect tab.count(css("dialog")) == 0 and shown(tab) == ice_age
  wait(1s)
  expect read(tab, ".figures, .position")
    == "Volcano's peak 20 m below the sea · sunk 1,099 m | 0 m S side"
  expect tab.value(past) == "648"
  tab.press("l")
  expect read(tab, ".contents button, .cores .link") == listed
  expect ["log", "cores"].map(key => tab.stored(:local, key)) == saved
}

test "from 20,000 years ago, the keys and a replay go on to the stops" {
  set_time_limit(120s)
  tab = equipped()
  arrive_at(tab, "Garland")
  for (key, expected) in [
    ("left", "Garland | Atoll · 6.4 million years old | 100,000 years ago"),
    ("right", today),
    ("end", today),
  ] {
    open_core(tab, garland, steps_ago: 2)
    use_button(tab, garland)
    tab.press_in(past, key)
    expect shown(tab) == expected and tab.attribute(past, "step") == "10"
  }

  open_core(tab, garland, steps_ago: 2)
  use_button(tab, garland)
  always(
    () => shown(tab) == ice_age or shown(tab) == today,
    () => {
      tab.click("Replay this island's life")
      wait(1s)
    },
  )
  expect shown(tab) == today
}

test "from 20,000 years ago, the pointer takes the slider to a stop, or to today" {
  set_time_limit(120s)
  tab = equipped()
  arrive_at(tab, "Garland")
  width = tab.bounding_box(past).width
  for (from, to, expected) in [
    (width - 8.0, width + 4.0, "650 | Today"),
    (width / 2.0 + 1.0, width / 2.0 + 1.0, "330 | 3.2 million years ago"),
  ] {
    open_core(tab, garland, steps_ago: 2)
    use_button(tab, garland)
    tab.point_at(past, from, 9.0)
    tab.pointer_down()
    tab.point_at(past, to, 9.0)
    tab.pointer_up()
    expect "{tab.value(past)} | {read(tab, ".past strong")}" == expected
  }
}

test "from the past, the first entry brings back today, and the second is where the curve marks it" {
  set_time_limit(120s)
  tab = equipped()
  arrive_at(tab, "Garland")
  tab.type(past, "520")
  expect read(tab, ".past strong") == "1.3 million years ago"
  open_core(tab, garland)
  use_button(tab, garland)
  expect shown(tab) == today and tab.is_enabled("Drill a core")
  open_core(tab, garland)
  tab.click("Older entry")
  expect read(tab, ".water strong, .entry strong") == "10,000 years ago | Dry"
  use_button(tab, garland)
  expect shown(tab) == "Garland | Stranded reef · 6.49 million years old | 10,000 years ago"
  expect read(tab, ".figures") == "Volcano's peak 86 m below the sea · sunk 1,100 m"
}

test "a core that's just been drilled shows Two Shores' first coral, and she can dive there" {
  set_time_limit(120s)
  tab = equipped()
  arrive_at(tab, "Two Shores")
  store_cores(tab, [])
  tab.click("Drill a core")
  tab.type("Bearing", "120")
  tab.type("Distance from the middle", "4650")
  tab.click("Drill")
  tab.press_in("Entry", "end")
  use_button(tab, two_shores)
  first_coral = "Two Shores | Fringing reef · 310,000 years old | 2.09 million years ago"
  expect tab.count(css("dialog")) == 0 and shown(tab) == first_coral
  expect read(tab, ".figures") == "Volcano's peak 1,609 m above the sea · sunk 13 m"
  tab.click("Dive")
  wait(1s)
  expect shown(tab) == first_coral and read(tab, ".position") == "12 m SE side"
}

test "each of two cores shows its own island, back to its birth and no further" {
  set_time_limit(120s)
  tab = equipped()
  arrive_at(tab, "Two Shores")
  for (steps_ago, expected) in [
    (210, "Active volcano · 300,000 years old | 2.1 million years ago"),
    (240, "Active volcano · 0 years old | 2.4 million years ago"),
  ] {
    open_core(tab, two_shores)
    tab.type("Compare with", garland)
    tab.type(control_of(garland, "Moment"), "{steps_ago}")
    use_button(tab, two_shores)
    expect shown(tab) == "Two Shores | {expected}"
  }

  arrive_at(tab, "Garland")
  open_core(tab, two_shores)
  tab.type("Compare with", garland)
  tab.type(control_of(garland, "Moment"), "241")
  expect tab.is_disabled(control_of(two_shores, "See it then"))
  use_button(tab, garland)
  expect shown(tab) == "Garland | Stranded reef · 4.09 million years old | 2.41 million years ago"
}

test "from another island's replay, she sails by today's islands and arrives at her moment" {
  set_time_limit(120s)
  tab = equipped()
  arrive_at(tab, "Two Shores")
  tab.set_reduced_motion(false)
  tab.click("Replay this island's life")
  open_core(tab, garland, steps_ago: 2)
  tab.click("See it then")
  expect read(tab, ".hint [role=status]") == "Sailing for Garland…"
  var seen = Set<Text>()
  for _ in 0..30 {
    seen.add(shown(tab))
    wait(500ms)
  }

  expect seen == Set.of([
    "Two Shores | Barrier reef · 2.4 million years old | Today",
    "Last Tooth | Last peak · 4.3 million years old | Today",
    today,
    ice_age,
  ])
  expect shown(tab) == ice_age and read(tab, ".position") == "0 m S side"
  expect tab.value(past) == "648"
}

test "from down in the lagoon, or in the island's own replay, she surfaces and the moment holds" {
  set_time_limit(120s)
  tab = equipped()
  arrive_at(tab, "Garland")
  if each(false, true) {
    tab.click("Replay this island's life")
  } else {
    tab.press("l")
    tab.click("Go there")
    wait(1s)
    expect read(tab, ".position") == "21 m NW side"
  }

  open_core(tab, garland, steps_ago: 2)
  use_button(tab, garland)
  expect shown(tab) == ice_age and read(tab, ".position") == "0 m S side"
}

test "Kindling's core, which has no moments to choose, shows it today" {
  set_time_limit(120s)
  tab = equipped()
  arrive_at(tab, "Garland")
  store_cores(tab, [(0, 270, 0)])
  open_core(tab, "Kindling, 270°, 0 m")
  use_button(tab, "Kindling, 270°, 0 m")
  expect shown(tab) == "Kindling | Active volcano · 300,000 years old | Today"
  expect read(tab, ".position") == "0 m W side"
}

fn tab_to(tab: BrowserTab, control: Str) {
  for _ in 0..30 {
    if tab.is_focused(control) { return }
    tab.press("tab")
  }

  expect tab.is_focused(control)
}

test "the keys alone reach the ice age, and then circle the island, wherever the focus had been" {
  set_time_limit(120s)
  tab = equipped()
  arrive_at(tab, "Garland")
  (start, key, control) =
    each(("Log 1/14", "enter", garland), (past, "l", garland), (past, "d", "Drill"))
  tab_to(tab, start)
  tab.press(key)
  if key == "d" { tab.type("Bearing", "180") }
  tab_to(tab, control)
  tab.press("enter")
  tab_to(tab, "Moment")
  for _ in 0..2 { tab.press("right") }
  tab_to(tab, "See it then")
  tab.press("enter")
  expect tab.is_focused(css(".sea"))
  for _ in 0..3 { tab.press("left") }
  wait(1s)
  expect shown(tab) == ice_age and read(tab, ".position") == "0 m W side"
}

// Scrolls the core to a button, which then has to be whole in the window, and clear of the header.
fn tap_in_view(tab: BrowserTab, core: Str, width: Int, height: Int) {
  button = control_of(core, "See it then")
  tab.scroll_by(css(".core"), 0.0, tab.bounding_box(button).y - F64(height) / 2.0)
  (box, header) = (tab.bounding_box(button), tab.bounding_box(css(".core header")))
  expect 0.0 <= box.x and box.x + box.width <= F64(width) and box.height >= 32.0
  expect header.y + header.height <= box.y and box.y + box.height <= F64(height)
  expect not tab.overflows_horizontally(css(".core"))
  tab.tap(button)
  wait(1s)
}

test "in the smallest windows, a finger reaches the ice age, and either button of two cores" {
  set_time_limit(240s)
  (width, height) = each((320, 400), (480, 280))
  tab = equipped(width: width, height: height, has_touch: true)
  arrive_at(tab, "Garland")
  tab.tap("Log 1/14")
  tab.tap(garland)
  for _ in 0..2 { tab.tap("Earlier moment") }
  tap_in_view(tab, garland, width, height)
  expect shown(tab) == ice_age and read(tab, ".position") == "0 m S side"
  for (core, expected) in [
    (two_shores, "Two Shores | Active volcano · 300,000 years old"),
    (garland, "Garland | Last peak · 4.4 million years old"),
  ] {
    tab.tap("Log 1/14")
    tab.tap(garland)
    tab.type("Moment", "210")
    tab.type("Compare with", two_shores)
    tap_in_view(tab, core, width, height)
    expect shown(tab) == "{expected} | 2.1 million years ago"
  }
}

test "a double click doesn't go on to move the slider that was under the button" {
  set_time_limit(120s)
  tab = equipped(width: 320, height: 400)
  arrive_at(tab, "Garland")
  slider = tab.bounding_box(past)
  open_core(tab, garland, steps_ago: 2)
  box = tab.bounding_box("See it then")
  tab.scroll_by(css(".core"), 0.0, box.y + box.height / 2.0 - slider.y - slider.height / 2.0)
  expect tab.bounding_box("See it then").overlaps(slider)
  tab.double_click("See it then")
  wait(1s)
  expect shown(tab) == ice_age
}
