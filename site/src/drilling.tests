import test_tabs { BrowserTab, css, open_tab, wait }

import ./browsing { control_of, read, set_out, store_cores, with_cores, with_finds }

with test_tabs

const three_finds: List<Text> = ["0-lava", "2-terrace", "4-reef"]

fn listed(tab: BrowserTab) -> List<Text> { tab.texts(css(".cores .link")) }

test "each find's core is drilled at that very spot, and is kept but not counted as a find" {
  set_time_limit(120s)
  tab = with_finds(three_finds)
  tab.press("l")
  for find in [
    "Living reef at Garland",
    "Drowned terrace at Two Shores",
    "Living reef at Garland",
  ] {
    tab.click(find)
    tab.click("Drill here")
    tab.click("Close the core")
  }

  tab.reload()
  tab.press("l")
  expect listed(tab) == ["Garland, 180°, 3,150 m", "Two Shores, 120°, 4,650 m"]
  expect read(tab, ".open-log, .heading h2, .position") == "Kindling | Log 3/14 | 0 m SE side"
}

test "with 12 cores, a find's new core is refused until one is discarded" {
  set_time_limit(120s)
  tab = with_finds(three_finds)
  store_cores(tab, List.filled_by(12, side => (1, side * 30, 500)))
  tab.press("l")
  tab.click("Drill here")
  expect tab.count(css(".core")) == 0 and listed(tab).size == 12
  expect tab.is_visible("Your log already has 12 cores. Discard one there to drill another.")
  wait(10s)
  tab.click("Discard High Fern, 0°, 500 m")
  tab.click("Drill here")
  expect read(tab, ".core h3") == "Garland, 180°, 3,150 m"
  tab.press("escape")
  expect listed(tab)[0] == "High Fern, 30°, 500 m" and listed(tab)[11] == "Garland, 180°, 3,150 m"
}

test "a double click discards one core, and not the next as well" {
  set_time_limit(120s)
  tab = set_out()
  store_cores(tab, [(4, 180, 3150), (2, 120, 4650), (0, 0, 0)])
  tab.press("l")
  tab.double_click("Discard Garland, 180°, 3,150 m")
  tab.press_in("Discard Kindling, 0°, 0 m", "enter")
  expect listed(tab) == ["Two Shores, 120°, 4,650 m"]
}

test "a core whose island or distance doesn't exist is dropped, and all the rest loads" {
  set_time_limit(120s)
  tab = with_finds(three_finds)
  store_cores(tab, [(4, 180, 3150), (7, 0, 0), (2, 0, 6400), (0, 330, 6350)])
  tab.reload()
  tab.press("l")
  expect listed(tab) == ["Garland, 180°, 3,150 m", "Kindling, 330°, 6,350 m"]
  expect read(tab, ".open-log") == "Log 3/14"

  // Nor are the finds lost when none of the cores can be read.
  tab.store(:local, "cores", `{"spots":[{"isl`)
  tab.reload()
  tab.press("l")
  tab.click("Drill here")
  expect listed(tab) == ["Garland, 180°, 3,150 m"] and read(tab, ".open-log") == "Log 3/14"
}

test "a new log erases the cores after a warning, even if there are no finds" {
  set_time_limit(120s)
  tab = set_out()
  store_cores(tab, [(4, 180, 3150)])
  tab.press("l")
  expect read(tab, ".log .story").starts_with("You have no finds yet. Circle")
  tab.click("Start a new log")
  expect tab.is_visible("Erase every find and every core, and start again?")
  tab.click("Cancel")
  expect listed(tab).size == 1
  tab.click("Start a new log")
  tab.click("Erase")
  tab.reload()
  tab.press("l")
  expect read(tab, ".cores h2") == "Cores 0/12" and listed(tab) == []
}

test "two tabs share the 12 places, and neither loses the other's core" {
  set_time_limit(120s)
  first = with_finds(three_finds)
  store_cores(first, List.filled_by(11, side => (1, side * 30, 500)))
  second = open_tab("/")
  second.set_frame_rate(2)
  for tab in [first, second] { tab.press("l") }
  second.click("Pillow lava at Kindling")
  for tab in [first, second] { tab.click("Drill here") }
  expect first.count(css(".core")) == 1 and second.count(css(".core")) == 0
  expect listed(second) == listed(first) and listed(second)[11..] == ["Garland, 180°, 3,150 m"]
}

test "a core can still be read when the browser has no room to save it" {
  set_time_limit(120s)
  tab = with_finds(three_finds)
  tab.set_storage_full(true)
  tab.press("l")
  tab.click("Drill here")
  expect read(tab, ".core h3") == "Garland, 180°, 3,150 m"
}

// Tabs through a dialog, and names each control that isn't then in the window and clear of the
// header.
fn out_of_reach(tab: BrowserTab, dialog: Str, width: Int, height: Int) -> List<Text> {
  var missed = List<Text>()
  if tab.overflows_horizontally(css(dialog)) { missed.push(dialog) }
  tab.focus(css("{dialog} header > :nth-child(2)"))
  for i in 0..tab.count(css("{dialog} :is(button, input, select)")) {
    if i > 0 { tab.press("tab") }
    (box, header) = (tab.bounding_box(css(":focus")), tab.bounding_box(css("{dialog} header")))
    top = if tab.count(css("header :focus")) == 1 { 0.0 } else { header.y + header.height }
    is_across = 0.0 <= box.x and box.x + box.width <= F64(width) and box.width >= 24.0
    is_down = top <= box.y and box.y + box.height <= F64(height)
    if not (is_across and is_down) { missed.push(tab.name_of(css(":focus"))) }
  }

  missed
}

test "in the smallest windows, a finger can drill, read and compare two cores, and close them" {
  set_time_limit(240s)
  (width, height) = each((320, 400), (480, 280))
  tab = set_out(width: width, height: height, has_touch: true)
  tab.set_reduced_motion(true)
  for (island, turn, column, nudge) in [
    ("Garland", "Next side", 64, "Nearer the middle"),
    ("Two Shores", "Side before", 92, "Further out"),
  ] {
    if tab.count(css(".core")) > 0 { tab.tap("Close the core") }
    tab.tap("Sail to {island}")
    wait(1s)
    tab.tap("Drill a core")
    expect out_of_reach(tab, ".rig", width, height) == []
    tab.tap(turn)
    across = tab.bounding_box(css(".slice")).width * (F64(column) + 32.5) / 160.0
    tab.finger_down(css(".slice"), across, 60.0)
    tab.finger_up()
    tab.tap(nudge)
    tab.tap("Drill")
    expect out_of_reach(tab, ".core", width, height) == []
  }

  tab.tap("Older entry")
  expect read(tab, ".entry strong, .water strong") == "2.01 million years ago | Old coral"
  tab.type("Compare with", "Garland, 180°, 3,150 m")
  expect read(tab, ".core h3") == "Two Shores, 120°, 4,650 m | Garland, 180°, 3,150 m"
  expect out_of_reach(tab, ".core", width, height) == []

  // She drags along Two Shores' curve to its oldest moment.
  plot = css(".reader:first-of-type .plot")
  tab.finger_down(plot, 5.0, 40.0)
  for x in [25.0, 50.0, tab.bounding_box(plot).width + 3.0] { tab.finger_move(plot, x, 40.0) }
  tab.finger_up()
  expect read(tab, ".entry strong") == "Old coral | Lagoon sand"
  tab.tap("Close the core")
  tab.tap("Log 0/14")
  tab.tap("Discard Two Shores, 120°, 4,650 m")
  expect listed(tab) == ["Garland, 180°, 3,150 m"]
  tab.tap("Close the log")
  expect tab.count(css("dialog")) == 0
}

test "in any window, the longest cores fit across it, and their controls hold still as she steps" {
  set_time_limit(240s)
  tab = with_cores([(6, 300, 2600), (6, 0, 0)])
  if each(false, true) { tab.type("Compare with", "The Sleeper, 0°, 0 m") }
  moments = control_of("The Sleeper, 300°, 2,600 m", "Moment")
  for (width, height) in [(320, 400), (420, 900), (480, 280), (630, 320), (780, 530), (1300, 900)] {
    tab.resize(width, height)
    expect not tab.overflows_horizontally(css(".core"))
    var layouts = Set<Text>()
    for steps_ago in [0, 172, 244, 1111, 1309] {
      tab.type(moments, "{steps_ago}")
      boxes = tab.bounding_boxes(css(".core :is(.plot, .stepper)"))
      layouts.add(boxes.map(box => "{box.x},{(box.y - boxes[0].y).round()}").join(" "))
    }

    expect layouts.size == 1
  }
}

test "nothing breaks under random use of the cores" {
  set_time_limit(240s)
  tab = with_cores([(4, 180, 3150), (0, 0, 0), (2, 0, 0), (1, 0, 6350)])
  tab.type("Compare with", each("Kindling, 0°, 0 m", "Two Shores, 0°, 0 m"))
  tab.run_random_steps(30)
}
