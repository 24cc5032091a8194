import test_tabs { BrowserTab, css, open_tab, wait }

import ./browsing { read, set_out, store_cores, with_finds }

with test_tabs

const three_finds: List<Text> = ["0-lava", "2-terrace", "4-reef"]

fn listed(tab: BrowserTab) -> List<Text> { tab.texts(css(".cores .link")) }

test "each find's core is drilled at that very spot, and is kept but not counted as a find" {
  set_time_limit(120s)
  tab = with_finds(three_finds)
  tab.press("l")
  for find in [
    "Living reef at Garland",
    "Drowned terrace at Two Shores",
    "Living reef at Garland",
  ] {
    tab.click(find)
    tab.click("Drill here")
    tab.click("Close the core")
  }

  tab.reload()
  tab.press("l")
  expect listed(tab) == ["Garland, 180°, 3,150 m", "Two Shores, 120°, 4,650 m"]
  expect read(tab, ".open-log, .heading h2, .position") == "Kindling | Log 3/14 | 0 m SE side"
}

test "with 12 cores, a find's new core is refused until one is discarded" {
  set_time_limit(120s)
  tab = with_finds(three_finds)
  store_cores(tab, List.filled_by(12, side => (1, side * 30, 500)))
  tab.press("l")
  tab.click("Drill here")
  expect tab.count(css(".core")) == 0 and listed(tab).size == 12
  expect tab.is_visible("Your log already has 12 cores. Discard one there to drill another.")
  wait(10s)
  tab.click("Discard High Fern, 0°, 500 m")
  tab.click("Drill here")
  expect read(tab, ".core h3") == "Garland, 180°, 3,150 m"
  tab.press("escape")
  expect listed(tab)[0] == "High Fern, 30°, 500 m" and listed(tab)[11] == "Garland, 180°, 3,150 m"
}

test "a double click discards one core, and not the next as well" {
  set_time_limit(120s)
  tab = set_out()
  store_cores(tab, [(4, 180, 3150), (2, 120, 4650), (0, 0, 0)])
  tab.press("l")
  tab.double_click("Discard Garland, 180°, 3,150 m")
  tab.press_in("Discard Kindling, 0°, 0 m", "enter")
  expect listed(tab) == ["Two Shores, 120°, 4,650 m"]
}

test "a core whose island or distance doesn't exist is dropped, and all the rest loads" {
  set_time_limit(120s)
  tab = with_finds(three_finds)
  store_cores(tab, [(4, 180, 3150), (7, 0, 0), (2, 0, 6400), (0, 330, 6350)])
  tab.reload()
  tab.press("l")
  expect listed(tab) == ["Garland, 180°, 3,150 m", "Kindling, 330°, 6,350 m"]
  expect read(tab, ".open-log") == "Log 3/14"

  // Nor are the finds lost when none of the cores can be read.
  tab.store(:local, "cores", `{"spots":[{"isl`)
  tab.reload()
  tab.press("l")
  tab.click("Drill here")
  expect listed(tab) == ["Garland, 180°, 3,150 m"] and read(tab, ".open-log") == "Log 3/14"
}

test "a new log erases the cores after a warning, even if there are no finds" {
  set_time_limit(120s)
  tab = set_out()
  store_cores(tab, [(4, 180, 3150)])
  tab.press("l")
  expect read(tab, ".log .story").starts_with("You have no finds yet. Circle")
  tab.click("Start a new log")
  expect tab.is_visible("Erase every find and every core, and start again?")
  tab.click("Cancel")
  expect listed(tab).size == 1
  tab.click("Start a new log")
  tab.click("Erase")
  tab.reload()
  tab.press("l")
  expect read(tab, ".cores h2") == "Cores 0/12" and listed(tab) == []
}

test "two tabs share the 12 places, and neither loses the other's core" {
  set_time_limit(120s)
  first = with_finds(three_finds)
  store_cores(first, List.filled_by(11, side => (1, side * 30, 500)))
  second = open_tab("/")
  second.set_frame_rate(2)
  for tab in [first, second] { tab.press("l") }
  second.click("Pillow lava at Kindling")
  for tab in [first, second] { tab.click("Drill here") }
  expect first.count(css(".core")) == 1 and second.count(css(".core")) == 0
  expect listed(second) == listed(first) and listed(second)[11..] == ["Garland, 180°, 3,150 m"]
}

test "a core can still be read when the browser has no room to save it" {
  set_time_limit(120s)
  tab = with_finds(three_finds)
  tab.set_storage_full(true)
  tab.press("l")
  tab.click("Drill here")
  expect read(tab, ".core h3") == "Garland, 180°, 3,150 m"
}

fn drill_out_to(tab: BrowserTab, distance: Int) {
  tab.press("d")
  tab.type("Distance from the middle", "{distance}")
  tab.click("Drill")
}

test "a log from before there were cores keeps 12 in order, and refuses a 13th" {
  set_time_limit(240s)
  tab = with_finds(["0-lava", "2-terrace", "4-reef"])
  tab.resize(400, 500)
  distances = [600, 0, 6350, 50, 900, 850, 100, 700, 150, 500, 200, 400]
  for distance in distances {
    drill_out_to(tab, distance)
    tab.press("escape")
  }

  tab.reload()
  drill_out_to(tab, 600)
  expect read(tab, ".core h3") == "Kindling, 150°, 600 m"
  tab.press("escape")
  drill_out_to(tab, 250)
  expect tab.is_visible("Your log already has 12 cores. Discard one there to drill another.")
  expect tab.count(css(".core")) == 0
  tab.click("Don't drill")
  tab.press("l")
  names = (distances[..] + [250]).map(it => "Kindling, 150°, {it.with_commas()} m")
  expect listed(tab) == names[..12] and read(tab, ".open-log") == "Log 3/14"
  wait(10s)
  tab.click("Discard Kindling, 150°, 600 m")
  tab.click("Close the log")
  drill_out_to(tab, 250)
  for key in ["escape", "l"] { tab.press(key) }
  expect listed(tab) == names[1..]
}
