import test_tabs { css, wait }

import ./browsing { arrive_at, read, set_out, with_finds }

with test_tabs

test "the hints lead to the first find, which is logged once and kept" {
  set_time_limit(120s)
  tab = set_out()
  expect read(tab, ".hint").starts_with("Something is hissing: circle left and dive.")
  tab.press("f")
  expect read(tab, ".open-log, .log") == "Log 0/14"
  for key in ["left", "down", "down"] { tab.press(key) }
  wait(5s)
  tab.click("Look closer")
  expect read(tab, "h3, .whereabouts span") == "Pillow lava | Kindling, S side, 59 m down"
  tab.press("escape")
  expect read(tab, ".hint") == "You've logged all there is here. Sail on."
  tab.click("Pillow lava")
  expect tab.stored(:local, "log") == `{"found":["0-lava"]}`
  tab.reload()
  expect read(tab, ".open-log") == "Log 1/14"
}

test "an empty log says what to do, and one that names unknown finds counts as empty" {
  set_time_limit(120s)
  tab = with_finds(["9-kraken"])
  expect read(tab, ".open-log") == "Log 0/14"
  tab.press("l")
  expect read(tab, ".log .story").starts_with("The pages are blank.")
  expect tab.count(css(".unfound")) == 14
}

test "the log takes her back to a find on another island" {
  set_time_limit(120s)
  tab = with_finds(["1-terrace", "4-lagoon"])
  tab.press("l")
  tab.click("Drowned terrace at High Fern")
  tab.click("Go there")
  wait(13s)
  expect read(tab, ".heading h2, .marker, .position")
    == "High Fern | Drowned terrace | 27 m NW side"
}

test "a full log says so, and is only erased once she agrees" {
  set_time_limit(120s)
  tab = with_finds([
    "0-lava", "1-reef", "1-terrace", "1-lower_terrace", "2-lagoon", "2-terrace", "3-lagoon",
    "3-terrace", "4-reef", "4-lagoon", "4-terrace", "5-reef", "5-lagoon", "6-summit",
  ])
  expect read(tab, ".hint").starts_with("Your log is full.")
  tab.press("l")
  tab.click("Start a new log")
  tab.click("Cancel")
  expect tab.count(css(".contents button")) == 14
  tab.click("Start a new log")
  tab.click("Erase")
  expect read(tab, ".open-log, .log") == "Log 0/14"
}

test "by the keys alone, she logs the first find, swims up to it and leaves it" {
  set_time_limit(120s)
  tab = set_out()
  tab.set_reduced_motion(true)
  for key in ["left", "down", "down"] { tab.press(key) }
  wait(1s)
  expect read(tab, ".hint, .position") == "There it is. Look closer. | 30 m S side"
  tab.press("f")
  expect read(tab, ".open-log, .log h3") == "Log 1/14 | Pillow lava"
  tab.press("escape")
  wait(1s)
  expect read(tab, ".marker, .position") == "Pillow lava | 26 m S side"
  tab.press("s")
  wait(1s)
  expect read(tab, ".marker, .position") == "0 m S side"
}

test "a new log takes her from Garland's past back to the start, where Help still opens" {
  set_time_limit(120s)
  tab = with_finds(["4-reef"])
  arrive_at(tab, "Garland")
  tab.type("This island's past", "520")
  expect read(tab, ".heading h2, .past strong") == "Garland | 1.3 million years ago"
  tab.press("l")
  tab.click("Start a new log")
  tab.click("Erase")
  wait(1s)
  expect read(tab, ".heading h2, .open-log, .past strong, .position")
    == "Kindling | Log 0/14 | Today | 0 m SE side"
  expect read(tab, ".hint")
    == "Something is hissing: circle left and dive. Drag the sea, or use the arrows."
  tab.click("Help")
  expect read(tab, "dialog h2") == "How to sail"
  tab.click("Back to the sea")
  expect tab.count(css("dialog")) == 0
}
