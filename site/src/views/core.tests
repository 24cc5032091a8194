import test_tabs { BrowserTab, css }

import ../browsing { read, with_cores, with_finds }
import ../geology/chain { volcanoes }
import ../geology/island { Island }

with test_tabs

fn entry(tab: BrowserTab) -> Text { read(tab, ".entry > *") }

test "she steps through Garland's reef from the youngest entry, and jumps to the oldest" {
  set_time_limit(120s)
  tab = with_finds(["4-reef"])
  tab.press("l")
  tab.click("Drill here")
  expect read(tab, ".core h3, .summary")
    == "Garland, 180°, 3,150 m | 823.61 m thick, with 25 layers of coral and 228 of sand."
  expect entry(tab)
    == "Living coral | Entry 1 of 314 | Today · 10.59 m thick, begun in 11.09 m of water"
  tab.click("Older entry")
  expect entry(tab) == "Dry | Entry 2 of 314 | 10,000 to 90,000 years ago"
  tab.click("Older entry")
  expect entry(tab)
    == "Old coral | Entry 3 of 314 | 100,000 years ago · 10.60 m thick, begun in 11.10 m of water"
  tab.press_in("Entry", "end")
  expect entry(tab) == "Dry | Entry 314 of 314 | 5.71 to 6.19 million years ago"

  // A button that has reached the end keeps the focus, and goes no further.
  tab.click("Younger entry")
  tab.focus("Older entry")
  for _ in 0..2 { tab.press("enter") }
  expect entry(tab).contains("Entry 314 of") and tab.is_focused("Older entry")
}

test "the keys step through all 304 of The Sleeper's entries, even a layer of one centimeter" {
  set_time_limit(240s)
  tab = with_cores([(6, 0, 0)])
  core = drill(volcanoes.map(it => Island(it)), Spot { island: 6, spoke: 0, column: 0 })
  tab.focus("Entry")
  var seen = List<Text>()
  for i, it in core.entries {
    expect entry(tab) == "{kind_of(it, core)} | Entry {i + 1} of 304 | {details_of(it)}"
    seen.push(read(tab, ".entry span"))
    tab.press("right")
  }

  expect seen.has("2.44 million years ago · 0.01 m thick, begun in 7.59 m of water")
}

test "bare rock has its one gap, and Kindling says that it's still erupting" {
  set_time_limit(120s)
  (spot, expected) = each(
    ((2, 0, 0), "Dry | Entry 1 of 1 | Today to 2.09 million years ago"),
    ((1, 0, 6350), "Too deep | Entry 1 of 1 | Today to 590,000 years ago"),
    ((0, 0, 0), "Still erupting"),
  )
  tab = with_cores([spot])
  expect read(tab, ".summary").starts_with("Bare volcano rock.") and entry(tab) == expected
  expect read(tab, ".extent").contains("above") == (spot.2 == 0)
}
