import test_tabs { BrowserTab, css }

import ../browsing { control_of, garland, read, store_cores, two_shores, with_cores, with_finds }
import ../geology/chain { simulate_chain }

with test_tabs

fn entry(tab: BrowserTab) -> Text { read(tab, ".entry > *") }

test "she steps through Garland's reef from the youngest entry, and jumps to the oldest" {
  set_time_limit(120s)
  tab = with_finds(["4-reef"])
  tab.press("l")
  tab.click("Drill here")
  expect read(tab, ".core h3, .summary")
    == "Garland, 180°, 3,150 m | 823.61 m thick, with 25 layers of coral and 228 of sand."
  expect entry(tab)
    == "Living coral | Entry 1 of 314 | Today · 10.59 m thick, begun in 11.09 m of water"
  tab.click("Older entry")
  expect entry(tab) == "Dry | Entry 2 of 314 | 10,000 to 90,000 years ago"
  tab.click("Older entry")
  expect entry(tab)
    == "Old coral | Entry 3 of 314 | 100,000 years ago · 10.60 m thick, begun in 11.10 m of water"
  tab.press_in("Entry", "end")
  expect entry(tab) == "Dry | Entry 314 of 314 | 5.71 to 6.19 million years ago"

  // A button that has reached the end keeps the focus, and goes no further.
  tab.click("Younger entry")
  tab.focus("Older entry")
  for _ in 0..2 { tab.press("enter") }
  expect entry(tab).contains("Entry 314 of") and tab.is_focused("Older entry")
}

test "the keys step through all 304 of The Sleeper's entries, even a layer of one centimeter" {
  set_time_limit(240s)
  tab = with_cores([(6, 0, 0)])
  core = drill(simulate_chain(), Spot { island: 6, side: 0, column: 0 })
  tab.focus("Entry")
  var seen = List<Text>()
  for i, it in core.entries {
    expect entry(tab) == "{kind_of(it, core)} | Entry {i + 1} of 304 | {details_of(it)}"
    seen.push(read(tab, ".entry span"))
    tab.press("right")
  }

  expect seen.has("2.44 million years ago · 0.01 m thick, begun in 7.59 m of water")
}

test "bare rock has its one gap, and Kindling says that it's still erupting" {
  set_time_limit(120s)
  (spot, expected) = each(
    ((2, 0, 0), "Dry | Entry 1 of 1 | Today to 2.09 million years ago"),
    ((1, 0, 6350), "Too deep | Entry 1 of 1 | Today to 590,000 years ago"),
    ((0, 0, 0), "Still erupting"),
  )
  tab = with_cores([spot])
  expect read(tab, ".summary").starts_with("Bare volcano rock.") and entry(tab) == expected
  expect tab.is_visible("It has no entries, since the volcano is still erupting.") == (spot.0 == 0)
  expect read(tab, ".extent").contains("above") == (spot.2 == 0)
}

test "two cores share a scale of depth, and a moment in either is shown in the other" {
  set_time_limit(120s)
  tab = with_cores([(4, 180, 3150), (0, 0, 0), (2, 120, 4650)])
  tab.type("Compare with", two_shores)
  expect tab.texts(css(".extent")) == [
    "From 0.50 m to 824.11 m below today's sea.",
    "From 638.24 m to 674.59 m below today's sea.",
  ]

  // Two Shores' layers are measured against Garland's.
  boxes = tab.bounding_boxes(css(".shaft .layer"))
  per_meter = (boxes[252].y + boxes[252].height - boxes[0].y) / 823.61
  depths =
    [boxes[253].y, boxes[255].y + boxes[255].height].map(y => (y - boxes[0].y) / per_meter + 0.5)
  expect (depths[0] - 638.24).abs() < 0.05 and (depths[1] - 674.59).abs() < 0.05

  tab.type(control_of(garland, "Moment"), "209")
  expect read(tab, ".entry strong") == "Lagoon sand | Old coral"
  expect tab.texts(css(".entry span")).map(it => it.cut(',').0)
    == ["2.09 million years ago · 2.73 m thick", "2.09 million years ago · 15.43 m thick"]
  for (ago, kind) in [
    (150, "Too deep"),
    (210, "Still erupting"),
    (240, "Still erupting"),
    (241, "Not yet formed"),
  ] {
    tab.type(control_of(garland, "Moment"), "{ago}")
    expect tab.texts(css(".entry strong"))[1] == kind
    expect tab.count(css(".mark")) == if ago == 150 { 2 } else { 1 }
  }

  // From before its time, the younger core's first step is to its oldest entry.
  tab.click(control_of(two_shores, "Younger entry"))
  expect read(tab, ".entry strong") == "Lagoon sand | Old coral"
  tab.type(control_of(two_shores, "Entry"), "0")
  expect read(tab, ".entry strong") == "Living coral | Too deep"
}

test "Kindling is erupting until it's not yet formed, and a core that's left alone has its entry" {
  set_time_limit(120s)
  tab = with_cores([(2, 120, 4650), (0, 0, 0), (4, 180, 3150)])
  tab.type("Compare with", "Kindling, 0°, 0 m")
  for (ago, kind) in [(30, "Still erupting"), (31, "Not yet formed")] {
    tab.type("Moment", "{ago}")
    expect read(tab, ".entry strong") == "Too deep | {kind}"
  }

  tab.press_in("Compare with", "down")
  tab.press_in(control_of(garland, "Entry"), "end")
  expect read(tab, ".entry strong") == "Not yet formed | Dry"
  tab.type("Compare with", "Stop comparing")
  expect read(tab, ".core h3, .entry small") == "{two_shores} | Entry 6 of 6"

  // Another tab may discard the core that she's comparing with.
  tab.type("Compare with", garland)
  store_cores(tab, [(2, 120, 4650), (0, 0, 0)])
  expect read(tab, ".core h3") == two_shores and tab.value("Compare with") == ""
}
