// Whether everything fits, and can be reached, in windows of each size.
import test_tabs { BrowserTab, css, wait }

import ./browsing { arrive_at, chain_years, control_of, read, set_out, with_cores }

with test_tabs

// Whether these are all inside the window, and clear of each other.
fn all_fit(tab: BrowserTab, selector: Str, width: Int, height: Int) -> Bool {
  boxes = tab.bounding_boxes(css(selector))
  for i, box in boxes {
    if box.x < 0.0 or box.x + box.width > F64(width) { return false }
    if box.y < 0.0 or box.y + box.height > F64(height) { return false }
    if boxes[..i].any(other => other.overlaps(box)) { return false }
  }

  true
}

// The windows in which they aren't.
fn misfits(tab: BrowserTab, selector: Str) -> List<Text> {
  var windows = List<Text>()
  for height in [280, 320, 400, 530, 900] {
    for width in [320, 420, 480, 568, 630, 700, 780, 870] {
      if width < 480 and height < 400 { continue }
      tab.resize(width, height)
      if not all_fit(tab, selector, width, height) { windows.push("{width} by {height}") }
    }
  }

  windows
}

test "on a phone, the instruments are all on the screen and clear of each other" {
  set_time_limit(120s)
  (width, height) = each((360, 700), (780, 370), (568, 320))
  expect all_fit(set_out(width: width, height: height), ".instruments > *", width, height)
}

test "in any window from 320 by 400 or 480 by 280 up, every control is in reach" {
  set_time_limit(240s)
  tab = set_out()

  // Two Shores has the longest hint and the longest sentence, and a dive there brings up a marker.
  arrive_at(tab, "Two Shores")
  has_marker = each(false, true)
  if has_marker {
    for key in ["right", "right", "right", "right", "right", "down"] { tab.press(key) }
    wait(1s)
  }

  expect tab.count(css(".marker")) == if has_marker { 1 } else { 0 }
  selector = if has_marker { ".instruments :is(button, input)" } else { ".instruments > *" }
  expect misfits(tab, selector) == []
}

test "on a touch screen too, every control is in reach in any of those windows" {
  set_time_limit(240s)
  tab = set_out(has_touch: true)
  tab.set_reduced_motion(true)
  tab.tap("Sail to Two Shores")
  wait(1s)
  expect misfits(tab, ".instruments :is(h1, h2, button, input)") == []
}

test "in any of those windows, the chain's age is in full view, and clear of all text and controls" {
  set_time_limit(240s)
  tab = set_out()

  // Two Shores has the longest sentence, and the way to The Sleeper has the longest ages.
  arrive_at(tab, each("Two Shores", "Garland", "Little Halo"))
  tab.set_reduced_motion(false)
  tab.click("Sail on")
  wait(1500ms)
  expect misfits(tab, ".instruments > *") == []
  expect misfits(tab, ".instruments :is(h1, h2, p, button, input)") == []
  tab.resize(320, 400)
  expect chain_years(tab) is not none and not tab.overflows_horizontally(css(".chain-age"))
}

test "in any of those windows, the longest moment from a core is in full view" {
  set_time_limit(240s)
  tab = with_cores([(6, 300, 2600)], has_touch: each(false, true))
  tab.set_reduced_motion(true)
  tab.type("Moment", "1009")
  tab.click("See it then")
  wait(2s)
  expect read(tab, ".past strong") == "10.09 million years ago"
  expect misfits(tab, ".past strong, .instruments :is(h1, h2, button, input), .heading p, .hint")
    == []
  tab.resize(320, 400)
  expect not tab.overflows_horizontally(css(".past p"))
}

// Tabs through a dialog, and names each control that isn't then in the window and clear of the
// header.
fn out_of_reach(tab: BrowserTab, dialog: Str, width: Int, height: Int) -> List<Text> {
  var missed = List<Text>()
  if tab.overflows_horizontally(css(dialog)) { missed.push(dialog) }
  tab.focus(css("{dialog} header > :nth-child(2)"))
  for i in 0..tab.count(css("{dialog} :is(button, input, select)")) {
    if i > 0 { tab.press("tab") }
    (box, header) = (tab.bounding_box(css(":focus")), tab.bounding_box(css("{dialog} header")))
    top = if tab.count(css("header :focus")) == 1 { 0.0 } else { header.y + header.height }
    is_across = 0.0 <= box.x and box.x + box.width <= F64(width) and box.width >= 24.0
    is_down = top <= box.y and box.y + box.height <= F64(height)
    if not (is_across and is_down) { missed.push(tab.name_of(css(":focus"))) }
  }

  missed
}

test "in the smallest windows, a finger can drill, read and compare two cores, and close them" {
  set_time_limit(240s)
  (width, height) = each((320, 400), (480, 280))
  tab = set_out(width: width, height: height, has_touch: true)
  tab.set_reduced_motion(true)
  for (island, turn, column, nudge) in [
    ("Garland", "Next side", 64, "Nearer the middle"),
    ("Two Shores", "Side before", 92, "Further out"),
  ] {
    if tab.count(css(".core")) > 0 { tab.tap("Close the core") }
    tab.tap("Sail to {island}")
    wait(1s)
    tab.tap("Drill a core")
    expect out_of_reach(tab, ".rig", width, height) == []
    tab.tap(turn)
    across = tab.bounding_box(css(".slice")).width * (F64(column) + 32.5) / 160.0
    tab.finger_down(css(".slice"), across, 60.0)
    tab.finger_up()
    tab.tap(nudge)
    tab.tap("Drill")
    expect out_of_reach(tab, ".core", width, height) == []
  }

  tab.tap("Older entry")
  expect read(tab, ".entry strong, .water strong") == "2.01 million years ago | Old coral"
  tab.type("Compare with", "Garland, 180°, 3,150 m")
  expect read(tab, ".core h3") == "Two Shores, 120°, 4,650 m | Garland, 180°, 3,150 m"
  expect out_of_reach(tab, ".core", width, height) == []

  // She drags along Two Shores' curve to its oldest moment.
  plot = css(".reader:first-of-type .plot")
  tab.finger_down(plot, 5.0, 40.0)
  for x in [25.0, 50.0, tab.bounding_box(plot).width + 3.0] { tab.finger_move(plot, x, 40.0) }
  tab.finger_up()
  expect read(tab, ".entry strong") == "Old coral | Lagoon sand"
  tab.tap("Close the core")
  tab.tap("Log 0/14")
  tab.tap("Discard Two Shores, 120°, 4,650 m")
  expect tab.texts(css(".cores .link")) == ["Garland, 180°, 3,150 m"]
  tab.tap("Close the log")
  expect tab.count(css("dialog")) == 0
}

test "in any window, the longest cores fit across it, and their controls hold still as she steps" {
  set_time_limit(240s)
  tab = with_cores([(6, 300, 2600), (6, 0, 0)])
  if each(false, true) { tab.type("Compare with", "The Sleeper, 0°, 0 m") }
  moments = control_of("The Sleeper, 300°, 2,600 m", "Moment")
  for (width, height) in [(320, 400), (420, 900), (480, 280), (630, 320), (780, 530), (1300, 900)] {
    tab.resize(width, height)
    expect not tab.overflows_horizontally(css(".core"))
    var layouts = Set<Text>()
    for steps_ago in [0, 172, 244, 1111, 1309] {
      tab.type(moments, "{steps_ago}")
      boxes = tab.bounding_boxes(css(".core :is(.plot, .stepper)"))
      layouts.add(boxes.map(box => "{box.x},{(box.y - boxes[0].y).round()}").join(" "))
    }

    expect layouts.size == 1
  }
}
