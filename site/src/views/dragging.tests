// Drags between all that can be dragged on, and all that's round it.
import test_tabs { BoundingBox, BrowserTab, css }

import ../browsing { control_of, garland, read, set_out, two_shores, with_cores }
import ../words { moment }

with test_tabs

fn middle(box: BoundingBox) -> (F64, F64) { (box.x + box.width / 2.0, box.y + box.height / 2.0) }

// Goes to a point of the window in one move, as a very fast drag does.
fn move_to(tab: BrowserTab, point: (F64, F64)) {
  dialog = tab.bounding_box(css(".core, .rig"))
  tab.point_at(css(".core, .rig"), point.0 - dialog.x, point.1 - dialog.y)
}

fn chosen(tab: BrowserTab) -> Text { tab.texts(css(".water strong"))[0] }

fn at_a_desk() -> BrowserTab {
  tab = with_cores([(4, 180, 3150), (2, 120, 4650)])
  tab.resize(1280, 800)
  tab
}

test "a drag past today, onto the picture of the core, gives today" {
  set_time_limit(120s)
  tab = at_a_desk()
  (plot, shaft) = (tab.bounding_box(css(".plot")), tab.bounding_box(css(".shaft")))
  expect shaft.x < plot.x - 100.0 < shaft.x + shaft.width
  tab.point_at(css(".plot"), plot.width / 2.0, plot.height / 2.0)
  tab.pointer_down()
  for x in [20.0, -100.0] { tab.point_at(css(".plot"), x, plot.height / 2.0) }
  tab.pointer_up()
  expect read(tab, ".water strong") == "Today"
}

test "a drag from the picture of the core onto the curve keeps the moment that its press chose" {
  set_time_limit(120s)
  tab = at_a_desk()
  (plot, shaft) = (tab.bounding_box(css(".plot")), tab.bounding_box(css(".shaft")))
  y = plot.y + plot.height / 2.0 - shaft.y
  tab.point_at(css(".shaft"), 20.0, y)
  tab.pointer_down()
  pressed = read(tab, ".water strong")
  tab.point_at(css(".shaft"), plot.x + plot.width * 0.9 - shaft.x, y)
  tab.pointer_up()
  expect read(tab, ".water strong") == pressed and pressed == "2.1 million years ago"
}

test "a drag from Garland's curve onto Two Shores' gives Garland's oldest moment" {
  set_time_limit(120s)
  tab = at_a_desk()
  tab.type("Compare with", two_shores)
  plots = tab.bounding_boxes(css(".plot"))
  first = css(".reader:first-of-type .plot")
  tab.point_at(first, plots[0].width / 2.0, plots[0].height / 2.0)
  tab.pointer_down()
  tab.point_at(first, plots[1].x + plots[1].width / 2.0 - plots[0].x, plots[0].height / 2.0)
  tab.pointer_up()
  expect read(tab, ".water strong, .entry strong")
    == "6.19 million years ago | Dry | 6.19 million years ago | Not yet formed"
}

// A curve has this many moments, and a picture of a core has its own way to pick one.
type Place = curve(count: Int) | picture | elsewhere

test "wherever a drag goes, it chooses a moment only from where it began" {
  set_time_limit(240s)
  tab = at_a_desk()
  tab.type("Compare with", two_shores)
  (plots, shafts) = (tab.bounding_boxes(css(".plot")), tab.bounding_boxes(css(".shaft")))
  (place, box): (Place, BoundingBox) = match each(0..5) {
    0 => (:curve(620), plots[0])
    1 => (:curve(210), plots[1])
    2 => (:picture, shafts[0])
    3 => (:picture, shafts[1])
    else => (:elsewhere, tab.bounding_box(css(".axis")))
  }

  // These take in both curves, both pictures, the buttons that close the core, and the backdrop.
  others = tab.bounding_boxes(css(".plot, .shaft, .see-then, .core header button")).map(middle)
  for end in others + [(3.0, 3.0), (1277.0, 797.0)] {
    end_at = (end.0.round(), end.1.round())
    expected = match place {
      :curve(count) =>
        moment(((end_at.0 - box.x) / box.width * F64(count)).to_int_clamped(0, count - 1))
      :picture => {
        move_to(tab, (middle(box).0, end_at.1.clamp(box.y + 2.0, box.y + box.height - 2.0)))
        tab.pointer_down()
        tab.pointer_up()
        chosen(tab)
      }
      :elsewhere => moment(7)
    }

    tab.type(control_of(garland, "Moment"), "7")
    move_to(tab, (box.x + 20.0, box.y + 20.0))
    tab.pointer_down()
    move_to(tab, end_at)
    expect chosen(tab) == expected
    tab.pointer_up()

    // Once it's let go, the pointer only hovers.
    move_to(tab, middle(box))
    expect chosen(tab) == expected
  }
}

test "a finger taps a curve or a picture, drags a curve past its end, and scrolls over either" {
  set_time_limit(120s)
  tab = with_cores([(4, 180, 3150)])
  tab.resize(400, 400)
  tab.finger_down(css(".plot"), 60.0, 10.0)
  tab.finger_move(css(".plot"), 20.0, 10.0)

  // Once it's dragging, it needn't keep level.
  tab.finger_move(css(".plot"), -20.0, 90.0)
  tab.finger_up()
  expect chosen(tab) == "Today"
  for target in [".plot", ".shaft"] {
    tab.type("Moment", "7")
    tab.tap(css(target))
    tapped = chosen(tab)
    expect tapped != moment(7)
    top = tab.bounding_box(css(".plot")).y
    tab.finger_down(css(target), 10.0, 70.0)
    tab.finger_move(css(target), 12.0, 20.0)
    tab.finger_up()
    expect chosen(tab) == tapped and tab.bounding_box(css(".plot")).y < top
  }
}

test "the drill follows a drag past either end of its slice, and no drag that began elsewhere" {
  set_time_limit(120s)
  tab = set_out()
  tab.press("d")
  (slice, words) = (tab.bounding_box(css(".slice")), tab.bounding_box(css(".rig h2")))
  for (start, end, distance) in [
    (middle(words), (slice.x + slice.width - 20.0, slice.y + 20.0), "3,200 m"),
    (middle(slice), (997.0, 300.0), "6,350 m"),
    (middle(slice), (3.0, 300.0), "0 m"),
  ] {
    move_to(tab, start)
    tab.pointer_down()
    move_to(tab, end)
    tab.pointer_up()
    expect read(tab, ".rig h3") == "Kindling, 150°, {distance}"
  }
}

test "a double click that opens a core doesn't go on to choose a moment on its curve" {
  set_time_limit(120s)
  tab = with_cores(List.filled_by(12, side => (4, 30 * side, 3150)))
  tab.resize(1280, 800)
  tab.click("Close the core")
  tab.scroll_by(css(".log"), 0.0, 2000.0)
  link = tab.bounding_box("Garland, 0°, 3,150 m")
  tab.double_click("Garland, 0°, 3,150 m")
  expect tab.bounding_box(css(".plot")).overlaps(link) and chosen(tab) == "Today"
}

test "a right click on a curve or a picture chooses no moment, and a left click does" {
  set_time_limit(120s)
  tab = with_cores([(4, 180, 3150)])
  tab.resize(1280, 800)
  tab.type("Moment", "7")
  for target in [".plot", ".shaft"] {
    tab.right_click(css(target))
    expect chosen(tab) == "70,000 years ago"
  }

  tab.click(css(".plot"))
  expect chosen(tab) == "3.1 million years ago"
}
