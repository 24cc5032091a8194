import test_tabs { BrowserTab, css }

import ../browsing { read, with_cores }
import ../geology/chain { volcanoes }
import ../geology/island { Island }

with test_tabs

// Where a moment is across a curve that has this many.
fn across(tab: BrowserTab, steps_ago: Int, count: Int) -> F64 {
  (F64(steps_ago) + 0.5) / F64(count) * tab.bounding_box(css(".plot")).width
}

test "at Garland's reef, the ground stands 111 m above the sea 20,000 years ago" {
  set_time_limit(120s)
  tab = with_cores([(4, 180, 3150)])

  // Today's water is what there was before today's coral grew.
  expect read(tab, ".water") == "Today The water is 11 m deep before this layer."

  // This spot began high on the volcano's slope.
  expect read(tab, ".levels span, .ends span")
    == "300 m up | Surface | Sunlit | 50 m | 200 m | Today | 6.19 million years ago"
  tab.click("Earlier moment")
  tab.press_in("Moment", "right")
  expect read(tab, ".water, .entry strong, .entry span")
    == "20,000 years ago The ground stands 111 m above the sea. | Dry | 10,000 to 90,000 years ago"
}

test "at Two Shores' terrace, the water is before a layer just when one was laid" {
  set_time_limit(120s)
  tab = with_cores([(2, 120, 4650)])
  expect read(tab, ".water") == "Today The water is 638 m deep."
  tab.press_in("Moment", "end")
  expect read(tab, ".water") == "2.09 million years ago The water is 16 m deep before this layer."
}

test "pointing at the curve chooses a moment and its entry, and an entry is marked on the curve" {
  set_time_limit(120s)
  tab = with_cores([(2, 120, 4650)])
  tab.resize(900, 700)
  tab.point_at(css(".plot"), across(tab, 150, 210), 20.0)
  tab.pointer_down()
  tab.pointer_up()
  expect read(tab, ".water strong, .entry strong") == "1.5 million years ago | Too deep"
  tab.pointer_down()
  tab.point_at(css(".plot"), across(tab, 207, 210), 20.0)
  expect read(tab, ".water, .entry small")
    == "2.07 million years ago The water is 15 m deep before this layer. | Entry 4 of 6"
  tab.pointer_up()

  // The entry before that is the five dry moments from 2.02 million years ago.
  tab.click("Younger entry")
  (plot, span) = (tab.bounding_box(css(".plot")), tab.bounding_box(css(".span")))
  expect [span.x - plot.x, span.width].map(it => (it / plot.width * 210.0).round()) == [202.0, 5.0]
  expect tab.bounding_box(css(".dot")).y < tab.bounding_box(css(".sunlit")).y
}

test "the curve is in the sunlit band just when the ground was, however deep it ends up" {
  set_time_limit(120s)
  (island, bearing, distance) = each((4, 180, 3150), (6, 0, 0), (3, 0, 4400), (5, 0, 6350))
  tab = with_cores([(island, bearing, distance)])
  (plot, band) = (tab.bounding_box(css(".plot")), tab.bounding_box(css(".sunlit")))
  expect band.height > plot.height / 4.0
  (surface, limit) = (band.y - plot.y, band.y + band.height - plot.y)
  points = (tab.attribute(css("polyline"), "points") else panic("it has points")).words().list()
  volcano = volcanoes[island]
  column = Island(volcano).sides[bearing / 30].columns[distance / 50]
  expect points.size == volcano.age - 30
  for ago, point in points {
    step = volcano.age - ago
    ground = column.layers.last_where(it => it.step < step)?.top else column.rock_at(step)
    depth = volcano.waterline(step) - ground
    y = (point.strip_prefix("{ago}.5,")?.to_float() else panic("it's a point")) * plot.height
      / 100.0
    expect 0.0 < y < plot.height
    expect if depth < 0 { y < surface + 0.01 } else { y > surface - 0.01 }
    expect if depth > 5000 { y > limit - 0.01 } else { y < limit + 0.01 }
  }
}
