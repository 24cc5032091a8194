import test_tabs { css }

import ../browsing { set_out }

with test_tabs

test "the chart shows land just where a volcano is still above the sea" {
  set_time_limit(120s)
  tab = set_out()
  has_land = [1, 2, 3, 4, 5, 6, 7].map(nth => {
    points = tab.attribute(css(".islands button:nth-of-type({nth}) .land"), "points")
    (points else panic("each island has an outline")).contains(",-")
  })

  expect has_land == [true, true, true, true, false, false, false]
}
