import test_tabs { css, open_tab }

test "the first volcano stands dark against the sky" with test_tabs {
  tab = open_tab("/")
  expect tab.color_at(css(".sea"), 640.0, 220.0).b < 140
  expect tab.color_at(css(".sea"), 200.0, 100.0).b > 200
}
