import test_tabs { css, open_tab, wait }

with test_tabs

test "the cottage moves" {
  tab = open_tab("/")
  chimney = css(".building polygon:first-child")
  at_rest = tab.attribute(chimney, "points")
  wait(1s)
  expect tab.attribute(chimney, "points") != at_rest
}
