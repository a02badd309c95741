import test_tabs { css, open_tab, wait }

with test_tabs

test "the cottage moves" {
  tab = open_tab("/")
  chimney = css(".building polygon:first-child")
  at_rest = tab.attribute(chimney, "points")
  wait(1s)
  expect tab.attribute(chimney, "points") != at_rest
}

test "the sleeper's mouth opens as he breathes in" {
  tab = open_tab("/")
  wait(1700ms)
  expect (tab.attribute(css(".mouth"), "ry")?.to_float() else 0.0) > 8.0
}
