import test_tabs { css, open_tab }

test "the first visit shows a valley, with its river and its contours" with test_tabs {
  tab = open_tab("/")
  expect tab.attribute(css(".water"), "d") != ""
  expect tab.count(css(".contour")) >= 10
}
