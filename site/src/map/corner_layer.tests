import test_tabs { css }
import ../helpers { click_at, drag, enter, open_plan, path_of, text_of }
import ../rules/fixtures { field_plan }

with test_tabs

test "dragging a corner out past the block enlarges the area, and opens a gap" {
  tab = open_plan(field_plan())
  drag(tab, (700, 400), (1100, 400))
  expect path_of(tab, ".boundary") == "M300 400L1100 400L700 700L300 700Z"

  // Row k of its 30 has 80 - 4k/3 spots, rounded up, which makes 1,830.
  expect text_of(tab, ".headline").ends_with("of 18.3 ha covered") and path_of(tab, ".gaps") != ""
}

test "a corner is added in the middle of a side, and can then be placed exactly" {
  tab = open_plan(field_plan())
  click_at(tab, 300, 400)
  drag(tab, (300, 550), (200, 550))
  enter(tab, "From the north edge", "600")
  expect path_of(tab, ".boundary") == "M300 400L700 400L700 700L300 700L200 600Z"
  tab.click("Undo")
  tab.click("Undo")
  expect tab.count(css(".corner")) == 4 and tab.count(css(".corner.selected")) == 0
}

test "corners can be removed until three are left" {
  tab = open_plan(field_plan())
  click_at(tab, 700, 700)
  tab.click("Remove corner")
  click_at(tab, 300, 400)
  expect tab.is_disabled("Remove corner")
  tab.press("delete")
  expect path_of(tab, ".boundary") == "M300 400L700 400L300 700Z"
}
