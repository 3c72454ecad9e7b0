import test_tabs
import ./helpers { open_plan }
import ./rules/fixtures { field_plan }

with test_tabs

test "help opens and closes, and keeps the keys from the plan behind it" {
  tab = open_plan(field_plan())
  tab.click("Settings of block A")
  tab.click("Help")
  expect tab.is_visible("How it works")
  tab.press("delete")
  tab.press("escape")
  expect not tab.is_visible("How it works") and tab.is_disabled("Undo")
}
