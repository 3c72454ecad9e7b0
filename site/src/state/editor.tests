import json
import test_tabs { open_tab }
import ../helpers { enter, open_plan, saved_plan, text_of }
import ../rules/fixtures { field_plan, plateau_plan }

with test_tabs

test "a change can be undone and redone, and outlasts a reload" {
  tab = open_plan(field_plan())
  enter(tab, "Photographs required", "7")
  expect text_of(tab, ".headline strong") == "0%"
  tab.click("Undo")
  expect text_of(tab, ".headline strong") == "100%" and tab.is_disabled("Undo")
  tab.click("Redo")
  tab.reload()
  expect tab.value("Photographs required") == "7"
}

test "two tabs share the plan, and neither can undo the other's work" {
  (first, second) = (open_plan(field_plan()), open_tab("/"))
  enter(first, "Photographs required", "3")
  expect second.value("Photographs required") == "3"
  enter(second, "Photographs required", "4")
  expect first.value("Photographs required") == "4" and first.is_disabled("Undo")
}

test "a tab that was frozen doesn't erase what another saved meanwhile" {
  tab = open_plan(field_plan())
  tab.store(:local, "plan", json.encode(plateau_plan()), is_heard: false)
  enter(tab, "Photographs required", "3")
  expect saved_plan(tab).ground.highest == 600
}

test "the plan can still be changed when the browser has no room to save it" {
  tab = open_plan(field_plan())
  tab.set_storage_full(true)
  enter(tab, "Photographs required", "7")
  expect text_of(tab, ".headline strong") == "0%"
}
