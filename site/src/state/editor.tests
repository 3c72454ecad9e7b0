import json
import test_tabs { BrowserTab, css, open_blank_tab, open_tab, wait }
import ../helpers { choose_from_plan_menu, click_at, drag, enter, open_plan, saved_plan, text_of }
import ../rules/fixtures { field_plan, plateau_plan }

with test_tabs

test "a change can be undone and redone, and outlasts a reload" {
  tab = open_plan(field_plan())
  enter(tab, "Photographs required", "7")
  expect text_of(tab, ".headline strong") == "0%"
  tab.click("Undo")
  expect text_of(tab, ".headline strong") == "100%" and tab.is_disabled("Undo")
  tab.click("Redo")
  tab.reload()
  expect tab.value("Photographs required") == "7"
}

test "the plan is kept in the area that outlasts a crash of the browser" {
  tab = open_tab("/")
  enter(tab, "Photographs required", "7")
  expect json.try_decode<Plan>(tab.stored(:unsent, "plan") else "")?.required_photos == 7
}

test "a plan that's saved in local storage is opened, until there's a newer one" {
  tab = open_blank_tab()
  tab.store(:local, "plan", json.encode(plateau_plan()))
  tab.visit("/")
  expect text_of(tab, ".headline strong") == "49%"
  enter(tab, "Photographs required", "7")
  tab.reload()
  expect tab.value("Photographs required") == "7"
  expect saved_plan(tab) == Plan { ..plateau_plan(), required_photos: 7 }
}

test "two tabs share the plan, and neither can undo the other's work" {
  (first, second) = (open_plan(field_plan()), open_tab("/"))
  enter(first, "Photographs required", "3")
  expect second.value("Photographs required") == "3"
  enter(second, "Photographs required", "4")
  expect first.value("Photographs required") == "4" and first.is_disabled("Undo")
}

test "a tab that was frozen doesn't erase what another saved meanwhile" {
  tab = open_plan(field_plan())
  tab.store(:unsent, "plan", json.encode(plateau_plan()), is_heard: false)
  enter(tab, "Photographs required", "3")
  expect saved_plan(tab).ground.highest == 600
  expect tab.is_visible("Another tab has changed the plan, so that wasn't done. Try again.")
}

test "a tab catches up when the person comes back to it" {
  tab = open_plan(field_plan())
  tab.hide()
  tab.store(:unsent, "plan", json.encode(plateau_plan()), is_heard: false)
  tab.show()
  expect text_of(tab, ".headline strong") == "49%"
}

type Way =
  | typing
  | dragging
  | sketching
  | nudging
  | removing
  | undoing
  | redoing
  | mending
  | restarting

fn change_by(tab: BrowserTab, way: Way) {
  match way {
    :typing => enter(tab, "Photographs required", "3")
    :dragging => drag(tab, (500, 550), (600, 550))
    :sketching => {
      tab.press("g")
      click_at(tab, 900, 500)
    }
    :nudging => tab.press_in("Marker 1", "right")
    :removing => tab.press_in("Marker 1", "delete")
    :undoing => tab.click("Undo")
    :redoing => tab.click("Redo")
    :mending => {
      tab.click("Raise the overlap to close the gaps")
      wait(1s)
    }
    :restarting => choose_from_plan_menu(tab, "Start from flat ground")
  }
}

test "no kind of change is saved over a plan that its tab hasn't shown" {
  set_time_limit(3m)
  tab = open_plan(plateau_plan())
  for way in Way.all {
    // There's a step to undo, and one to redo.
    tab.press("v")
    enter(tab, "Photographs required", "4")
    enter(tab, "Photographs required", "5")
    tab.click("Undo")

    theirs = Plan { ..plateau_plan(), required_photos: 10 + Int(way) }
    tab.store(:unsent, "plan", json.encode(theirs), is_heard: false)
    change_by(tab, way)
    expect (way, saved_plan(tab) == theirs) == (way, true)
    expect tab.value("Photographs required") == "{theirs.required_photos}"
    expect tab.is_disabled("Undo") and tab.is_disabled("Redo")
  }
}

test "the plan can still be changed when the browser has no room to save it" {
  tab = open_plan(field_plan())
  tab.set_storage_full(true)
  enter(tab, "Photographs required", "7")
  expect text_of(tab, ".headline strong") == "0%"
  expect tab.is_visible("Your changes couldn't be saved on this device.")

  // Looking for another tab's work doesn't bring back the plan that was last saved.
  tab.hide()
  tab.show()
  tab.press_in("Marker 1", "delete")
  expect tab.value("Photographs required") == "7" and tab.count(css(".marker")) == 0
}
