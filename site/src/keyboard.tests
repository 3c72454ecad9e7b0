// Whatever a mouse can do, done with keys alone. Controls are reached by Tab, as a person would.
import test_tabs { BrowserTab, css }
import ./helpers { click_at, enter, open_plan, path_of, saved_plan, text_of }
import ./rules/boundary { Boundary }
import ./rules/examples
import ./rules/fixtures { field_plan }
import ./rules/geometry { Point }
import ./rules/plan { Plan }
import ./rules/rectangle { Rectangle }

with test_tabs

fn tab_to(tab: BrowserTab, target: Str, key: Str = "tab") {
  for _ in 0..40 {
    if tab.count(target) == 1 and tab.is_focused(target) { return }
    tab.press(key)
  }

  panic("Tab never reaches {target}")
}

// Going through the map's parts has left the panel at the launch point's tab, which is the last.
fn open_blocks(tab: BrowserTab) {
  tab_to(tab, "Flights")
  tab.press("right")
}

test "a second block can be added" {
  tab = open_plan(field_plan())
  open_blocks(tab)
  tab_to(tab, "Add a block round the area")
  tab.press("enter")
  expect saved_plan(tab).blocks.size == 2 and text_of(tab, ".block.selected text") == "B"
}

test "a block can be resized" {
  tab = open_plan(field_plan())
  open_blocks(tab)
  tab_to(tab, "Settings of block A")
  tab.press("enter")
  for (edge, meters) in [("West", 250), ("East", 900), ("North", 100), ("South", 750)] {
    tab_to(tab, "{edge} edge")
    enter(tab, "{edge} edge", "{meters}")
  }

  expect saved_plan(tab).blocks[0].outline
    == Rectangle { west: 250, north: 100, east: 900, south: 750 }

  // Unlike a grip, an edge doesn't stop short of the opposite one. It's refused.
  enter(tab, "West edge", "1000")
  expect tab.value("West edge") == "250" and tab.is_focused("West edge")
  expect text_of(tab, ".refusals span").starts_with("West edge: Enter 0 to 880 meters.")
}

test "a block can be made to follow the ground" {
  tab = open_plan(field_plan())
  open_blocks(tab)
  tab_to(tab, "Settings of block A")
  tab.press("enter")
  tab_to(tab, "Follow the ground")
  tab.press("space")
  expect saved_plan(tab).blocks[0].follows_ground and tab.is_focused("Follow the ground")
  tab.press("ctrl+z")
  expect saved_plan(tab) == field_plan()
}

test "a ceiling can be set" {
  tab = open_plan(field_plan())
  tab_to(tab, "Ceiling")
  enter(tab, "Ceiling", "120")
  expect saved_plan(tab).ceiling == 120
}

test "a return height can be set" {
  tab = open_plan(field_plan())
  tab_to(tab, "Return height")
  enter(tab, "Return height", "150")
  expect saved_plan(tab).return_height == 150
}

test "a corner can be added to the area" {
  tab = open_plan(field_plan())
  tab_to(tab, "Corner 4 of the area")
  tab.press("enter")
  tab.press("left")
  expect path_of(tab, ".boundary") == "M300 400L700 400L700 700L300 700L290 550Z"
}

test "a thirty-first corner is refused" {
  corners = List.filled_by(30, i => Point { x: i * 50, y: i * i })
  tab = open_plan(Plan { ..field_plan(), boundary: Boundary { corners } })
  tab.press_in("Corner 30 of the area", "enter")
  expect tab.is_visible("The area can have up to 30 corners.") and tab.is_disabled("Undo")
}

test "the ground can be sketched, and any spot can be looked into" {
  tab = open_plan(field_plan())
  tab.press("g")
  tab_to(tab, css(".sheet"))

  // The brush starts in the middle of the site. From 740 m, only the block's edge is in view.
  for _ in 0..6 { tab.press("left") }
  expect text_of(tab, "#readout") == "This spot, at a height of 10 m, is in 1 photograph."
  expect tab.attribute(css(".brush-ring"), "cx") == "740" and tab.is_disabled("Undo")

  tab.key_down("enter")
  tab.key_repeat("enter")
  tab.key_up("enter")
  expect saved_plan(tab).ground.height_at(Point { x: 740, y: 500 }) == 100 + 2 * 40

  // It keeps its place while the person goes to change a setting.
  tab_to(tab, "Lower")
  expect text_of(tab, "#readout").starts_with("The least seen spot")
  tab.press("enter")
  tab_to(tab, css(".sheet"), key: "shift+tab")
  tab.press("space")
  expect saved_plan(tab).ground.height_at(Point { x: 740, y: 500 }) == 100 + 40
  tab.press("ctrl+z")
  tab.press("ctrl+z")
  expect saved_plan(tab) == field_plan()
}

test "the map itself takes the keys only while the Ground tool is in hand" {
  tab = open_plan(field_plan())
  tab.press("g")
  tab_to(tab, css(".sheet"))
  tab.press("v")
  tab.press("enter")
  expect tab.is_disabled("Undo")
  tab.press_in("Block A", "shift+tab")
  expect not tab.is_focused(css(".sheet"))
}

test "what the arrows move is shown as selected, even after Delete" {
  tab = open_plan(field_plan())
  tab_to(tab, each("Corner 1 of the area", "Launch point"))
  tab.press("delete")
  tab.press("right")
  expect tab.count(css(".selected:focus")) == 1
}

test "the shortcuts remove a marker, undo and redo that, and change the tool" {
  both = "Markers 3 and 5 are in too few photographs."
  one = "Marker 5 is in too few photographs."
  tab = open_plan(examples.valley())
  click_at(tab, 610, 330)
  expect text_of(tab, ".verdict span").ends_with(both)
  for (key, verdict) in [("backspace", one), ("ctrl+z", both), ("ctrl+shift+z", one)] {
    tab.press(key)
    expect text_of(tab, ".verdict span").ends_with(verdict)
  }

  for (key, tool) in [("b", "Block tool"), ("escape", "Move tool")] {
    tab.press(key)
    expect tab.attribute(tool, "aria-pressed") == "true"
  }
}
