import test_tabs { css }
import ../helpers { click_at, drag, enter, open_plan, saved_plan, text_of }
import ../rules/fixtures { field_plan, plateau_plan }
import ../rules/plan { Marker, Plan }

with test_tabs

const cells = "tbody td"

test "a marker is counted at its own height, and is flagged if it's seen too seldom" {
  tab = open_plan(plateau_plan())
  tab.click("Marker tool")
  click_at(tab, 610, 500)
  expect text_of(tab, cells) == "Marker 1 | 10 m | 4 | Marker 2 | 60 m | Too few 1"
  expect text_of(tab, ".marker.short text") == "2"
}

test "a marker that's seen just enough isn't flagged" {
  tab = open_plan(Plan { ..field_plan(), required_photos: 4 })
  tab.click("Markers")
  expect text_of(tab, cells) == "Marker 1 | 10 m | 4" and tab.count(css(".marker.short")) == 0
  tab.click(css("td button", text: "Marker 1"))
  expect text_of(tab, "#readout strong") == "4 photographs"
  expect tab.count(css("#readout .danger")) == 0
}

test "a marker is moved by dragging or by typing, and not the block under it" {
  tab = open_plan(field_plan())
  drag(tab, (420, 450), (1000, 200))
  expect text_of(tab, cells) == "Marker 1 | 10 m | Too few 0"
  enter(tab, "From the west edge", "400")
  enter(tab, "From the north edge", "500")
  expect text_of(tab, cells) == "Marker 1 | 10 m | 3"
  expect tab.attribute(css(".marker"), "transform") == "translate(400 500)"
  expect saved_plan(tab).blocks == field_plan().blocks
}

test "a removed marker's number is used again, and the others keep theirs" {
  tab = open_plan(field_plan())
  tab.click("Markers")
  tab.click("Add a marker in the middle")
  tab.click(css("td button", text: "Marker 1"))
  tab.click("Remove marker")
  expect text_of(tab, "td button") == "Marker 2"
  tab.click("Add a marker in the middle")
  expect text_of(tab, "td button") == "Marker 1 | Marker 2"
}

test "a forty-first marker is refused" {
  markers = List.filled_by(40, i => Marker { number: i + 1, point: Point { x: i * 40, y: 50 } })
  tab = open_plan(Plan { ..field_plan(), markers })
  tab.click("Marker tool")
  click_at(tab, 900, 500)
  expect tab.is_visible("A plan can have up to 40 markers.") and tab.is_disabled("Undo")
}
