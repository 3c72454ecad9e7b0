import test_tabs { BrowserTab }
import ../helpers { enter, open_plan, text_of }
import ../rules/fixtures { field_plan }

with test_tabs

fn open_equipment() -> BrowserTab {
  tab = open_plan(field_plan())
  tab.click("Equipment")
  tab
}

test "a longer lens takes in less, and so needs more photographs" {
  tab = open_equipment()
  expect text_of(tab, "#camera-note").contains("150 × 100 m, at 3.0 cm a pixel")
  enter(tab, "Focal length", "20")
  expect text_of(tab, "#camera-note").contains("75 × 50 m, at 1.5 cm a pixel")
  expect text_of(tab, ".totals span").starts_with("119 photographs")
}

test "a kind of camera fills in its measurements, until one of them is changed" {
  tab = open_equipment()
  tab.type("Kind", "Four Thirds, 20 MP")
  expect tab.value("Focal length") == "12.29" and tab.value("Image width") == "5280"
  enter(tab, "Sensor height", "9.75")
  expect tab.value("Kind") == "" and text_of(tab, "#camera-note").contains("140 × 79 m")
}

test "a measurement that makes no sense changes nothing" {
  tab = open_equipment()
  for entry in ["0", "", "wide", "-4"] {
    enter(tab, "Focal length", entry)
    tab.focus("Speed")
    expect tab.is_disabled("Undo")
  }

  expect text_of(tab, ".totals span").starts_with("36 photographs")
}

test "a smaller battery splits the flight" {
  tab = open_equipment()
  enter(tab, "A battery lasts", "7")
  expect text_of(tab, "#drone-note").starts_with("A flight may take 5:36,")
  expect text_of(tab, ".totals span").contains("| 2 flights |")
}

test "each field is saved as its own setting" {
  tab = open_equipment()
  entries = [
    ("Sensor width", "14.25"),
    ("Sensor height", "9.75"),
    ("Focal length", "11.25"),
    ("Image width", "4001"),
    ("Time per photograph", "3"),
    ("Speed", "12"),
    ("Climb and descent", "4"),
    ("A battery lasts", "31"),
    ("Land with", "35"),
    ("Batteries", "7"),
  ]
  for (label, text) in entries { enter(tab, label, text) }
  tab.reload()
  tab.click("Equipment")
  for (label, text) in entries { expect tab.value(label) == text }
}
