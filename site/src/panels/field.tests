import random
import test_tabs { BrowserTab, css, open_blank_tab }
import ../helpers { enter, open_plan, saved_plan, text_of }
import ../rules/examples
import ../rules/fixtures { field_plan }
import ../rules/plan { Plan }
import ../rules/rectangle { Rectangle }

with test_tabs

const messages = ".refusals span"

// A field takes both ends of its range, and names that range when it refuses what's just outside.
fn expect_range(tab: BrowserTab, label: Str, least: Int, most: Int, rest: Str) {
  for (inside, outside) in [(least, least - 1), (most, most + 1)] {
    enter(tab, label, "{outside}")
    expect text_of(tab, messages) == "{label}: Enter {least} to {most} {rest}"
    enter(tab, label, "{inside}")
    expect text_of(tab, messages) == ""
  }
}

test "the fields for the requirement, a block, the brush and a point say what they take" {
  set_time_limit(2m)
  tab = open_plan(field_plan())
  expect_range(tab, "Photographs required", 1, 30, "photographs. Use a whole number.")
  tab.click("Settings of block A")
  expect_range(tab, "Height above launch", 20, 500, "meters. Use a whole number.")
  tab.click("Follow the ground")
  expect_range(tab, "Height above ground", 20, 500, "meters. Use a whole number.")
  tab.click("Follow the ground")
  expect_range(tab, "Forward overlap", 0, 95, "percent. Use a whole number.")
  expect_range(tab, "Side overlap", 0, 95, "percent. Use a whole number.")

  // The block's east and south edges start at 700, and each edge is left at its most.
  edge_advice = "meters. Use a whole number. Stay 20 m short of the opposite edge."
  expect_range(tab, "West edge", 0, 680, edge_advice)
  expect_range(tab, "East edge", 700, 1600, edge_advice)
  expect_range(tab, "North edge", 0, 680, edge_advice)
  expect_range(tab, "South edge", 700, 1000, edge_advice)
  enter(tab, "South edge", "800.5")
  expect text_of(tab, messages) == "South edge: Enter 0 to 1000 {edge_advice}"
  enter(tab, "South edge", "800")

  tab.click("Flights")
  expect_range(tab, "From the west edge", 0, 1600, "meters. Use a whole number.")
  expect_range(tab, "From the north edge", 0, 1000, "meters. Use a whole number.")
  expect_range(tab, "Ceiling", 50, 500, "meters. Use a whole number. Leave it empty for none.")
  expect_range(
    tab,
    "Return height",
    30,
    500,
    "meters. Use a whole number. Leave it empty for none.",
  )
  tab.click("Ground")
  tab.click("Set height")
  expect_range(tab, "Height to paint", 0, 300, "meters. Use a whole number.")
}

test "the fields for the camera and the drone say what they take" {
  set_time_limit(2m)
  tab = open_plan(field_plan())
  tab.click("Equipment")
  for label in ["Focal length", "Sensor width", "Sensor height"] {
    expect_range(tab, label, 1, 100, "mm. Use up to 2 decimals.")
  }

  expect_range(tab, "Image width", 500, 20_000, "pixels. Use a whole number.")
  expect_range(tab, "Time per photograph", 1, 30, "seconds. Use a whole number.")
  expect_range(tab, "Speed", 1, 30, "meters a second. Use a whole number.")
  expect_range(tab, "Climb and descent", 1, 30, "meters a second. Use a whole number.")
  expect_range(tab, "A battery lasts", 1, 120, "minutes. Use a whole number.")
  expect_range(tab, "Land with", 0, 80, "percent. Use a whole number.")
  expect_range(tab, "Batteries", 1, 99, "batteries. Use a whole number.")
}

// These are all the numbers that say where something is. The block's come first, in pairs.
const place_labels = [
  "West edge",
  "East edge",
  "North edge",
  "South edge",
  "From the west edge",
  "From the north edge",
]

fn places(plan: Plan) -> List<Int> {
  Rectangle { west, east, north, south } = plan.blocks[0].outline
  [west, east, north, south, plan.launch.x, plan.launch.y]
}

test "a typed place is taken exactly, or else it changes nothing and its limits are given" {
  set_time_limit(3m)
  var rng = random.new(each(1, 2)), expected = places(field_plan())
  tab = open_plan(field_plan())
  tab.click("Settings of block A")
  for field, label in place_labels {
    if field == 4 { tab.click("Flights") }
    for _ in 0..8 {
      (least, most) = match field {
        0 | 2 => (0, expected[field + 1] - 20)
        1 => (expected[0] + 20, 1600)
        3 => (expected[2] + 20, 1000)
        4 => (0, 1600)
        else => (0, 1000)
      }

      entry =
        [least - 1, least, most, most + 1, rng.below(1000), rng.below(4000) - 1000][rng.below(6)]
      enter(tab, label, "{entry}")
      is_taken = least <= entry <= most
      if is_taken { expected[field] = entry }
      expect (label, entry, places(saved_plan(tab))) == (label, entry, expected)
      expect tab.has_text(css("body"), "{label}: Enter {least} to {most} meters.") != is_taken

      // This takes back an entry that's still in its field.
      enter(tab, label, "{expected[field]}")
    }
  }
}

test "a refused entry that's left is put back, and its message stays until it's dismissed" {
  tab = open_plan(field_plan())
  tab.type("Photographs required", each("31", "2.5", "many"))
  tab.click("Equipment")
  expect text_of(tab, messages)
    == "Photographs required: Enter 1 to 30 photographs. Use a whole number."
  expect tab.value("Photographs required") == "2" and tab.is_disabled("Undo")
  tab.click("Dismiss")
  expect tab.count(css(".refusals")) == 0
}

test "several messages show together, and an entry that's taken ends only its own" {
  keep_apart = "Use a whole number. Stay 20 m short of the opposite edge."
  overlap = "Side overlap: Enter 0 to 95 percent. Use a whole number."
  west = "West edge: Enter 0 to 860 meters. {keep_apart}"
  north = "North edge: Enter 0 to 720 meters. {keep_apart}"
  tab = open_plan(examples.valley())
  tab.click("Settings of block A")
  enter(tab, "West edge", "861")
  enter(tab, "North edge", "721")
  enter(tab, "Side overlap", "96")
  expect text_of(tab, messages) == "{overlap} | {west} | {north}"
  enter(tab, "North edge", "720")
  expect text_of(tab, messages) == "{overlap} | {west}"
  expect saved_plan(tab).blocks[0].outline.north == 720
  tab.click("Undo")
  expect ["West edge", "North edge", "Side overlap"].map(it => tab.value(it))
    == ["130", "220", "60"]
  expect tab.is_disabled("Undo")
}

test "a message can be dismissed by the very click that leaves another refused entry" {
  tab = open_plan(field_plan())
  tab.click("Equipment")
  enter(tab, "Focal length", "0")
  tab.type("Photographs required", "31")
  tab.click("Dismiss")
  expect text_of(tab, messages)
    == "Photographs required: Enter 1 to 30 photographs. Use a whole number."
}

test "one click dismisses a message and leaves a refused entry, whichever of them is an edge's" {
  (first, second) = each(("West edge", "Side overlap"), ("Side overlap", "West edge"))
  tab = open_plan(field_plan())
  tab.click("Settings of block A")
  enter(tab, first, "900")
  tab.type(second, "900")
  tab.click("Dismiss")
  tab.focus("Photographs required")
  expect tab.count(css(messages)) == 1 and text_of(tab, messages).starts_with("{second}: Enter 0")
}

test "a measurement may have the decimal mark of the reader's language" {
  tab = open_blank_tab()
  tab.set_language("de")
  tab.visit("/")
  tab.click("Equipment")
  enter(tab, "Focal length", "8,5")
  expect saved_plan(tab).camera.focal_length == 8.5
}
