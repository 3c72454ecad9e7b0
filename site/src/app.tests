import test_tabs { BrowserTab, css, open_tab }
import ./helpers { ask_for_waypoints, enter, open_plan, path_of, text_of }
import ./rules/block { Block }
import ./rules/drone { Drone }
import ./rules/examples
import ./rules/fixtures { field_plan, plain_block, plain_drone, plateau_plan }
import ./rules/geometry { Point }
import ./rules/ground { Ground }
import ./rules/plan { Marker, Plan }
import ./rules/rectangle { Rectangle }

with test_tabs

test "the first visit shows a valley, with its river, its contours and some gaps" {
  tab = open_tab("/")
  expect path_of(tab, ".water") != "" and path_of(tab, ".gaps") != ""
  expect tab.count(css(".contour")) >= 10
  expect text_of(tab, ".headline") == "85.8% of 55.5 ha covered"
  expect text_of(tab, ".totals span").starts_with("351 photographs | 3 flights |")
}

test "README.md's first plan goes as it's shown there" {
  tab = open_tab("/")
  expect text_of(tab, ".verdict span")
    == "7.8 ha is in too few photographs. | Markers 3 and 5 are in too few photographs."
  for (block, covered) in [("A", "90.1%"), ("B", "100%")] {
    tab.click("Settings of block {block}")
    tab.click("Follow the ground")
    expect text_of(tab, ".headline strong") == covered
  }

  expect text_of(tab, ".verdict span").starts_with("Ready.")
  expect text_of(tab, ".totals span").starts_with("351 photographs |")
  tab.click("Flights")
  expect text_of(tab, ".greatest-height") == "Up to 160 m | Up to 152 m | Up to 143 m"
  expect text_of(tab, "tbody td:not(:first-child)")
    == "A1–7 | 16:06 | 74% | A8–9, B1–6 | 16:16 | 74% | B7–9 | 8:44 | 40%"
  ask_for_waypoints(tab)
  expect tab.downloads()[0].name == "waypoints.csv"
  expect tab.downloads()[0].text().lines()[..5] == [
    "flight,action,pass,east_m,north_m,above_launch_m",
    "1,take off,,0,0,0.0",
    "1,fly to,,0,0,145.0",
    "1,photograph,A1,-600,340,145.0",
    "1,photograph,A1,-565,340,143.2",
  ]
}

test "a covered field shows its totals and its passes, and no gaps" {
  tab = open_plan(field_plan())
  expect text_of(tab, ".headline") == "100% of 12.0 ha covered"

  // It's 75 s there, four passes of 40 s with three hops of 15 s, and 102 s home.
  expect text_of(tab, ".totals span") == "36 photographs | 1 flight | 6:22 in the air"
  expect path_of(tab, ".passes").starts_with("M300 400L350 400")
  expect path_of(tab, ".passes").contains("L700 400L700 500L650 500")
  expect path_of(tab, ".photos").split('M').list().size == 1 + 36
  expect path_of(tab, ".photos").ends_with("M350 700h0M300 700h0")
  expect path_of(tab, ".gaps") == ""
}

test "the four squares round one raised spot are drawn as a gap, which keeps the total from 100%" {
  ground = Ground.shaped(point => if point == Point { x: 420, y: 450 } { 600 } else { 100 })
  tab = open_plan(Plan { ..field_plan(), ground })
  expect path_of(tab, ".gaps")
    == "M410.0 435.0L405.0 440.0L405.0 450.0L410.0 455.0L420.0 455.0L425.0 450.0L425.0 440.0L420.0 435.0Z"
  expect text_of(tab, ".headline") == "99.6% of 12.0 ha covered"
}

test "the bar is filled as far as the area is covered" {
  // The gaps are the plateau's 600 spots, and 12 whose squares reach up onto it.
  tab = open_plan(plateau_plan())
  expect text_of(tab, ".headline strong") == "49%"
  (whole, filled) = (tab.bounding_box(css(".meter")), tab.bounding_box(css(".meter div")))
  expect filled.width.is_near(whole.width * 0.49, 1.0)
}

test "a saved plan that can't be read is reported" {
  tab = open_tab("/")
  tab.store(if each(true, false) { :unsent } else { :local }, "plan", `{"ground": [1, 2]}`)
  tab.reload()
  expect tab.is_visible("The saved plan couldn't be read, so this is the example.")
  enter(tab, "Photographs required", "7")
  expect tab.count(css(".alert")) == 0
}

test "every tab fits a phone's screen" {
  tab = open_tab("/")
  tab.resize(390, 800)
  for name in ["Blocks", "Ground", "Markers", "Equipment", "Flights"] {
    tab.click(name)
    expect not tab.overflows_horizontally(css("html"))
  }
}

// The kinds of element that hold text, and the boxes that would scroll sideways if it didn't fit.
const text_holders = [
  "h1", "h2", "p", "li", "dt", "dd", "td", "span", "small", "label", "input", "button", "dialog",
  "html", ".panel", "[role=tablist]", ":has(> table)",
]

fn cut_off(tab: BrowserTab) -> List<Str> {
  text_holders.filter(it => tab.count(css(it)) > 0 and tab.overflows_horizontally(css(it)))
}

// Its figures are long: it has over a hundred flights, which each need some sixty batteries.
fn outsize_plan() -> Plan {
  outline = Rectangle { west: 0, north: 0, east: 1600, south: 1000 }
  Plan {
    ..plateau_plan(),
    launch: Point { x: 1600, y: 1000 },
    drone: Drone { ..plain_drone, speed: 1, vertical_speed: 1, battery_minutes: 1 },
    required_photos: 30,
    blocks: [Block { ..plain_block, outline, height: 60, side_overlap: 90 }],
    markers: [Marker { number: 40, point: Point { x: 600, y: 500 } }],
  }
}

test "no text is cut off, on a desktop or a phone" {
  set_time_limit(3m)
  tab = open_plan(if each(true, false) { examples.valley() } else { outsize_plan() })
  for (width, height) in [(1440, 900), (390, 800)] {
    tab.resize(width, height)
    for control in [
      "Blocks", "Settings of block A", "Ground", "Set height", "Markers", "Equipment", "Flights",
      "Flight 1", "Help", "Close",
    ] {
      tab.click(control)
      expect (width, control, cut_off(tab)) == (width, control, [])
    }

    // A long table draws only the rows that are in view.
    tab.scroll_by(css(".panel"), 0.0, 10_000.0)
    expect cut_off(tab) == []
  }
}

test "a marker's number can be read at any edge of the map" {
  set_time_limit(2m)
  places = [(0, 0), (800, 0), (1600, 0), (800, 60), (0, 500), (1600, 1000), (800, 1000)]
  markers = List.filled_by(places.size, i => Marker {
    number: 40 - i,
    point: Point { x: places[i].0, y: places[i].1 },
  })

  tab = open_plan(Plan { ..field_plan(), markers })
  for (width, height) in [(1440, 900), (390, 800)] {
    tab.resize(width, height)
    map = tab.bounding_box(css("#map"))
    for number in tab.bounding_boxes(css(".marker text")) {
      expect map.x <= number.x and number.x + number.width <= map.x + map.width
      expect map.y <= number.y and number.y + number.height <= map.y + map.height
    }
  }
}

test "a phone's legend takes one line, since it hides the map behind it" {
  tab = open_tab("/")
  expect tab.is_visible("The same, on level ground")
  tab.resize(390, 800)
  expect not tab.is_visible("The same, on level ground")
  expect tab.bounding_box(css(".legend")).height < 25.0
}

test "the fields stay where they are when the verdict changes" {
  tab = open_plan(field_plan())
  tab.click("Settings of block A")
  before = tab.bounding_box("Side overlap")
  enter(tab, "Height above launch", "20")
  expect text_of(tab, ".verdict").contains("Block A") and tab.bounding_box("Side overlap") == before
}

test "random clicking and typing never breaks the page" {
  set_time_limit(3m)
  open_plan(plateau_plan()).run_random_steps(120)
}
