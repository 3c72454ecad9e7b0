import test_tabs { wait }
import ../helpers { drag, enter, open_plan, path_of, saved_plan, text_of }
import ../rules/block { Block }
import ../rules/boundary { Boundary }
import ../rules/examples
import ../rules/fixtures {
  cliff_plan, ditch_plan, field_plan, levee_plan, meadow_plan, plain_block, plateau_plan, ramp_plan,
  strips_plan,
}
import ../rules/geometry { Point }
import ../rules/ground { Ground }
import ../rules/plan { Marker, Plan }

with test_tabs

const lines = ".verdict span"

const crash_warning =
  "Block A is no higher than the ground in or beside it, and could crash. Fly it higher."

const close_button = "Raise the overlap to close the gaps"

test "a plan is ready until its batteries fall short" {
  tab = open_plan(field_plan())
  expect text_of(tab, lines).starts_with("Ready.")
  tab.click("Equipment")
  enter(tab, "A battery lasts", "5")
  expect text_of(tab, lines)
    == "2 passes are too much for a battery. Launch closer, or shorten the block."
  enter(tab, "A battery lasts", "7")
  enter(tab, "Batteries", "1")
  expect text_of(tab, lines) == "The flights need 2 batteries, and you have 1."
}

test "a flight that can't keep to the return height is named, with the reason" {
  raised = "Flight 1 will come home above the return height to clear the ground, at up to 130 m above the launch point."
  dipping = "Flight 1 won't keep to the return height, and will dip to stay under the ceiling."
  tab = open_plan(Plan { ..ramp_plan(), return_height: 129 })
  tab.click("Flights")
  expect text_of(tab, lines) == raised
  enter(tab, "Ceiling", "129")
  expect text_of(tab, lines) == "{raised} | {dipping}"
  enter(tab, "Return height", "130")
  expect text_of(tab, lines) == dipping
  enter(tab, "Ceiling", "130")
  expect text_of(tab, lines).starts_with("Ready.")
}

test "only the flights that are raised are named, with the greatest height, rounded up" {
  // Each pass is a flight. The trips home from the second and the third each pass their own peak.
  ground = Ground.shaped(point => match (point.x, point.y) {
    (240, 460) => 505
    (660, 520) => 300
    else => 0
  })

  var plan = Plan { ..meadow_plan(), ground, return_height: 50 }
  plan.drone.battery_minutes = 1
  expect text_of(open_plan(plan), lines).contains(
    "Flights 2–3 will come home above the return height to clear the ground, at up to 81 m above"
  )
}

test "a block that's too low over its highest ground is named first" {
  tab = open_plan(plateau_plan())
  tab.click("Settings of block A")
  enter(tab, "Height above launch", "79")
  expect text_of(tab, lines)
    .starts_with("Block A clears the ground in or beside it by only 29 m. Allow 30 m.")
  enter(tab, "Height above launch", "50")
  expect text_of(tab, lines).starts_with(crash_warning)
  enter(tab, "Height above launch", "80")
  expect not text_of(tab, lines).contains("Block A")
}

test "of two blocks, the one that's too low is named, with its own clearance" {
  low = Block { ..plain_block, id: 3, height: 75 }
  tab = open_plan(Plan { ..plateau_plan(), blocks: [plain_block, low] })
  expect text_of(tab, lines)
    .starts_with("Block D clears the ground in or beside it by only 25 m. Allow 30 m. |")
}

test "a spot that's missed, the three other squares that it's a corner of, and markers are reported" {
  ground = Ground.shaped(point => if point == Point { x: 420, y: 450 } { 600 } else { 100 })
  far = Marker { number: 7, point: Point { x: 1200, y: 200 } }
  tab = open_plan(Plan { ..field_plan(), ground, markers: [far] + field_plan().markers })
  expect text_of(tab, lines)
    == "100 m² is in too few photographs. | 300 m² is in 10 m squares that no one photograph holds whole. | Markers 1 and 7 are in too few photographs."
}

test "a block may be exactly at the ceiling over a ditch, but not a meter above it" {
  tab = open_plan(Plan { ..ditch_plan(), ceiling: 139 })
  expect text_of(tab, lines)
    == "Block A goes over the ceiling, up to 140 m above the ground. | Flight 1 goes over the ceiling, up to 140 m above the ground."
  expect text_of(tab, ".greatest-height.danger") == "Up to 140 m above the ground"
  tab.click("Flights")
  enter(tab, "Ceiling", "140")
  expect text_of(tab, lines).starts_with("Ready.")
  expect text_of(tab, ".totals span").ends_with("1 flight | 6:07 in the air")
  expect saved_plan(tab).blocks == ditch_plan().blocks
}

test "both of the example's level blocks are over a ceiling of 120 m" {
  tab = open_plan(Plan { ..examples.valley(), ceiling: 120 })
  expect text_of(tab, lines).split_text(" | ").list()[..3] == [
    "Block A goes over the ceiling, up to 135 m above the ground.",
    "Block B goes over the ceiling, up to 135 m above the ground.",
    "Flights 1–3 go over the ceiling, up to 135 m above the ground.",
  ]
}

test "a block that isn't flown keeps a covered plan from being ready" {
  dense = Block { ..plain_block, id: 1, height: 35, forward_overlap: 95, side_overlap: 95 }
  tab = open_plan(Plan { ..field_plan(), blocks: [plain_block, dense] })
  expect text_of(tab, lines).starts_with("Block B isn't flown, as it needs too many photographs.")
}

test "an empty area isn't ready" {
  tab = open_plan(Plan { ..field_plan(), boundary: Boundary.through([(0, 0), (50, 0), (90, 0)]) })
  expect text_of(tab, lines) == "The area has nothing in it. Drag its corners apart."
}

test "an empty area doesn't hide a danger to the drone" {
  tab = open_plan(Plan {
    ..plateau_plan(),
    boundary: Boundary.through([(0, 0), (50, 0), (90, 0)]),
    blocks: [Block { ..plain_block, height: 50 }],
  })

  expect text_of(tab, lines).starts_with(crash_warning)
  expect text_of(tab, lines).ends_with("The area has nothing in it. Drag its corners apart.")
}

test "one press closes the gaps on a plateau, and Undo opens them again" {
  tab = open_plan(plateau_plan())
  tab.click(close_button)
  wait(1s)
  expect text_of(tab, ".headline strong") == "100%" and not tab.is_visible(close_button)
  tab.click("Undo")
  expect tab.is_visible(close_button) and saved_plan(tab) == plateau_plan()
}

test "where overlap can't close a gap, the page says so and changes nothing" {
  tab = open_plan(Plan { ..field_plan(), boundary: Boundary.through([(0, 0), (90, 0), (90, 90)]) })
  tab.click(close_button)
  wait(1s)
  expect text_of(tab, ".toast").starts_with("No better overlap was found.")
    and tab.is_disabled("Undo")
}

test "where the button that closes gaps finds nothing, it doesn't say that no overlap could help" {
  marker = Marker { number: 1, point: Point { x: 735, y: 500 } }
  tab = open_plan(Plan { ..field_plan(), markers: [marker] })
  tab.click(close_button)
  wait(1s)
  expect text_of(tab, ".toast").starts_with("No better overlap was found.")
  tab.click("Settings of block A")
  enter(tab, "Side overlap", "70")
  expect text_of(tab, lines).starts_with("Ready.")
}

test "strips that are in no photograph keep a plan from being ready, until the button closes them" {
  tab = open_plan(strips_plan())
  expect text_of(tab, ".headline") == "89.6% of 5.8 ha covered"
  expect text_of(tab, lines) == "6,000 m² is in 10 m squares that no one photograph holds whole."
  expect path_of(tab, ".gaps").split('M').list().size == 1 + 3
  tab.click(close_button)
  wait(1s)
  expect text_of(tab, lines).starts_with("Ready.")
}

test "a narrow arm of the area keeps a plan from being ready, until a block is flown over it" {
  tab = open_plan(levee_plan())
  expect text_of(tab, ".headline") == "77.8% of 3.4 ha covered"
  expect text_of(tab, lines) == "7,500 m² is in too few photographs."

  // The stripes reach halfway to the next spots, round those from 750 to 1,490 m east.
  stripes = path_of(tab, ".gaps")
  expect stripes.starts_with("M750.0 445.0L745.0 450.0L") and stripes.contains("L1495.0 450.0L")
  expect stripes.split('M').list().size == 1 + 1

  tab.click("Block tool")
  drag(tab, (700, 400), (1550, 520))
  expect text_of(tab, ".headline") == "100% of 3.4 ha covered"
  expect text_of(tab, lines).starts_with("Ready.")
  expect text_of(tab, ".totals span") == "135 photographs | 1 flight | 13:58 in the air"
}

test "a thin arm that slants to the site's edge is judged" {
  boundary = Boundary.through([
    (350, 420), (670, 420), (670, 500), (512, 500), (1012, 1000), (1008, 1000), (508, 500),
    (350, 500),
  ])

  tab = open_plan(Plan { ..meadow_plan(), boundary })
  expect text_of(tab, ".headline") == "84.9% of 3.1 ha covered"
  expect text_of(tab, lines).starts_with("4,600 m² is in too few photographs.")
}

test "an area that's only a narrow strip is judged, and a sliver beside a wide one adds nothing" {
  ((west, north, east, south), headline) = each(
    ((400, 451, 600, 459), "100% of 2,000 m² covered"),
    ((349, 419, 670, 500), "100% of 2.6 ha covered"),
  )

  boundary = Boundary.through([(west, north), (east, north), (east, south), (west, south)])
  tab = open_plan(Plan { ..meadow_plan(), boundary })
  expect text_of(tab, ".headline") == headline and text_of(tab, lines).starts_with("Ready.")
}

test "a block that's flown beside a cliff isn't ready" {
  tab = open_plan(cliff_plan(each(700, 690)))
  expect text_of(tab, ".headline strong") == "100%"
  expect text_of(tab, lines) == crash_warning
}
