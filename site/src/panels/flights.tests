import test_tabs { BrowserTab, css, wait }
import ../helpers { ask_for_waypoints, drag, enter, open_plan, path_of, saved_plan, text_of }
import ../rules/block { Block }
import ../rules/examples
import ../rules/fixtures {
  field_plan, meadow_plan, peak_plan, plain_block, plateau_plan, ramp_plan,
}
import ../rules/geometry { Point }
import ../rules/ground { Ground }
import ../rules/plan { Plan }

with test_tabs

const cells = "tbody td"
const passes_and_times = "tbody td:nth-child(2), tbody td:nth-child(3)"

fn open_flights(plan: Plan, battery_minutes: Int) -> BrowserTab {
  var changed = copy plan
  changed.drone.battery_minutes = battery_minutes
  tab = open_plan(changed)
  tab.click("Flights")
  tab
}

fn land_with(tab: BrowserTab, percent: Int) {
  tab.click("Equipment")
  enter(tab, "Land with", "{percent}")
  tab.click("Flights")
}

test "each flight lists its passes, and a time that includes getting there and home" {
  tab = open_flights(field_plan(), 7)

  // The first is 75 + 95 + 84 seconds, and couldn't add A3 and get home in 336. The second is 93 +
  // 95 + 102.
  expect text_of(tab, cells)
    == "Flight 1 Up to 100 m | A1–2 | 4:14 | 61% | Flight 2 Up to 100 m | A3–4 | 4:50 | 70%"
  expect text_of(tab, ".totals span") == "36 photographs | 2 flights | 9:04 in the air"
  expect text_of(tab, ".route text") == "1 | 2"
  tab.click("Flight 2")
  expect text_of(tab, ".figures dd") == "1:33 | 1:35 | 1:42"
  expect tab.is_visible("Flight 2 takes 18 photographs")
  expect path_of(tab, ".route:not(.dimmed) .work") == "M300 600L700 600L700 700L300 700"
  expect path_of(tab, ".route:not(.dimmed) .transit") == "M300 700L0 0L300 600"
}

test "flights can be sorted by their time, and a row still opens its own flight" {
  tab = open_flights(examples.valley(), 22)
  tab.click("Time")
  expect text_of(tab, "td button") == "Flight 3 | Flight 1 | Flight 2"
  expect text_of(tab, "tbody td:not(:first-child)")
    == "B7–9 | 8:28 | 39% | A1–7 | 15:39 | 72% | A8–9, B1–6 | 15:40 | 72%"
  tab.click("Flight 3")
  expect tab.is_visible("Flight 3 takes 51 photographs")
  expect text_of(tab, ".figures dd") == "2:09 | 3:55 | 2:24"
}

test "each flight shows its own greatest height above the ground, trips included" {
  // The first comes home from the foot of the ramp, and the second from its top.
  tab = open_flights(ramp_plan(), 8)
  expect text_of(tab, ".greatest-height") == "Up to 104 m | Up to 200 m"
  tab.click("Flight 2")
  expect tab.is_visible("It gets up to 200 m above the ground, trips included.")
}

test "a ceiling is set, undone and taken off, and an entry that's refused leaves it alone" {
  tab = open_flights(field_plan(), 10)
  expect tab.value("Ceiling") == ""
  enter(tab, "Ceiling", "99")
  expect saved_plan(tab).ceiling == 99 and text_of(tab, ".greatest-height.danger") == "Up to 100 m"
  for entry in ["49", "501", "99.5", "high"] {
    enter(tab, "Ceiling", entry)
    tab.focus("Photographs required")
    expect saved_plan(tab).ceiling == 99 and tab.value("Ceiling") == "99"
  }

  enter(tab, "Ceiling", "")
  expect saved_plan(tab) == field_plan() and tab.count(css(".greatest-height.danger")) == 0
  tab.click("Undo")
  expect saved_plan(tab).ceiling == 99 and tab.value("Ceiling") == "99"
  tab.click("Undo")
  expect saved_plan(tab) == field_plan() and tab.value("Ceiling") == ""
}

test "a return height is set, undone and taken off, and an entry that's refused leaves it alone" {
  tab = open_flights(meadow_plan(), 22)
  expect tab.value("Return height") == ""
  expect tab.is_visible(
    "Flights come home this far above the launch point. Leave it empty for none."
  )
  enter(tab, "Return height", "150")
  for entry in ["29", "501", "99.5", "high"] {
    enter(tab, "Return height", entry)
    tab.focus("Photographs required")
    expect saved_plan(tab).return_height == 150 and tab.value("Return height") == "150"
  }

  enter(tab, "Return height", "")
  expect saved_plan(tab) == meadow_plan()
  tab.click("Undo")
  expect saved_plan(tab).return_height == 150 and tab.value("Return height") == "150"
  tab.click("Undo")
  expect saved_plan(tab) == meadow_plan() and tab.value("Return height") == ""
}

test "a flight's figures and its playback have the trip home at the return height" {
  tab = open_flights(meadow_plan(), 22)
  tab.click("Flight 1")
  expect text_of(tab, ".figures dd") == "1:04 | 3:05 | 1:58"
  enter(tab, "Return height", "150")
  expect text_of(tab, cells) == "Flight 1 Up to 150 m | A1–3 | 6:40 | 31%"
  expect text_of(tab, ".figures dd") == "1:04 | 3:05 | 2:31"

  // With no return height it would have landed by now. It has 33 of its 151 seconds to go.
  tab.type("Time into the flight", "367")
  expect tab.attribute(css(".drone"), "transform") == "translate(235.5 426.2)"
  tab.type("Time into the flight", "400")
  expect tab.attribute(css(".drone"), "transform") == "translate(100.0 400.0)"
}

test "one flight can go on from one block to the next" {
  tab = open_flights(
    Plan { ..field_plan(), blocks: [plain_block, Block { ..plain_block, id: 2 }] },
    10,
  )
  expect text_of(tab, "tbody td:nth-child(2)") == "A1–4, C1 | C2–4"
}

test "a pass that's too far for a battery is still listed, and is marked" {
  tab = open_flights(field_plan(), 5)
  expect text_of(tab, "tbody td:nth-child(2)") == "A1 | A2 | A3 | A4"
  expect text_of(tab, "tbody .danger") == "84% | 89%"
}

test "a flight takes three passes that fit, though it couldn't get home after two" {
  // The second pass ends on the far side of a peak from the launch point.
  ground = Ground.shaped(point => if point == Point { x: 780, y: 460 } { 3000 } else { 400 })
  tab = open_flights(Plan { ..meadow_plan(), ground, launch: Point { x: 1500, y: 460 } }, 12)
  land_with(tab, 28)
  expect text_of(tab, passes_and_times) == "A1–3 | 8:32"
  expect text_of(tab, ".verdict span").starts_with("Ready.")
  ask_for_waypoints(tab)
  expect tab.downloads().size == 1

  land_with(tab, 29)
  expect text_of(tab, passes_and_times) == "A1 | 6:20 | A2 | 10:31 | A3 | 6:20"
  ask_for_waypoints(tab)
  expect tab.downloads().size == 1
  expect tab.is_visible("No waypoints were downloaded. Flight 2 is too long for a battery.")
}

test "a flight takes three passes that fit, on a slope whose one end is slow to come home from" {
  var plan = Plan { ..ramp_plan(), launch: Point { x: 1200, y: 460 }, return_height: 120 }
  plan.drone.batteries = 1
  tab = open_flights(plan, 10)
  land_with(tab, 22)
  expect text_of(tab, passes_and_times) == "A1–3 | 7:37"
  expect text_of(tab, ".verdict span").starts_with("Ready.")
  land_with(tab, 24)
  expect text_of(tab, passes_and_times) == "A1 | 5:11 | A2–3 | 5:45"
  expect text_of(tab, ".verdict span") == "The flights need 2 batteries, and you have 1."
}

test "a flight is marked by its own drone's limit, however long that is" {
  // At 1 m/s, the last two passes each need over the 32 minutes that it may fly.
  var plan = field_plan()
  plan.drone.speed = 1
  tab = open_flights(plan, 40)
  expect text_of(tab, "tbody td:nth-child(3)") == "29:17 | 31:35 | 34:03 | 36:42"
  expect text_of(tab, "tbody .danger") == "86% | 92%"
}

test "moving the launch point changes the trips, and the height of the blocks" {
  tab = open_flights(plateau_plan(), 10)
  enter(tab, "From the west edge", "100")
  enter(tab, "From the north edge", "400")
  drag(tab, (100, 400), (600, 200))
  expect text_of(tab, "#launch-note").contains("the ground is at 60 m")
  expect text_of(tab, ".headline strong") == "100%"
}

test "a flight that's chosen and then no longer needed is let go" {
  tab = open_flights(field_plan(), 7)
  tab.click("Flight 2")
  enter(tab, "From the north edge", "550")
  expect text_of(tab, "td button") == "Flight 1" and tab.count(css(".dimmed")) == 0
}

test "a flight can be stepped through, with its photographs and its battery" {
  tab = open_flights(field_plan(), 10)
  tab.click("Flight 1")

  // It reaches the first pass after 75 seconds, and then takes a photograph every 5.
  tab.type("Time into the flight", "96")
  expect text_of(tab, "#clock") == "1:36, 84% left" and tab.count(css(".shot")) == 5
  expect tab.attribute(css(".drone"), "transform") == "translate(510.0 400.0)"
  expect path_of(tab, ".shot.latest").starts_with("M450 325L")
}

test "the playback waits for the climb past a peak that's beside the way" {
  tab = open_flights(peak_plan(480), 22)
  tab.click("Flight 1")

  // It goes 180 m up and 80 m down in 87 seconds, and 400 m along in 50.
  expect text_of(tab, ".figures dd").starts_with("2:22 |")
  tab.type("Time into the flight", "141")
  expect tab.count(css(".shot")) == 0
  tab.type("Time into the flight", "142")
  expect tab.count(css(".shot")) == 1
}

test "a flight plays until it lands, and is rewound when the plan changes" {
  tab = open_flights(field_plan(), 10)
  tab.set_frame_rate(4)
  tab.click("Flight 1")
  tab.click("Play the flight")
  wait(10s)
  expect text_of(tab, "#clock") == "6:22, 36% left" and tab.count(css(".shot")) == 36
  tab.click("Play the flight")
  wait(3s)
  enter(tab, "From the west edge", "200")
  expect text_of(tab, "#clock") == "0:00, 100% left" and tab.is_visible("Play the flight")
}
