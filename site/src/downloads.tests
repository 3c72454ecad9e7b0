// Asking for the waypoints: what the file has, when it comes with a warning, and when it's refused.
import json
import test_tabs
import ./helpers { ask_for_waypoints, choose_from_plan_menu, enter, open_plan, text_of }
import ./rules/block { Block }
import ./rules/drone { Drone }
import ./rules/examples
import ./rules/fixtures {
  cliff_plan, field_plan, gorge_plan, meadow_plan, peak_plan, plain_block, plain_drone,
  plateau_plan, ramp_plan, strips_plan, wall_plan,
}
import ./rules/geometry { Point }
import ./rules/ground { Ground }
import ./rules/plan { Plan }
import ./rules/rectangle { Rectangle }

with test_tabs

const warning = "These waypoints are for a plan that isn't ready to fly."

test "the waypoints are measured from the launch point, and climb over a ridge on the way" {
  ground = Ground.shaped(point => if point.x == 100 { 1100 } else { 100 })
  tab = open_plan(Plan { ..field_plan(), ground })
  ask_for_waypoints(tab)
  sheet = tab.downloads()[0].text()
  lines = sheet.lines()
  expect lines[..5] == [
    "flight,action,pass,east_m,north_m,above_launch_m",
    "1,take off,,0,0,0.0",
    "1,fly to,,0,0,130.0",
    "1,fly to,,300,-400,130.0",
    "1,photograph,A1,300,-400,100.0",
  ]
  expect lines[39..] == [
    "1,photograph,A4,300,-700,100.0",
    "1,fly to,,300,-700,130.0",
    "1,fly to,,0,0,130.0",
    "1,land,,0,0,0.0",
  ]
}

test "the waypoints have every flight, each under its own number" {
  tab = open_plan(Plan { ..field_plan(), drone: Drone { ..plain_drone, battery_minutes: 7 } })
  ask_for_waypoints(tab)
  sheet = tab.downloads()[0].text()
  expect sheet.lines().filter(line => not line.contains("photograph"))[1..] == [
    "1,take off,,0,0,0.0",
    "1,fly to,,0,0,100.0",
    "1,fly to,,0,0,100.0",
    "1,land,,0,0,0.0",
    "2,take off,,0,0,0.0",
    "2,fly to,,0,0,100.0",
    "2,fly to,,0,0,100.0",
    "2,land,,0,0,0.0",
  ]
  starts = ["1,photograph,A1", "1,photograph,A2", "2,photograph,A3", "2,photograph,A4"]
  expect starts.map(start => sheet.lines().count(line => line.starts_with(start))) == [9, 9, 9, 9]
}

test "a following pass's waypoints rise with the ground" {
  tab = open_plan(ramp_plan())
  ask_for_waypoints(tab)
  heights = [100, 100, 100, 100, 110, 125, 140, 155, 170, 185, 200, 200, 200, 200, 200]
  expect tab.downloads()[0]
      .text()
      .lines()
      .filter(line => line.contains(",A1,"))
      .map(line => "{line}")
    == List.filled_by(15, i => "1,photograph,A1,{200 + 30 * i},0,{heights[i]}.0")
}

test "a trip climbs for a peak that's 20 m to its side, and not for one that's 60 m away" {
  (peak_south, height, time) = each((480, "180.0", "7:14"), (440, "100.0", "6:21"))
  tab = open_plan(peak_plan(peak_south))
  expect text_of(tab, ".totals span").ends_with("1 flight | {time} in the air")
  expect text_of(tab, ".verdict span").starts_with("Ready.")
  ask_for_waypoints(tab)
  expect tab.downloads()[0].text().lines()[2] == "1,fly to,,0,0,{height}"
}

test "the waypoints dip into a gorge that's deeper than the ceiling allows for" {
  tab = open_plan(Plan { ..gorge_plan(), ceiling: 140 })
  expect text_of(tab, ".verdict span").starts_with("Ready.")
  ask_for_waypoints(tab)
  expect tab.downloads()[0].text().lines()[2..8] == [
    "1,fly to,,0,0,100.0",
    "1,fly to,,-280,0,100.0",
    "1,fly to,,-290,0,40.0",
    "1,fly to,,-510,0,40.0",
    "1,fly to,,-520,0,100.0",
    "1,photograph,A1,-1100,0,100.0",
  ]
  tab.click("Flights")
  tab.click("Flight 1")
  expect text_of(tab, ".greatest-height") == "Up to 140 m"
  expect text_of(tab, ".figures dd").starts_with("3:34 |")
}

test "the trip between two blocks dips into a gorge too" {
  first = meadow_plan().blocks[0]
  outline = Rectangle { west: 1200, north: 400, east: 1410, south: 520 }
  blocks: List<Block> = [first, Block { ..first, id: 1, outline }]
  tab = open_plan(Plan { ..meadow_plan(), ground: gorge_plan().ground, blocks })
  tab.click("Flights")
  for (ceiling, time, height) in [("", "10:27", 200), ("140", "11:42", 140)] {
    enter(tab, "Ceiling", ceiling)
    expect text_of(tab, ".verdict span").starts_with("Ready.")
    expect text_of(tab, ".totals span") == "69 photographs | 1 flight | {time} in the air"
    expect text_of(tab, ".greatest-height") == "Up to {height} m"
  }

  ask_for_waypoints(tab)
  expect tab.downloads()[0].text().lines()[47..53] == [
    "1,photograph,A3,620,-120,100.0",
    "1,fly to,,774,-82,100.0",
    "1,fly to,,783,-79,40.0",
    "1,fly to,,1014,-22,40.0",
    "1,fly to,,1023,-19,100.0",
    "1,photograph,B1,1100,0,100.0",
  ]
}

test "waypoints for a plan that isn't ready come with a warning" {
  tab = open_plan(field_plan())
  ask_for_waypoints(tab)
  expect not tab.is_visible(warning)
  enter(tab, "Photographs required", "9")
  ask_for_waypoints(tab)
  expect tab.is_visible(warning)
}

test "gaps of either kind don't stop the waypoints" {
  tab = open_plan(if each(true, false) { strips_plan() } else { examples.valley() })
  ask_for_waypoints(tab)
  expect tab.downloads().size == 1
  expect tab.is_visible(warning)
}

test "having too few batteries doesn't stop the waypoints" {
  drone = Drone { ..plain_drone, battery_minutes: 7, batteries: 1 }
  tab = open_plan(Plan { ..field_plan(), drone })
  ask_for_waypoints(tab)
  expect tab.downloads().size == 1
  expect tab.is_visible(warning)
}

test "waypoints that can't keep to the return height clear the ground, and come with a warning" {
  tab = open_plan(Plan { ..ramp_plan(), return_height: 60 })
  ask_for_waypoints(tab)
  expect tab.downloads()[0].text().lines()[48..]
    == ["1,fly to,,620,-120,130.0", "1,fly to,,0,0,130.0", "1,land,,0,0,0.0"]
  expect tab.is_visible(warning)
}

test "a ridge that raises the trip home keeps a plan from being ready, but not its waypoints" {
  ground = Ground.shaped(point => if point.x == 200 { 1000 } else { 400 })
  tab = open_plan(Plan { ..meadow_plan(), ground, return_height: 60 })
  expect text_of(tab, ".verdict span")
    == "Flight 1 will come home above the return height to clear the ground, at up to 90 m above the launch point."
  ask_for_waypoints(tab)
  expect tab.downloads().size == 1
  expect tab.is_visible(warning)
}

test "a raised trip home is measured from the launch point, to a tenth of a meter in the file" {
  ground = Ground.shaped(point => match (point.x, point.y) {
    (0..=100, _) => 404
    (690, 520) => 800
    else => 400
  })

  tab = open_plan(Plan { ..meadow_plan(), ground, return_height: 50 })
  expect text_of(tab, ".totals span").ends_with("1 flight | 6:07 in the air")
  expect text_of(tab, ".verdict span").starts_with(
    "Flight 1 will come home above the return height to clear the ground, at up to 70 m above the launch point."
  )
  ask_for_waypoints(tab)
  expect tab.is_visible(warning)
  expect tab.downloads()[0].text().lines()[48..]
    == ["1,fly to,,620,-120,69.6", "1,fly to,,0,0,69.6", "1,land,,0,0,0.0"]
}

test "no waypoints download for a block that's too low, though the plan can be saved" {
  tab = open_plan(cliff_plan(720))
  ask_for_waypoints(tab)
  expect tab.downloads().size == 0
  expect tab.is_visible("No waypoints were downloaded. Block A has too little clearance.")
  choose_from_plan_menu(tab, "Save as a file")
  expect json.try_decode<Plan>(tab.downloads()[0].text()) == cliff_plan(720)
}

test "no waypoints download for a following block that's too low between its photographs" {
  tab = open_plan(wall_plan())
  ask_for_waypoints(tab)
  expect tab.downloads().size == 0
  expect tab.is_visible("No waypoints were downloaded. Block A has too little clearance.")
}

test "no waypoints download for flights that are too long for a battery" {
  var plan = peak_plan(440)
  plan.drone.battery_minutes = 3
  tab = open_plan(plan)
  ask_for_waypoints(tab)
  expect tab.downloads().size == 0
  expect tab.is_visible("No waypoints were downloaded. Flights 1–5 are too long for a battery.")
}

test "no waypoints download for a block that's over the ceiling" {
  tab = open_plan(Plan { ..ramp_plan(), ceiling: 103 })
  ask_for_waypoints(tab)
  expect tab.downloads().size == 0
  expect text_of(tab, ".toast").starts_with(
    "No waypoints were downloaded. Block A goes over the ceiling, up to 104 m above the ground. Flight 1 goes"
  )
}

test "no waypoints download for a flight with no way under the ceiling, though the plan can be saved" {
  plan = Plan { ..gorge_plan(), ceiling: 120 }
  reason = "Flight 1 goes over the ceiling, up to 200 m above the ground."
  tab = open_plan(plan)
  expect text_of(tab, ".verdict span") == reason
  expect text_of(tab, ".totals span").ends_with("1 flight | 8:08 in the air")
  ask_for_waypoints(tab)
  expect tab.downloads().size == 0 and tab.is_visible("No waypoints were downloaded. {reason}")
  choose_from_plan_menu(tab, "Save as a file")
  expect json.try_decode<Plan>(tab.downloads()[0].text()) == plan
}

test "a refusal of the waypoints names just the blocks that are too low" {
  heights = [100, 79, 80, 50]
  plan = Plan {
    ..plateau_plan(),
    drone: Drone { ..plain_drone, battery_minutes: 30 },
    blocks: List.filled_by(4, id => Block { ..plain_block, id, height: heights[id] }),
  }

  tab = open_plan(plan)
  ask_for_waypoints(tab)
  expect tab.is_visible("No waypoints were downloaded. Blocks B and D have too little clearance.")
}

test "a refusal of the waypoints names both a low block and a long flight" {
  // The flights take 4:14, 4:11 and 4:26, and this drone may fly for 4:15.
  drone = Drone { ..plain_drone, battery_minutes: 5, reserve: 15 }
  ground = Ground.shaped(point => if point == Point { x: 500, y: 720 } { 801 } else { 100 })
  tab = open_plan(Plan { ..field_plan(), drone, ground })
  ask_for_waypoints(tab)
  expect tab.is_visible(
    "No waypoints were downloaded. Block A has too little clearance. Flight 3 is too long for a battery."
  )
}

test "a refusal of the waypoints gives the clearance, then the ceiling, and then the batteries" {
  ground = Ground.shaped(point => if point == Point { x: 510, y: 460 } { 1200 } else { 400 })
  var plan = Plan { ..meadow_plan(), ground, ceiling: 99 }
  plan.drone.battery_minutes = 5
  tab = open_plan(plan)
  tab.click("Flights")
  expect text_of(tab, "tbody td:nth-child(3)") == "3:54 | 4:02 | 4:06"
  ask_for_waypoints(tab)
  expect tab.downloads().size == 0
  expect tab.is_visible(
    "No waypoints were downloaded. Block A has too little clearance. "
      + "Block A goes over the ceiling, up to 100 m above the ground. "
      + "Flights 1–3 go over the ceiling, up to 110 m above the ground. "
      + "Flights 1–3 are too long for a battery."
  )
}
