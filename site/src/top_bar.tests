import json
import test_tabs { BrowserTab, css }
import ./helpers { enter, open_plan, saved_plan, text_of }
import ./rules/block { Block }
import ./rules/drone { Drone }
import ./rules/examples
import ./rules/fixtures {
  cliff_plan, field_plan, gorge_plan, meadow_plan, peak_plan, plain_block, plain_drone,
  plateau_plan, ramp_plan, strips_plan, wall_plan,
}
import ./rules/geometry { Point }
import ./rules/ground { Ground }
import ./rules/plan { Plan }

with test_tabs

fn choose(tab: BrowserTab, item: Str) {
  tab.click("Plan")
  tab.click(item)
}

fn open_file(tab: BrowserTab, name: Str, contents: [u8]) {
  tab.add_file(name, "application/json", contents)
  tab.type(css("input[type=file]"), name)
}

test "a plan that's saved as a file opens again, after starting over" {
  tab = open_plan(plateau_plan())
  choose(tab, "Save as a file")
  choose(tab, "Start from flat ground")
  expect text_of(tab, ".verdict span") == "There's nothing to fly yet. Draw a block over the area."
  open_file(tab, "mine.json", tab.downloads()[0].body)
  expect saved_plan(tab) == plateau_plan()
  open_file(tab, "again.json", tab.downloads()[0].body)
  expect tab.is_visible("That plan is open already.")
}

test "a ceiling and a following block are the same after a reload, and after saving and opening" {
  tab = open_plan(field_plan())
  tab.click("Settings of block A")
  tab.click("Follow the ground")
  tab.click("Flights")
  enter(tab, "Ceiling", "110")
  tab.reload()
  plan = Plan {
    ..field_plan(),
    ceiling: 110,
    blocks: [Block { ..plain_block, follows_ground: true }],
  }

  choose(tab, "Save as a file")
  expect json.try_decode<Plan>(tab.downloads()[0].text()) == plan
  choose(tab, each("Start from flat ground", "Start from the example valley"))
  expect saved_plan(tab).ceiling is none and saved_plan(tab).blocks.all(it => not it.follows_ground)
  open_file(tab, "mine.json", tab.downloads()[0].body)
  expect saved_plan(tab) == plan
}

test "a return height is the same after a reload, and after saving and opening" {
  tab = open_plan(field_plan())
  tab.click("Flights")
  enter(tab, "Return height", "150")
  tab.reload()
  tab.click("Flights")
  expect tab.value("Return height") == "150"
  choose(tab, "Save as a file")
  choose(tab, each("Start from flat ground", "Start from the example valley"))
  expect saved_plan(tab).return_height is none and tab.value("Return height") == ""
  open_file(tab, "mine.json", tab.downloads()[0].body)
  expect saved_plan(tab) == Plan { ..field_plan(), return_height: 150 }
}

test "a plan from before blocks could follow the ground opens level, with no ceiling or return height" {
  heights = List.filled(161 * 101, "100").join(",")
  rest = `"boundary":{"corners":[{"x":300,"y":400},{"x":700,"y":400},{"x":700,"y":700},{"x":300,"y":700}]},"launch":{"x":0,"y":0},`
    + `"camera":{"sensor_width":15.00,"sensor_height":10.00,"focal_length":10.00,"image_width":5000,"seconds_per_photo":2},`
    + `"drone":{"speed":10,"vertical_speed":5,"battery_minutes":10,"reserve":20,"batteries":4},"required_photos":2,`
    + `"blocks":[{"id":0,"outline":{"west":300,"north":400,"east":700,"south":700},"heading":"east_west","height":100,"forward_overlap":50,"side_overlap":33}],`
    + `"markers":[{"number":1,"point":{"x":420,"y":450}}]}`
  tab = open_plan(ramp_plan())
  open_file(tab, "old.json", "\{\"ground\":[{heights}],{rest}")
  expect saved_plan(tab) == field_plan()
  expect text_of(tab, ".totals span") == "36 photographs | 1 flight | 6:22 in the air"
}

test "starting over can be undone" {
  tab = open_plan(field_plan())
  choose(tab, "Start from the example valley")
  expect tab.count(css(".marker")) == 6
  tab.click("Undo")
  expect saved_plan(tab) == field_plan()
}

test "a file that isn't a sound plan is refused" {
  tab = open_plan(field_plan())
  sound =
    json.encode(Plan { ..field_plan(), blocks: [plain_block, Block { ..plain_block, id: 1 }] })

  files = [
    ("notes.json", "hello"),
    ("twins.json", sound.replace(`"id":1`, `"id":0`)),
    (
      "twin-markers.json",
      sound.replace(`"markers":[`, `"markers":[{"number":1,"point":{"x":5,"y":5}},`),
    ),
    ("low-ceiling.json", sound.replace(`"markers":[`, `"ceiling":49,"markers":[`)),
    ("low-return.json", sound.replace(`"markers":[`, `"return_height":29,"markers":[`)),
    ("inside-out.json", sound.replace(`"west":300`, `"west":900`)),
  ]
  for (name, text) in files {
    open_file(tab, name, text)
    expect tab.is_visible("{name} isn't a plan that this page saved.") and tab.is_disabled("Undo")
  }
}

test "the waypoints are measured from the launch point, and climb over a ridge on the way" {
  ground = Ground.shaped(point => if point.x == 100 { 1100 } else { 100 })
  tab = open_plan(Plan { ..field_plan(), ground })
  choose(tab, "Download the waypoints")
  sheet = tab.downloads()[0].text()
  lines = sheet.lines()
  expect lines[..5] == [
    "flight,action,pass,east_m,north_m,above_launch_m",
    "1,take off,,0,0,0.0",
    "1,fly to,,0,0,130.0",
    "1,fly to,,300,-400,130.0",
    "1,photograph,A1,300,-400,100.0",
  ]
  expect lines[39..] == [
    "1,photograph,A4,300,-700,100.0",
    "1,fly to,,300,-700,130.0",
    "1,fly to,,0,0,130.0",
    "1,land,,0,0,0.0",
  ]
}

test "a following pass's waypoints rise with the ground" {
  tab = open_plan(ramp_plan())
  choose(tab, "Download the waypoints")
  heights = [100, 100, 100, 100, 110, 125, 140, 155, 170, 185, 200, 200, 200, 200, 200]
  expect tab.downloads()[0]
      .text()
      .lines()
      .filter(line => line.contains(",A1,"))
      .map(line => "{line}")
    == List.filled_by(15, i => "1,photograph,A1,{200 + 30 * i},0,{heights[i]}.0")
}

test "none download for a following block that's too low between its photographs" {
  tab = open_plan(wall_plan())
  choose(tab, "Download the waypoints")
  expect tab.downloads().size == 0
  expect tab.is_visible("No waypoints were downloaded. Block A has too little clearance.")
}

test "a trip climbs for a peak that's 20 m to its side, and not for one that's 60 m away" {
  (peak_south, height, time) = each((480, "180.0", "7:14"), (440, "100.0", "6:21"))
  tab = open_plan(peak_plan(peak_south))
  expect text_of(tab, ".totals span").ends_with("1 flight | {time} in the air")
  expect text_of(tab, ".verdict span").starts_with("Ready.")
  choose(tab, "Download the waypoints")
  expect tab.downloads()[0].text().lines()[2] == "1,fly to,,0,0,{height}"
}

test "the waypoints have every flight, each under its own number" {
  tab = open_plan(Plan { ..field_plan(), drone: Drone { ..plain_drone, battery_minutes: 7 } })
  choose(tab, "Download the waypoints")
  sheet = tab.downloads()[0].text()
  expect sheet.lines().filter(line => not line.contains("photograph"))[1..] == [
    "1,take off,,0,0,0.0",
    "1,fly to,,0,0,100.0",
    "1,fly to,,0,0,100.0",
    "1,land,,0,0,0.0",
    "2,take off,,0,0,0.0",
    "2,fly to,,0,0,100.0",
    "2,fly to,,0,0,100.0",
    "2,land,,0,0,0.0",
  ]
  starts = ["1,photograph,A1", "1,photograph,A2", "2,photograph,A3", "2,photograph,A4"]
  expect starts.map(start => sheet.lines().count(line => line.starts_with(start))) == [9, 9, 9, 9]
}

test "help opens and closes, and keeps the keys from the plan behind it" {
  tab = open_plan(field_plan())
  tab.click("Settings of block A")
  tab.click("Help")
  expect tab.is_visible("How it works")
  tab.press("delete")
  tab.press("escape")
  expect not tab.is_visible("How it works") and tab.is_disabled("Undo")
}

test "waypoints for a plan that isn't ready come with a warning" {
  warning = "These waypoints are for a plan that isn't ready to fly."
  tab = open_plan(field_plan())
  choose(tab, "Download the waypoints")
  expect not tab.is_visible(warning)
  enter(tab, "Photographs required", "9")
  choose(tab, "Download the waypoints")
  expect tab.is_visible(warning)
}

test "gaps of either kind don't stop the waypoints" {
  tab = open_plan(if each(true, false) { strips_plan() } else { examples.valley() })
  choose(tab, "Download the waypoints")
  expect tab.downloads().size == 1
  expect tab.is_visible("These waypoints are for a plan that isn't ready to fly.")
}

test "no waypoints download for a block that's too low, though the plan can be saved" {
  tab = open_plan(cliff_plan(720))
  choose(tab, "Download the waypoints")
  expect tab.downloads().size == 0
  expect tab.is_visible("No waypoints were downloaded. Block A has too little clearance.")
  choose(tab, "Save as a file")
  expect json.try_decode<Plan>(tab.downloads()[0].text()) == cliff_plan(720)
}

test "nor do they for flights that are too long for a battery" {
  var plan = peak_plan(440)
  plan.drone.battery_minutes = 3
  tab = open_plan(plan)
  choose(tab, "Download the waypoints")
  expect tab.downloads().size == 0
  expect tab.is_visible("No waypoints were downloaded. Flights 1–5 are too long for a battery.")
}

test "the refusal names just the blocks and the flights that are at fault" {
  heights = [100, 79, 80, 50]
  plan = Plan {
    ..plateau_plan(),
    drone: Drone { ..plain_drone, battery_minutes: 30 },
    blocks: List.filled_by(4, id => Block { ..plain_block, id, height: heights[id] }),
  }

  tab = open_plan(plan)
  choose(tab, "Download the waypoints")
  expect tab.is_visible("No waypoints were downloaded. Blocks B and D have too little clearance.")
}

test "it gives both reasons if there are two" {
  // The flights take 4:14, 4:11 and 4:26, and this drone may fly for 4:15.
  drone = Drone { ..plain_drone, battery_minutes: 5, reserve: 15 }
  ground = Ground.shaped(point => if point == Point { x: 500, y: 720 } { 801 } else { 100 })
  tab = open_plan(Plan { ..field_plan(), drone, ground })
  choose(tab, "Download the waypoints")
  expect tab.is_visible(
    "No waypoints were downloaded. Block A has too little clearance. Flight 3 is too long for a battery."
  )
}

test "no waypoints download for a block that's over the ceiling" {
  tab = open_plan(Plan { ..ramp_plan(), ceiling: 103 })
  choose(tab, "Download the waypoints")
  expect tab.downloads().size == 0
  expect text_of(tab, ".toast").starts_with(
    "No waypoints were downloaded. Block A goes over the ceiling, up to 104 m above the ground. Flight 1 goes"
  )
}

test "nor do they for a flight with no way under it, though the plan can be saved" {
  plan = Plan { ..gorge_plan(), ceiling: 120 }
  reason = "Flight 1 goes over the ceiling, up to 200 m above the ground."
  tab = open_plan(plan)
  expect text_of(tab, ".verdict span") == reason
  expect text_of(tab, ".totals span").ends_with("1 flight | 8:08 in the air")
  choose(tab, "Download the waypoints")
  expect tab.downloads().size == 0 and tab.is_visible("No waypoints were downloaded. {reason}")
  choose(tab, "Save as a file")
  expect json.try_decode<Plan>(tab.downloads()[0].text()) == plan
}

test "the waypoints dip into a gorge that's deeper than the ceiling allows for" {
  tab = open_plan(Plan { ..gorge_plan(), ceiling: 140 })
  expect text_of(tab, ".verdict span").starts_with("Ready.")
  choose(tab, "Download the waypoints")
  expect tab.downloads()[0].text().lines()[2..8] == [
    "1,fly to,,0,0,100.0",
    "1,fly to,,-280,0,100.0",
    "1,fly to,,-290,0,40.0",
    "1,fly to,,-510,0,40.0",
    "1,fly to,,-520,0,100.0",
    "1,photograph,A1,-1100,0,100.0",
  ]
  tab.click("Flights")
  tab.click("Flight 1")
  expect text_of(tab, ".greatest-height") == "Up to 140 m"
  expect text_of(tab, ".figures dd").starts_with("3:34 |")
}

test "waypoints that can't keep to the return height clear the ground, and come with a warning" {
  tab = open_plan(Plan { ..ramp_plan(), return_height: 60 })
  choose(tab, "Download the waypoints")
  expect tab.downloads()[0].text().lines()[48..]
    == ["1,fly to,,620,-120,130.0", "1,fly to,,0,0,130.0", "1,land,,0,0,0.0"]
  expect tab.is_visible("These waypoints are for a plan that isn't ready to fly.")
}

test "a ridge that raises the trip home keeps a plan from being ready, but not its waypoints" {
  ground = Ground.shaped(point => if point.x == 200 { 1000 } else { 400 })
  tab = open_plan(Plan { ..meadow_plan(), ground, return_height: 60 })
  expect text_of(tab, ".verdict span")
    == "Flight 1 will come home above the return height to clear the ground, at up to 90 m above the launch point."
  choose(tab, "Download the waypoints")
  expect tab.downloads().size == 1
  expect tab.is_visible("These waypoints are for a plan that isn't ready to fly.")
}

test "having too few batteries doesn't stop the waypoints" {
  drone = Drone { ..plain_drone, battery_minutes: 7, batteries: 1 }
  tab = open_plan(Plan { ..field_plan(), drone })
  choose(tab, "Download the waypoints")
  expect tab.downloads().size == 1
  expect tab.is_visible("These waypoints are for a plan that isn't ready to fly.")
}
