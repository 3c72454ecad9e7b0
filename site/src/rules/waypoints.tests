import ./block { Block }
import ./camera { Camera, Interval }
import ./drone { Ceiling, Drone, ReturnHeight }
import ./fixtures {
  field_plan, following_valley, gorge_plan, meadow_plan, ramp_plan, plain_block, plain_camera,
  plain_drone,
}
import ./flights { split_into_flights }
import ./examples
import ./geometry { Point }
import ./ground { Ground }
import ./layout
import ./problems { problems_of }
import ./rectangle { Rectangle }
import ./sheet_model { expect_safe_sheet }

fn flights_of(plan: Plan) -> List<Flight> {
  split_into_flights(layout.lay_out(plan).flat_map(it => it.passes), plan.conditions())
}

fn lines_of(plan: Plan) -> List<Text> {
  sheet_of(flights_of(plan), plan.conditions()).lines()[1..].map(line => "{line}")
}

// Its waypoints download, and keep the 30 m, the ceiling and their estimates.
fn expect_safe(plan: Plan) -> Survey {
  survey = Survey.of(plan)
  expect_safe_sheet(as_csv(plan, survey) else panic("it's safe"), plan, survey.flights)
  survey
}

fn expect_ready(plan: Plan) -> Survey {
  survey = expect_safe(plan)
  expect problems_of(plan, survey) == []
  survey
}

// It has two passes of two photographs, 100 m above the launch point.
fn small_block(id: Int, west: Int) -> Block {
  Block { ..plain_block, id, outline: Rectangle { west, north: 400, east: west + 50, south: 500 } }
}

test "each flight has its own number, and climbs on the way to any pass that needs it" {
  // One peak is between block A's passes, and the other is between the blocks.
  ground = Ground.shaped(point => match (point.x, point.y) {
    (350, 450) => 900
    (400, 470) => 1005
    else => 100
  })

  plan = Plan {
    ..field_plan(),
    ground,
    launch: Point { x: 300, y: 300 },
    drone: Drone { ..plain_drone, battery_minutes: 3, reserve: 0 },
    blocks: [small_block(0, 300), small_block(1, 600)],
  }

  // The first flight takes 177 of its 180 seconds, so the last pass needs a second one.
  expect lines_of(plan) == [
    "1,take off,,0,0,0.0",
    "1,fly to,,0,0,100.0",
    "1,photograph,A1,0,-100,100.0",
    "1,photograph,A1,50,-100,100.0",
    "1,fly to,,50,-100,110.0",
    "1,fly to,,50,-200,110.0",
    "1,photograph,A2,50,-200,100.0",
    "1,photograph,A2,0,-200,100.0",
    "1,fly to,,0,-200,120.5",
    "1,fly to,,300,-100,120.5",
    "1,photograph,B1,300,-100,100.0",
    "1,photograph,B1,350,-100,100.0",
    "1,fly to,,0,0,100.0",
    "1,land,,0,0,0.0",
    "2,take off,,0,0,0.0",
    "2,fly to,,0,0,100.0",
    "2,photograph,B2,350,-200,100.0",
    "2,photograph,B2,300,-200,100.0",
    "2,fly to,,0,0,100.0",
    "2,land,,0,0,0.0",
  ]
}

test "a drone that follows the spreadsheet clears the hills, and is home within the estimate" (
  outline: Rectangle,
  launch: Point,
  drone: Drone,
  seconds_per_photo: Interval,
  return_height: ReturnHeight?,
) {
  set_time_limit(2m)
  ground = Ground.shaped(point => if (point.x * 3 + point.y * 7) % 230 == 0 {
    1200 + point.y
  } else {
    point.x / 4
  })

  blocks: List<Block> = [
    plain_block,
    Block {
      id: 1,
      outline,
      heading: :north_south,
      height: 150,
      forward_overlap: 0,
      side_overlap: 0,
    },
  ]
  camera = Camera { ..plain_camera, seconds_per_photo }
  plan = Plan { ..field_plan(), ground, launch, camera, drone, blocks, return_height }
  flights = flights_of(plan)
  expect_safe_sheet(sheet_of(flights, plan.conditions()), plan, flights, may_be_low: true)
}

test "on the ramp, only the trip home has to dip under a ceiling of 104 m" {
  (plain, dipping) = (expect_ready(ramp_plan()), expect_ready(Plan { ..ramp_plan(), ceiling: 104 }))
  expect dipping.flight_heights == [104]
  expect dipping.flights[0].outward == plain.flights[0].outward
  expect dipping.flights[0].surveying == plain.flights[0].surveying
  expect lines_of(Plan { ..ramp_plan(), ceiling: 104 })[..47] == lines_of(ramp_plan())[..47]
}

test "trips over a gorge stay level under a ceiling of 200 m, and dip under one of 140 m" {
  level = expect_ready(Plan { ..gorge_plan(), ceiling: each(none, 200) })
  expect level.flights.map(it => it.seconds()) == [8 * 60 + 8] and level.flight_heights == [200]
  expect lines_of(Plan { ..gorge_plan(), ceiling: 200 }) == lines_of(gorge_plan())

  plan = Plan { ..gorge_plan(), ceiling: 140 }
  expect expect_ready(plan).flight_heights == [140]
  expect lines_of(plan).count(line => line.ends_with(",40.0")) == 2 + 2
}

test "a trip with no way under the ceiling is flown as it would be with none" {
  expect lines_of(Plan { ..gorge_plan(), ceiling: 120 }) == lines_of(gorge_plan())
}

test "the example valley can be followed at 110 m, under a ceiling of 120 m" {
  expect expect_ready(Plan { ..following_valley(110), ceiling: 120 }).photos.size == 396
}

test "over any part of the valley, waypoints download under a ceiling that the block keeps" (
  outline: Rectangle,
  launch: Point,
  drone: Drone,
  seconds_per_photo: Interval,
  follows_ground: Bool,
  return_height: ReturnHeight?,
) {
  set_time_limit(3m)
  block = Block {
    id: 0,
    outline,
    height: 160,
    forward_overlap: 50,
    side_overlap: 0,
    follows_ground,
  }

  var plan = Plan { ..examples.valley(), launch, drone, blocks: [block], return_height }
  (plan.drone.battery_minutes, plan.camera.seconds_per_photo) = (120, seconds_per_photo)
  plan.ceiling = Ceiling.of(layout.lay_out(plan)[0].greatest_height else 0)
  survey = Survey.of(plan)
  is_safe = survey.layouts[0].clearance >= 300 and survey.flights.all(it => it.fits(plan.drone))
  if is_safe {
    expect_safe_sheet(as_csv(plan, survey) else panic("it's safe"), plan, survey.flights)
  }
}

// Each flight's whole time, its time to come home and its greatest height.
fn figures_of(survey: Survey) -> List<(Int, Int, Int)> {
  List.filled_by(
    survey.flights.size,
    i => (survey.flights[i].seconds(), survey.flights[i].homeward, survey.flight_heights[i]),
  )
}

// What follows the 45 photographs of the fixtures' block, and the 2 rows before them.
fn way_home(plan: Plan) -> List<Text> { lines_of(plan)[47..] }

test "a return height that's the same as the last photograph's changes nothing" {
  plan = Plan { ..meadow_plan(), return_height: each(none, 100) }
  expect figures_of(expect_ready(plan)) == [(6 * 60 + 7, 60 + 58, 100)]
  expect lines_of(plan) == lines_of(meadow_plan())
  expect way_home(plan) == ["1,fly to,,0,0,100.0", "1,land,,0,0,0.0"]
}

test "a flight goes straight up or down to the return height, and comes home level" {
  (meters, figures) = each(
    (150, (6 * 60 + 40, 2 * 60 + 31, 150)),
    (60, (6 * 60 + 7, 60 + 58, 100)),
    (30, (6 * 60 + 7, 60 + 58, 100)),
  )
  plan = Plan { ..meadow_plan(), return_height: ReturnHeight(meters) }
  expect figures_of(expect_ready(plan)) == [figures]
  expect way_home(plan)
    == ["1,fly to,,620,-120,{meters}.0", "1,fly to,,0,0,{meters}.0", "1,land,,0,0,0.0"]
  expect lines_of(plan)[..47] == lines_of(meadow_plan())[..47]
}

test "a meter more of return height can take another battery" {
  var plan = Plan { ..meadow_plan(), return_height: 158 }
  plan.drone.battery_minutes = 9
  expect expect_ready(plan).flights.map(it => it.seconds()) == [6 * 60 + 45]
  plan.return_height = 159
  expect expect_ready(plan).flights.map(it => (it.passes.size, it.seconds()))
    == [(2, 4 * 60 + 48), (1, 4 * 60 + 39)]
}

test "the return height is above the launch point, even after a block that follows the ground" {
  plan = Plan { ..ramp_plan(), return_height: 220 }
  expect figures_of(expect_ready(plan)) == [(7 * 60 + 14, 2 * 60 + 44, 220)]
}

test "a return height changes only the ends of the example valley's flights" {
  plan = Plan { ..examples.valley(), return_height: 150 }
  survey = expect_safe(plan)
  expect survey.covered_per_mille() == 858 and survey.photos.size == 351
  expect figures_of(survey)
    == [(15 * 60 + 59, 60 + 25, 151), (16 * 60, 2 * 60 + 22, 165), (8 * 60 + 48, 2 * 60 + 44, 151)]
  expect survey.flights.map(it => (it.outward, it.surveying))
    == Survey.of(examples.valley()).flights.map(it => (it.outward, it.surveying))
}

test "a return height that's too low for the ground gives way to the 30 m" {
  // The ramp's top is 100 m above the launch point, and the last photograph is 100 m above that.
  plan = Plan { ..ramp_plan(), return_height: each(30, 129, 130) }
  expect way_home(plan) == ["1,fly to,,620,-120,130.0", "1,fly to,,0,0,130.0", "1,land,,0,0,0.0"]
  expect expect_safe(plan).flights.map(it => it.homeward) == [67 + 79 + 5]
}

test "a return height that's over the ceiling gives way to it" {
  plan = Plan { ..meadow_plan(), ceiling: 120, return_height: each(120, 121, 500) }
  expect way_home(plan) == ["1,fly to,,620,-120,120.0", "1,fly to,,0,0,120.0", "1,land,,0,0,0.0"]
  expect expect_safe(plan).flight_heights == [120]
}

test "one trip home can be raised for a hill and dip under the ceiling" {
  plan = Plan { ..ramp_plan(), ceiling: 104, return_height: 110 }
  expect way_home(plan)[0] == "1,fly to,,620,-120,130.0"
  expect way_home(plan).has("1,fly to,,0,0,104.0") and expect_safe(plan).flight_heights == [104]
}

test "no waypoints download if the return height leaves no way under the ceiling" {
  // Only the trip home crosses the pit, which is 100 m deep.
  ground = Ground.shaped(point => if point == Point { x: 250, y: 430 } { 0 } else { 1000 })
  plan = Plan { ..meadow_plan(), ground, ceiling: 120, return_height: 60 }
  survey = Survey.of(plan)
  expect survey.flight_heights == [160] and as_csv(plan, survey) is none
}

test "a flight that ends straight above the launch point isn't raised for the ground beside it" {
  ground = Ground.shaped(point => if point.x == 730 { 500 } else { 0 })
  plan = Plan { ..meadow_plan(), ground, launch: Point { x: 720, y: 520 }, return_height: 30 }
  expect expect_ready(plan).flights.map(it => it.homeward) == [34 + 5]
  expect lines_of(plan).reversed()[1] == "1,fly to,,0,0,30.0"
}
