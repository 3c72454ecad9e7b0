import ./block { Block, Overlap }
import ./boundary { Boundary }
import ./examples
import ./fixtures {
  ditch_plan, gorge_plan, field_plan, following_valley, ramp_plan, wall_plan, model_height,
  plain_block, plateau_plan, strips_plan, terrace_plan,
}
import ./ground { Ground, spot_nearest }
import ./problems { problems_of }
import ./rectangle { Rectangle }

test "a flat field is covered, in one flight" {
  survey = Survey.of(field_plan())
  expect square_meters(survey.area.size) == 120_000
  expect survey.photos.size == 36 and survey.covered_per_mille() == 1000
  expect survey.flights.map(flight => flight.passes.size) == [4]

  // The marker is between two passes, and between two photographs on each.
  expect survey.sightings.map(sighting => sighting.photo_count) == [4]
}

test "a block that covers a flat field leaves a plateau uncovered" {
  survey = Survey.of(plateau_plan())
  expect survey.gaps.filter(spot => point_of(spot).x >= 500).size == 20 * 30
  expect survey.counts[spot_nearest(Point { x: 610, y: 500 })] == 1
  expect survey.counts[spot_nearest(Point { x: 610, y: 550 })] == 0
  expect survey.layouts[0].clearance == 500
  expect survey.layouts[0].least_overlaps(plateau_plan()) == (0, -34)
}

test "launching from the plateau lifts the block, and covers it" {
  expect Survey.of(Plan { ..plateau_plan(), launch: Point { x: 900, y: 0 } }).gaps.is_empty()
}

test "a ramp that a level block misses, and is too low for, is covered by following it" {
  var plan = ramp_plan()
  survey = Survey.of(plan)
  expect survey.photos.size == 45 and survey.covered_per_mille() == 1000
  expect problems_of(plan, survey) == []

  // It's truly 90 m, but the search looks a little more than 20 m up the slope.
  expect survey.layouts[0].clearance == 850 and survey.layouts[0].least_overlaps(plan) is none

  plan.blocks[0].follows_ground = false
  level = Survey.of(plan)
  expect level.covered_per_mille() == 359 and problems_of(plan, level).has(:danger(:too_low(0, 0)))
}

test "a following pass is slowed by its slope, and by its camera where it's flat" {
  (seconds_per_photo, pass_seconds, flight_seconds) = each((2, 60, 7 * 60 + 1), (4, 62, 7 * 60 + 7))
  var plan = ramp_plan()
  plan.camera.seconds_per_photo = seconds_per_photo
  flights = Survey.of(plan).flights
  expect plan.conditions().pass_time(flights[0].passes[0]) == pass_seconds
  expect flights.map(flight => flight.seconds()) == [flight_seconds]
}

test "a wall between two photographs makes a following block too low" {
  survey = Survey.of(wall_plan())
  expect survey.photos.all(photo => photo.position.altitude == 1000)
  expect problems_of(wall_plan(), survey).has(:danger(:too_low(0, 200)))
}

test "following the ground covers the example valley, with no more photographs" {
  survey = Survey.of(following_valley(120))
  expect survey.photos.size == 351 and problems_of(following_valley(120), survey) == []
  expect survey.sightings.map(it => it.photo_count) == [6, 9, 8, 13, 9, 8]
  expect survey.flights.map(it => it.seconds()) == [16 * 60 + 6, 16 * 60 + 16, 8 * 60 + 44]
}

fn greatest_heights(plan: Plan) -> (List<Int?>, List<Int>) {
  survey = Survey.of(plan)
  (survey.layouts.map(layout => layout.greatest_height), survey.flight_heights)
}

test "a block's greatest height can be between photographs, and a flight's on a trip" {
  expect greatest_heights(ramp_plan()) == ([104], [200])
  expect greatest_heights(ditch_plan()) == ([140], [140])
  expect greatest_heights(gorge_plan()) == ([100], [200])
  expect greatest_heights(following_valley(120)).0 == [122, 123]
}

test "the example is 85.8% covered in three flights, with its level blocks 135 m above its river" {
  survey = Survey.of(examples.valley())
  expect survey.layouts.map(layout => layout.greatest_height) == [135, 135]
  expect survey.covered_per_mille() == 858
  expect survey.flights.map(it => it.seconds()) == [15 * 60 + 39, 15 * 60 + 40, 8 * 60 + 28]
}

test "a block that isn't flown has no greatest height" {
  dense = Block {
    ..plain_block,
    height: 20,
    forward_overlap: 95,
    side_overlap: 95,
    follows_ground: each(true, false),
  }

  expect greatest_heights(Plan { ..field_plan(), blocks: [dense] }) == ([none], [])
}

fn gap_rows(survey: Survey) -> List<Int> {
  rows = survey.gaps.map(spot => Int(point_of(spot).y))
  expect rows.all(row => rows.count(it => it == row) == 20)
  rows.chunks(20).map(row => row[0])
}

test "a strip that's in no photograph makes gaps of the spots just north of it" {
  survey = Survey.of(strips_plan())
  expect gap_rows(survey) == [350, 450, 550] and survey.covered_per_mille() == 896
  expect survey.counts[spot_nearest(Point { x: 500, y: 350 })] == 7
}

test "frames that only meet leave no gaps if that's on a row of spots, and do if it's between rows" {
  on_rows = terrace_plan(305, 575, 40)
  expect problems_of(on_rows, Survey.of(on_rows)) == []
  between = Survey.of(terrace_plan(300, 570, 40))
  expect gap_rows(between) == [340, 430, 520] and between.covered_per_mille() == 896
}

test "markers behind a crest aren't seen, though they're in the frame" {
  outline = Rectangle { west: 485, north: 500, east: 505, south: 520 }
  survey = Survey.of(Plan {
    ..field_plan(),
    ground: Ground.shaped(point => if point.x == 530 { 300 } else { 0 }),
    launch: Point { x: 400, y: 500 },
    blocks: [Block { ..plain_block, outline }],
    markers: List.filled_by(3, i => Marker {
      number: i + 1,
      point: Point { x: 530 + 5 * i, y: 500 },
    }),
  })

  // The one on the crest is in the frames of the two nearer cameras.
  expect survey.photos.size == 4
  expect survey.sightings.map(sighting => sighting.photo_count) == [2, 0, 0]
  expect survey.counts[spot_nearest(Point { x: 540, y: 500 })] == 0
}

test "a marker that's a few centimeters too high for a frame isn't in it" {
  // The first pass's frames just reach 475 m south on the level ground, but here it's 5 cm higher.
  survey = Survey.of(Plan {
    ..field_plan(),
    ground: Ground.shaped(point => if point.x >= 460 { 101 } else { 100 }),
    markers: [Marker { number: 1, point: Point { x: 455, y: 475 } }],
  })

  expect survey.sightings[0].photo_count == 2
}

test "a block that needs too many photographs is left out, and the others are still flown" {
  outline = Rectangle { west: 0, north: 0, east: 1600, south: 1000 }
  dense = Block { id: 1, outline, height: 20 }
  survey = Survey.of(Plan { ..field_plan(), blocks: [dense, plain_block] })
  expect survey.layouts.map(layout => layout.photo_count()) == [0, 36]
}

test "the limit on photographs is for all the blocks together" {
  // Each has 81 photographs on each of 44 passes.
  dense = Block { ..plain_block, forward_overlap: 95, side_overlap: 95 }
  layouts = lay_out(Plan { ..field_plan(), blocks: List.filled_by(3, id => Block { ..dense, id }) })
  expect layouts.map(layout => layout.photo_count()) == [3564, 3564, 0]
}

test "a boundary with nothing inside it isn't called covered" {
  boundary = Boundary.through([(0, 0), (50, 50), (100, 100)])
  expect Survey.of(Plan { ..field_plan(), boundary }).covered_per_mille() == 0
}

// This follows the ray from a place through the lens, in floats, and shares no code with the page.
fn lands_on_sensor(photo: Photo, point: Point, height: F64) -> Bool {
  drop = (F64(photo.position.altitude) - height) / 10.0
  east = F64(point.x - photo.position.point.x).abs() * 10.0 / drop
  south = F64(point.y - photo.position.point.y).abs() * 10.0 / drop
  (along, across) = if photo.heading == :east_west { (east, south) } else { (south, east) }
  drop > 0.0 and along <= 5.000001 and across <= 7.500001
}

test "counts on rolling ground agree with rays through the lens" (
  outline: Rectangle,
  spots: List<Spot>,
) {
  ground = Ground.shaped(point => (point.x % 400 - 200).abs() * 2 + (point.y % 300 - 150).abs())
  blocks: List<Block> = [
    plain_block,
    Block { ..plain_block, id: 1, outline, heading: :north_south },
  ]
  survey = Survey.of(Plan { ..field_plan(), ground, blocks })
  for spot in spots + survey.area[..200] {
    seen = survey.photos.count(
      photo => lands_on_sensor(photo, point_of(spot), F64(ground.heights[spot]))
    )
    expect survey.counts[spot] == seen
  }
}

test "gaps agree with rays through the lens, whatever the overlaps" (
  forward_overlap: Overlap,
  side_overlap: Overlap,
) {
  ground = Ground.shaped(point => (point.x % 400 - 200).abs() * 2 + (point.y % 300 - 150).abs())
  blocks: List<Block> = [Block { ..plain_block, forward_overlap, side_overlap }]
  survey = Survey.of(Plan { ..field_plan(), ground, blocks, required_photos: 1 })
  expect survey.gaps == survey.area.filter(spot => {
    corners = [(0, 0), (10, 0), (0, 10), (10, 10)].map(it => point_of(spot).moved(it.0, it.1))
    not survey.photos.any(
      photo => corners.all(it => lands_on_sensor(photo, it, F64(ground.heights[spot_nearest(it)])))
    )
  })
}

test "markers' counts agree with rays through the lens, wherever they lie between the spots" (
  east: u8,
  south: u8,
) {
  // Its heights don't come out at whole decimeters between the spots.
  ground = Ground.shaped(point => point.x * 13 / 100 + point.y * 37 / 100)
  markers = List.filled_by(40, i => Marker {
    number: i + 1,
    point: Point { x: 300 + Int(east) + i, y: 400 + Int(south) + i },
  })

  survey = Survey.of(Plan { ..field_plan(), ground, markers })
  for sighting in survey.sightings {
    point = sighting.marker.point
    height = model_height(ground, F64(point.x), F64(point.y))
    expect sighting.photo_count == survey.photos.count(it => lands_on_sensor(it, point, height))
  }
}
