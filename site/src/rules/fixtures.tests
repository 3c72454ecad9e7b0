// Round numbers for tests, so that their answers can be worked out by hand.
import ./block { Block }
import ./boundary { Boundary }
import ./camera { Camera, Photo }
import ./drone { Drone }
import ./examples
import ./geometry { Point, Position }
import ./ground { Ground }
import ./plan { Marker, Plan }
import ./rectangle { Rectangle }

// From 100 m up, it takes in 150 m across the direction of flight and 100 m along it.
pub const plain_camera = Camera {
  sensor_width: 15,
  sensor_height: 10,
  focal_length: 10,
  image_width: 5000,
  seconds_per_photo: 2,
}

pub fn place(x: Int, y: Int, meters_up: Int) -> Position {
  Position { point: Point { x, y }, altitude: meters_up * 10 }
}

pub const eastward = Photo { position: place(500, 500, 100), heading: :east_west }

// Flat land with a wall 60 m high along the spots that are 500 m east.
pub fn walled() -> Ground {
  Ground.shaped(point => if point.x == 500 { 600 } else { 0 })
}

// It may fly for eight minutes.
pub const plain_drone = Drone {
  speed: 10,
  vertical_speed: 5,
  battery_minutes: 10,
  reserve: 20,
  batteries: 4,
}

// Its photographs are 50 m apart, and its passes 100 m. So it has 4 passes of 9 photographs.
pub const plain_block = Block {
  id: 0,
  outline: Rectangle { west: 300, north: 400, east: 700, south: 700 },
  height: 100,
  forward_overlap: 50,
  side_overlap: 33,
}

// One block over a flat field of 12 hectares, which it covers twice.
pub fn field_plan() -> Plan {
  Plan {
    ground: Ground.flat(100),
    boundary: Boundary.through([(300, 400), (700, 400), (700, 700), (300, 700)]),
    launch: Point { x: 0, y: 0 },
    camera: plain_camera,
    drone: plain_drone,
    required_photos: 2,
    blocks: [plain_block],
    markers: [Marker { number: 1, point: Point { x: 420, y: 450 } }],
  }
}

// The same, but the field's east half, from 500 m on, is a plateau that's 50 m higher.
pub fn plateau_plan() -> Plan {
  Plan { ..field_plan(), ground: Ground.shaped(point => if point.x >= 500 { 600 } else { 100 }) }
}

// It has the example's camera and drone, needs 5 photographs, and has one block and no markers.
fn plan_of(ground: Ground, launch: Point, area: Rectangle, block: Block) -> Plan {
  Rectangle { west, north, east, south } = area
  boundary = Boundary.through([(west, north), (east, north), (east, south), (west, south)])
  Plan { ..examples.blank(), ground, launch, boundary, blocks: [block] }
}

// The block is only 60 m above the area, so the frames of each pass are 90 m wide.
pub fn terrace_plan(north: Int, south: Int, side_overlap: Int) -> Plan {
  outline = Rectangle { west: 300, north, east: 700, south }
  plan_of(
    Ground.shaped(point => if point.x <= 100 { 0 } else { 400 }),
    Point { x: 50, y: 450 },
    Rectangle { west: 400, north: 310, east: 600, south: 600 },
    Block { id: 0, outline, height: 100, forward_overlap: 90, side_overlap },
  )
}

// Its passes are 100 m apart. Their frames reach every spot, but miss the strips between some rows.
pub fn strips_plan() -> Plan { terrace_plan(305, 605, 33) }

// The last pass runs along the block's east edge, and a cliff rises 300 m from 700 m east.
pub fn cliff_plan(east: Int) -> Plan {
  outline = Rectangle { west: 400, north: 300, east, south: 600 }
  plan_of(
    Ground.shaped(point => if point.x <= 700 { 0 } else { 3000 }),
    Point { x: 300, y: 450 },
    Rectangle { west: 450, north: 350, east: 650, south: 550 },
    Block { id: 0, outline, heading: :north_south, height: 100 },
  )
}

// The trip out runs along 500 m south, and passes a peak that's 150 m high.
pub fn peak_plan(peak_south: Int) -> Plan {
  outline = Rectangle { west: 500, north: 500, east: 700, south: 700 }
  plan_of(
    Ground.shaped(point => if point == Point { x: 300, y: peak_south } { 1500 } else { 0 }),
    Point { x: 100, y: 500 },
    Rectangle { west: 550, north: 550, east: 650, south: 650 },
    Block { id: 0, outline, height: 100 },
  )
}

// Its block follows the ground at 100 m, and takes 45 photographs in 3 passes.
pub fn following_plan(ground: Ground) -> Plan {
  outline = Rectangle { west: 300, north: 400, east: 720, south: 520 }
  plan_of(
    ground,
    Point { x: 100, y: 400 },
    Rectangle { west: 350, north: 420, east: 670, south: 500 },
    Block { id: 0, outline, height: 100, follows_ground: true },
  )
}

// The same block is flown level, over ground that's all at 40 m.
pub fn meadow_plan() -> Plan {
  var plan = following_plan(Ground.flat(400))
  plan.blocks[0].follows_ground = false
  plan
}

// The meadow's area has an arm that's 8 m wide and 830 m long, and lies between two rows of spots.
pub fn levee_plan() -> Plan {
  boundary = Boundary.through([
    (350, 420), (670, 420), (670, 451), (1500, 451), (1500, 459), (670, 459), (670, 500),
    (350, 500),
  ])

  Plan { ..meadow_plan(), boundary }
}

// The ground rises 100 m between 400 and 600 m east.
pub fn ramp_plan() -> Plan {
  following_plan(Ground.shaped(point => ((point.x - 400) * 5).clamp(0, 1000)))
}

// The wall and the ditch are at 520 m east, which is between two photographs of each pass.
pub fn wall_plan() -> Plan {
  following_plan(Ground.shaped(point => if point.x == 520 { 800 } else { 0 }))
}

pub fn ditch_plan() -> Plan {
  following_plan(Ground.shaped(point => if point.x == 520 { 0 } else { 400 }))
}

// Both trips cross a gorge that's 100 m deep.
pub fn gorge_plan() -> Plan {
  ground = Ground.shaped(point => if 900 <= point.x <= 1100 { 0 } else { 1000 })
  Plan { ..following_plan(ground), launch: Point { x: 1400, y: 400 } }
}

pub fn following_valley(height: Int) -> Plan {
  plan = examples.valley()
  Plan { ..plan, blocks: plan.blocks.map(block => Block { ..block, height, follows_ground: true }) }
}

// The ground's height anywhere, in floats. It shares no code with the page: each spot is a tent,
// which falls to nothing 10 m away.
pub fn model_height(ground: Ground, x: F64, y: F64) -> F64 {
  (west, north) = ((x / 10.0).to_int_clamped(0, 159), (y / 10.0).to_int_clamped(0, 99))
  [(west, north), (west + 1, north), (west, north + 1), (west + 1, north + 1)].sum(
    ((column, row)) => {
      weight = (1.0 - (x / 10.0 - F64(column)).abs()) * (1.0 - (y / 10.0 - F64(row)).abs())
      weight * F64(ground.heights[row * 161 + column])
    }
  )
}

// The place that's a share of the way along a leg, with its altitude in decimeters.
pub fn place_on(from: Position, to: Position, share: F64) -> (F64, F64, F64) {
  (
    F64(from.point.x) + F64(to.point.x - from.point.x) * share,
    F64(from.point.y) + F64(to.point.y - from.point.y) * share,
    F64(from.altitude) + F64(to.altitude - from.altitude) * share,
  )
}

// Flies a leg in floats, at least twice a meter, and looks 20 m to a different side each time.
pub fn expect_safe_leg(
  from: Position,
  to: Position,
  ceiling: Int,
  ground: Ground,
  least_steps: Int = 1,
) {
  steps = max(2 * from.point.distance(to.point) + 1, least_steps)
  for step in 0..=steps {
    (x, y, altitude) = place_on(from, to, F64(step) / F64(steps))
    below = model_height(ground, x, y)
    expect -1.0 < altitude - below <= F64(ceiling * 10) + 1e-6
    (east, south) = (20.0 * F64(step).cos(), 20.0 * F64(step).sin())
    beside = model_height(ground, (x + east).clamp(0.0, 1600.0), (y + south).clamp(0.0, 1000.0))
    expect from.point == to.point or altitude - max(below, beside) >= 299.999
  }
}
