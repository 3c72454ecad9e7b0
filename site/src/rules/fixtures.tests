// Round numbers for tests, so that their answers can be worked out by hand.
import ./block { Block }
import ./boundary { Boundary }
import ./camera { Camera }
import ./drone { Drone }
import ./geometry { Point, Position }
import ./ground { Ground }
import ./plan { Marker, Plan }
import ./rectangle { Rectangle }

// From 100 m up, it takes in 150 m across the direction of flight and 100 m along it.
pub const plain_camera = Camera {
  sensor_width: 15,
  sensor_height: 10,
  focal_length: 10,
  image_width: 5000,
  seconds_per_photo: 2,
}

pub fn place(x: Int, y: Int, meters_up: Int) -> Position {
  Position { point: Point { x, y }, altitude: meters_up * 10 }
}

// It may fly for eight minutes.
pub const plain_drone = Drone {
  speed: 10,
  vertical_speed: 5,
  battery_minutes: 10,
  reserve: 20,
  batteries: 4,
}

// Its photographs are 50 m apart, and its passes 100 m. So it has 4 passes of 9 photographs.
pub const plain_block = Block {
  id: 0,
  outline: Rectangle { west: 300, north: 400, east: 700, south: 700 },
  height: 100,
  forward_overlap: 50,
  side_overlap: 33,
}

// One block over a flat field of 12 hectares, which it covers twice.
pub fn field_plan() -> Plan {
  Plan {
    ground: Ground.flat(100),
    boundary: Boundary.through([(300, 400), (700, 400), (700, 700), (300, 700)]),
    launch: Point { x: 0, y: 0 },
    camera: plain_camera,
    drone: plain_drone,
    required_photos: 2,
    blocks: [plain_block],
    markers: [Marker { number: 1, point: Point { x: 420, y: 450 } }],
  }
}

// The same, but the field's east half, from 500 m on, is a plateau that's 50 m higher.
pub fn plateau_plan() -> Plan {
  Plan { ..field_plan(), ground: Ground.shaped(point => if point.x >= 500 { 600 } else { 100 }) }
}

// The ground's height anywhere, in floats. It shares no code with the page: each spot is a tent,
// which falls to nothing 10 m away.
pub fn model_height(ground: Ground, x: F64, y: F64) -> F64 {
  (west, north) = ((x / 10.0).to_int_clamped(0, 159), (y / 10.0).to_int_clamped(0, 99))
  [(west, north), (west + 1, north), (west, north + 1), (west + 1, north + 1)].sum(
    ((column, row)) => {
      weight = (1.0 - (x / 10.0 - F64(column)).abs()) * (1.0 - (y / 10.0 - F64(row)).abs())
      weight * F64(ground.heights[row * 161 + column])
    }
  )
}
