// Round numbers for tests, so that their answers can be worked out by hand.
import ./camera { Camera }
import ./drone { Drone }
import ./geometry { Point, Position }

// From 100 m up, it takes in 150 m across the direction of flight and 100 m along it.
pub const plain_camera = Camera {
  sensor_width: 15,
  sensor_height: 10,
  focal_length: 10,
  image_width: 5000,
  seconds_per_photo: 2,
}

pub fn place(x: Int, y: Int, meters_up: Int) -> Position {
  Position { point: Point { x, y }, altitude: meters_up * 10 }
}

// It may fly for eight minutes.
pub const plain_drone = Drone {
  speed: 10,
  vertical_speed: 5,
  battery_minutes: 10,
  reserve: 20,
  batteries: 4,
}
