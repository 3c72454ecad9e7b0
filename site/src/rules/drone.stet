// The drone, and how long it takes to get about.
import ./block { Pass }
import ./camera { Camera }
import ./geometry { Altitude, Position, decimeters_per_meter }
import ./ground { Ground }

// The drone should stay this far above the ground, which leaves room for trees.
pub const safe_clearance = 30 * decimeters_per_meter

// Each trip from one place to another also takes this long for turning and getting up to speed.
pub const turn_seconds = 5

pub type Speed = Int where 1 <= it <= 30, "Enter 1 to 30 meters a second."
pub type Minutes = Int where 1 <= it <= 120, "Enter 1 to 120 minutes."
pub type Reserve = Int where 0 <= it <= 80, "Enter 0 to 80 percent."
pub type BatteryCount = Int where 1 <= it <= 99, "Enter 1 to 99 batteries."

pub data Drone {
  speed: Speed,
  vertical_speed: Speed,
  battery_minutes: Minutes,
  reserve: Reserve,
  batteries: BatteryCount,
}

// How long a flight may last and still land with its reserve.
pub fn Drone.usable_seconds(self) -> Int {
  claim result * 100 <= @battery_minutes * 60 * (100 - @reserve) < (result + 1) * 100

  @battery_minutes * 60 * (100 - @reserve) / 100
}

// The share of a full battery that's used in so many seconds, in percent, rounded up.
pub fn Drone.battery_used(self, seconds: Int) -> Int {
  (seconds * 100).ceil_div(@battery_minutes * 60)
}

// The altitude at which the drone goes between two places, which clears the hills on the way.
pub fn cruise_altitude(from: Position, to: Position, ground: Ground) -> Altitude {
  over_hills = ground.highest_between(from.point, to.point) + safe_clearance
  max(over_hills, max(from.altitude, to.altitude))
}

// The seconds that it takes to climb straight up, fly level and come straight down.
pub fn Drone.travel_time(self, from: Position, to: Position, ground: Ground) -> Int {
  // However the route is chosen, the drone never has to go faster than it can.
  claim result * @speed >= from.point.distance(to.point)
  claim result * @vertical_speed * decimeters_per_meter >= (from.altitude - to.altitude).abs()
  claim 0 < result <= 10_000

  cruise = cruise_altitude(from, to, ground)
  up_and_down = (cruise - from.altitude) + (cruise - to.altitude)
  vertical = up_and_down.ceil_div(@vertical_speed * decimeters_per_meter)
  level = from.point.distance(to.point).ceil_div(@speed)
  vertical + level + turn_seconds
}

// The drone slows down on a pass if the camera couldn't otherwise keep up.
pub fn Drone.pass_time(self, pass: Pass, camera: Camera) -> Int {
  claim result * @speed >= pass.start().point.distance(pass.end().point)
  claim result >= (pass.photos.size - 1) * camera.seconds_per_photo

  flying = pass.start().point.distance(pass.end().point).ceil_div(@speed)
  max(flying, (pass.photos.size - 1) * camera.seconds_per_photo)
}
