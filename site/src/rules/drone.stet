// The drone, and how long it takes to get about.
import ./block { Pass }
import ./camera { Camera }
import ./geometry {
  Altitude, Position, decimeters_per_meter, has_no_shortcut, is_no_shorter, millimeters_per_meter,
  reaches,
}
import ./ground { Ground }
import ./surface { is_found_near, is_leg_clear, is_line_clear }

// The drone should stay this far above the ground, which leaves room for trees.
pub const safe_clearance = 30 * decimeters_per_meter

// Each trip from one place to another also takes this long for turning and getting up to speed.
pub const turn_seconds = 5

pub type Speed = Int where 1 <= it <= 30, "Enter 1 to 30 meters a second."
pub type Minutes = Int where 1 <= it <= 120, "Enter 1 to 120 minutes."
pub type Reserve = Int where 0 <= it <= 80, "Enter 0 to 80 percent."
pub type BatteryCount = Int where 1 <= it <= 99, "Enter 1 to 99 batteries."

// The most meters that the drone may be above the ground straight below it.
pub type Ceiling = Int where 50 <= it <= 500, "Enter 50 to 500 meters."

// The meters above the launch point at which the drone comes home.
pub type ReturnHeight = Int where 30 <= it <= 500, "Enter 30 to 500 meters."

pub data Drone {
  speed: Speed,
  vertical_speed: Speed,
  battery_minutes: Minutes,
  reserve: Reserve,
  batteries: BatteryCount,
}

// How long a flight may last and still land with its reserve.
pub fn Drone.usable_seconds(self) -> Int {
  claim result * 100 <= @battery_minutes * 60 * (100 - @reserve) < (result + 1) * 100

  @battery_minutes * 60 * (100 - @reserve) / 100
}

// The share of a full battery that's used in so many seconds, in percent, rounded up.
pub fn Drone.battery_used(self, seconds: Int) -> Int {
  (seconds * 100).ceil_div(@battery_minutes * 60)
}

// The drone goes straight up or down, or else has room to spare all the way.
pub spec fn is_safe_leg(from: Position, to: Position, ground: Ground) -> Bool {
  from.point == to.point or is_leg_clear(ground, from, to, safe_clearance)
}

pub spec fn is_safe_path(path: [Position], ground: Ground) -> Bool {
  every i in 1..path.size { is_safe_leg(path[i - 1], path[i], ground) }
}

pub spec fn is_safe_pass(pass: Pass, ground: Ground) -> Bool {
  every i in 1..pass.photos.size {
    is_safe_leg(pass.photos[i - 1].position, pass.photos[i].position, ground)
  }
}

// The altitude at which the drone goes between two places, which clears the hills on and beside
// the way. Unless they need more, it's the one that's `asked` for, or else the higher end's.
pub fn cruise_altitude(
  from: Position,
  to: Position,
  ground: Ground,
  asked: Altitude? = none,
) -> Altitude {
  spec least = asked else max(from.altitude, to.altitude)
  claim result >= least
  claim if asked is not none and from.point == to.point {
    result == least
  } else {
    is_line_clear(ground, from.point, to.point, result - safe_clearance)
  }

  // It never climbs for ground that's more than 50 m away.
  claim result == least
    or (result == safe_clearance and least < safe_clearance)
    or is_found_near(ground, from.point, to.point, result - safe_clearance)

  // A trip that's only straight up and down has no hills to clear.
  if asked is some(altitude) and from.point == to.point { return altitude }
  over_hills = ground.highest_between(from.point, to.point) + safe_clearance
  max(over_hills, asked else max(from.altitude, to.altitude))
}

// The decimeters that a path goes up and down, all added together.
pub spec fn climbing(path: [Position]) -> Int {
  claim result >= 0

  if path.size < 2 { return 0 }
  climbing(path[..path.size - 1])
    + (path[path.size - 1].altitude - path[path.size - 2].altitude).abs()
}

pub spec fn Drone.has_time_to_climb(self, seconds: Int, path: [Position]) -> Bool {
  seconds * @vertical_speed * decimeters_per_meter >= climbing(path)
}

// So many seconds are enough for the climb, the distance and the descent, one after another. Both
// sides are multiplied by both speeds.
pub spec fn Drone.has_time_for(
  self,
  seconds: Int,
  from: Position,
  to: Position,
  ground: Ground,
  asked: Altitude?,
) -> Bool {
  cruise = cruise_altitude(from, to, ground, asked)
  up_and_down = (cruise - from.altitude).abs() + (cruise - to.altitude).abs()
  climb_rate = @vertical_speed * decimeters_per_meter
  seconds * @speed * climb_rate >= up_and_down * @speed + from.point.distance(to.point) * climb_rate
}

// The seconds that it takes to go straight up or down, fly level and come straight down.
pub fn Drone.travel_time(
  self,
  from: Position,
  to: Position,
  ground: Ground,
  asked: Altitude? = none,
) -> Int {
  // Turning comes on top of the trip, and rounding adds less than 2 seconds.
  claim @has_time_for(result - turn_seconds, from, to, ground, asked)
  claim not @has_time_for(result - turn_seconds - 2, from, to, ground, asked)

  // However the route is chosen, the drone never has to go faster than it can.
  claim result * @speed >= from.point.distance(to.point)
  claim result * @vertical_speed * decimeters_per_meter >= (from.altitude - to.altitude).abs()
  claim 0 < result <= 10_000

  cruise = cruise_altitude(from, to, ground, asked)
  up_and_down = (cruise - from.altitude).abs() + (cruise - to.altitude).abs()
  vertical = up_and_down.ceil_div(@vertical_speed * decimeters_per_meter)
  level = from.point.distance(to.point).ceil_div(@speed)
  vertical + level + turn_seconds
}

// Sloping legs are timed in ticks, which are so short that adding them up needs no rounding.
pub fn Drone.ticks_per_second(self) -> Int { @speed * @vertical_speed * millimeters_per_meter }

// A sloping leg takes the longest of its distance on the map, its rise or fall, and
// `least_seconds`.
pub fn Drone.leg_ticks(self, from: Position, to: Position, least_seconds: Int) -> Int {
  require 0 <= least_seconds <= 30
  claim 0 <= result <= 100_000_000
  claim never panics

  rise = (to.altitude - from.altitude).abs() * (millimeters_per_meter / decimeters_per_meter)
  flying = max(from.point.fine_distance(to.point) * @vertical_speed, rise * @speed)
  max(flying, least_seconds * @ticks_per_second())
}

// The seconds for a path of sloping legs, rounded up just once.
pub fn Drone.sloping_time(self, path: [Position], least_seconds: Int) -> Int {
  require 0 <= least_seconds <= 30 and 1 <= path.size <= 10_000

  // However the path goes, the drone never has to go faster than it can.
  claim @has_time_to_climb(result, path)
  claim result * @speed >= path[0].point.distance(path[path.size - 1].point)
  claim result >= (path.size - 1) * least_seconds
  claim 0 <= result <= 1_000_000_000
  claim never panics

  var ticks = 0
  spec var millimeters = 0
  for i in 1..path.size {
    invariant 0 <= ticks <= (i - 1) * 100_000_000
    invariant ticks >= climbing(path[..i]) * (millimeters_per_meter / decimeters_per_meter) * @speed
    invariant ticks >= (i - 1) * least_seconds * @ticks_per_second()
    invariant ticks >= millimeters * @vertical_speed
      and reaches(millimeters, path[0].point, path[i - 1].point)

    spec leg = path[i - 1].point.fine_distance(path[i].point)
    proof has_no_shortcut(path[0].point, path[i - 1].point, path[i].point, millimeters, leg)
    spec millimeters += leg
    ticks += @leg_ticks(path[i - 1], path[i], least_seconds)
  }

  seconds = ticks.ceil_div(@ticks_per_second())
  proof is_no_shorter(path[0].point, path[path.size - 1].point, millimeters, seconds * @speed)
  seconds
}

// The drone slows down on a pass if the camera couldn't otherwise keep up.
pub fn Drone.pass_time(self, pass: Pass, camera: Camera) -> Int {
  claim result * @speed >= pass.start().point.distance(pass.end().point)
  claim result >= (pass.photos.size - 1) * camera.seconds_per_photo
  claim @has_time_to_climb(result, pass.path())

  // A level pass takes no longer than one of those two requires.
  claim pass.follows_ground
    or (result - 1) * @speed < pass.start().point.distance(pass.end().point)
    or result == (pass.photos.size - 1) * camera.seconds_per_photo

  if pass.follows_ground { return @sloping_time(pass.path(), camera.seconds_per_photo) }
  flying = pass.start().point.distance(pass.end().point).ceil_div(@speed)
  max(flying, (pass.photos.size - 1) * camera.seconds_per_photo)
}

// The second path goes on from where the first one ends.
pub proof fn climbing_adds_up(first: [Position], second: [Position]) {
  require first.size >= 1 and second.size >= 1 and first[first.size - 1] == second[0]
  claim climbing(first + second[1..]) == climbing(first) + climbing(second)

  if second.size >= 2 {
    shorter = second[..second.size - 1]
    climbing_adds_up(first, shorter)
  }
}
