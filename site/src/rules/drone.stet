// The drone, and how long it takes to get about.
import ./block { Pass }
import ./camera { Camera }
import ./geometry {
  Position, decimeters_per_meter, has_no_shortcut, is_no_shorter, millimeters_per_meter, reaches,
}
import ./ground { Ground }
import ./surface { is_leg_clear }

// The drone should stay this far above the ground, which leaves room for trees.
pub const safe_clearance = 30 * decimeters_per_meter

// Each trip from one place to another also takes this long for turning and getting up to speed.
pub const turn_seconds = 5

pub type Speed = Int where 1 <= it <= 30, "Enter 1 to 30 meters a second."
pub type Minutes = Int where 1 <= it <= 120, "Enter 1 to 120 minutes."
pub type Reserve = Int where 0 <= it <= 80, "Enter 0 to 80 percent."
pub type BatteryCount = Int where 1 <= it <= 99, "Enter 1 to 99 batteries."

// The most meters that the drone may be above the ground straight below it.
pub type Ceiling = Int where 50 <= it <= 500, "Enter 50 to 500 meters."

// The meters above the launch point at which the drone comes home.
pub type ReturnHeight = Int where 30 <= it <= 500, "Enter 30 to 500 meters."

pub data Drone {
  speed: Speed,
  vertical_speed: Speed,
  battery_minutes: Minutes,
  reserve: Reserve,
  batteries: BatteryCount,
}

// How long a flight may last and still land with its reserve.
pub fn Drone.usable_seconds(self) -> Int {
  claim result * 100 <= @battery_minutes * 60 * (100 - @reserve) < (result + 1) * 100

  @battery_minutes * 60 * (100 - @reserve) / 100
}

// The share of a full battery that's used in so many seconds, in percent, rounded up.
pub fn Drone.battery_used(self, seconds: Int) -> Int {
  (seconds * 100).ceil_div(@battery_minutes * 60)
}

// The drone goes straight up or down, or else has room to spare all the way.
pub spec fn is_safe_leg(from: Position, to: Position, ground: Ground) -> Bool {
  from.point == to.point or is_leg_clear(ground, from, to, safe_clearance)
}

pub spec fn is_safe_path(path: [Position], ground: Ground) -> Bool {
  every i in 1..path.size { is_safe_leg(path[i - 1], path[i], ground) }
}

pub spec fn is_safe_pass(pass: Pass, ground: Ground) -> Bool {
  every i in 1..pass.photos.size {
    is_safe_leg(pass.photos[i - 1].position, pass.photos[i].position, ground)
  }
}

// The decimeters that a path goes up and down, all added together.
pub spec fn climbing(path: [Position]) -> Int {
  claim result >= 0

  if path.size < 2 { return 0 }
  climbing(path[..path.size - 1])
    + (path[path.size - 1].altitude - path[path.size - 2].altitude).abs()
}

pub spec fn Drone.has_time_to_climb(self, seconds: Int, path: [Position]) -> Bool {
  seconds * @vertical_speed * decimeters_per_meter >= climbing(path)
}

// So many seconds are enough for a level trip's climb, its distance and its descent, one after
// another. Both sides are multiplied by both speeds.
pub spec fn Drone.has_time_for(self, seconds: Int, path: [Position]) -> Bool {
  require path.size >= 1

  distance = path[0].point.distance(path[path.size - 1].point)
  climb_rate = @vertical_speed * decimeters_per_meter
  seconds * @speed * climb_rate >= climbing(path) * @speed + distance * climb_rate
}

// The seconds for a path that goes straight up or down, flies level and comes straight down.
pub fn Drone.level_time(self, path: [Position]) -> Int {
  require 2 <= path.size <= 4

  // The climbing and the distance are each rounded up, which adds less than 2 seconds.
  claim result
    == climbing(path).ceil_div(@vertical_speed * decimeters_per_meter)
      + path[0].point.distance(path[path.size - 1].point).ceil_div(@speed)
  claim @has_time_for(result, path) and not @has_time_for(result - 2, path)

  // However the path goes, the drone never has to go faster than it can.
  claim result * @speed >= path[0].point.distance(path[path.size - 1].point)
  claim @has_time_to_climb(result, path)
  claim result * @vertical_speed * decimeters_per_meter
    >= (path[0].altitude - path[path.size - 1].altitude).abs()
  claim 0 <= result <= 10_000 - turn_seconds

  var up_and_down = 0
  for i in 1..path.size {
    invariant up_and_down == climbing(path[..i])
    invariant (path[0].altitude - path[i - 1].altitude).abs() <= up_and_down <= (i - 1) * 10_000

    up_and_down += (path[i].altitude - path[i - 1].altitude).abs()
  }

  distance = path[0].point.distance(path[path.size - 1].point)
  up_and_down.ceil_div(@vertical_speed * decimeters_per_meter) + distance.ceil_div(@speed)
}

// Sloping legs are timed in ticks, which are so short that adding them up needs no rounding.
pub fn Drone.ticks_per_second(self) -> Int { @speed * @vertical_speed * millimeters_per_meter }

// A sloping leg takes the longest of its distance on the map, its rise or fall, and
// `least_seconds`.
pub fn Drone.leg_ticks(self, from: Position, to: Position, least_seconds: Int) -> Int {
  require 0 <= least_seconds <= 30
  claim 0 <= result <= 100_000_000
  claim never panics

  rise = (to.altitude - from.altitude).abs() * (millimeters_per_meter / decimeters_per_meter)
  flying = max(from.point.fine_distance(to.point) * @vertical_speed, rise * @speed)
  max(flying, least_seconds * @ticks_per_second())
}

// The seconds for a path of sloping legs, rounded up just once.
pub fn Drone.sloping_time(self, path: [Position], least_seconds: Int) -> Int {
  require 0 <= least_seconds <= 30 and 1 <= path.size <= 10_000

  // However the path goes, the drone never has to go faster than it can.
  claim @has_time_to_climb(result, path)
  claim result * @speed >= path[0].point.distance(path[path.size - 1].point)
  claim result >= (path.size - 1) * least_seconds
  claim 0 <= result <= 1_000_000_000
  claim never panics

  var ticks = 0
  spec var millimeters = 0
  for i in 1..path.size {
    invariant 0 <= ticks <= (i - 1) * 100_000_000
    invariant ticks >= climbing(path[..i]) * (millimeters_per_meter / decimeters_per_meter) * @speed
    invariant ticks >= (i - 1) * least_seconds * @ticks_per_second()
    invariant ticks >= millimeters * @vertical_speed
      and reaches(millimeters, path[0].point, path[i - 1].point)

    spec leg = path[i - 1].point.fine_distance(path[i].point)
    proof has_no_shortcut(path[0].point, path[i - 1].point, path[i].point, millimeters, leg)
    spec millimeters += leg
    ticks += @leg_ticks(path[i - 1], path[i], least_seconds)
  }

  seconds = ticks.ceil_div(@ticks_per_second())
  proof is_no_shorter(path[0].point, path[path.size - 1].point, millimeters, seconds * @speed)
  seconds
}

// The drone slows down on a pass if the camera couldn't otherwise keep up.
pub fn Drone.pass_time(self, pass: Pass, camera: Camera) -> Int {
  claim result * @speed >= pass.start().point.distance(pass.end().point)
  claim result >= (pass.photos.size - 1) * camera.seconds_per_photo
  claim @has_time_to_climb(result, pass.path())

  // A level pass takes no longer than one of those two requires.
  claim pass.follows_ground
    or (result - 1) * @speed < pass.start().point.distance(pass.end().point)
    or result == (pass.photos.size - 1) * camera.seconds_per_photo

  if pass.follows_ground { return @sloping_time(pass.path(), camera.seconds_per_photo) }
  flying = pass.start().point.distance(pass.end().point).ceil_div(@speed)
  max(flying, (pass.photos.size - 1) * camera.seconds_per_photo)
}

// The second path goes on from where the first one ends.
pub proof fn climbing_adds_up(first: [Position], second: [Position]) {
  require first.size >= 1 and second.size >= 1 and first[first.size - 1] == second[0]
  claim climbing(first + second[1..]) == climbing(first) + climbing(second)

  if second.size >= 2 {
    shorter = second[..second.size - 1]
    climbing_adds_up(first, shorter)
  }
}
