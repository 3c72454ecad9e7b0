// A trip takes the drone from the launch point to a pass, from one pass to the next, or home. Its
// path and its time are worked out together, and the estimates, the waypoints and the playback all
// read them from here.
import ./block { Pass }
import ./conditions { Conditions }
import ./dips { dipping_path }
import ./drone { climbing, is_safe_path, safe_clearance, turn_seconds }
import ./geometry { Altitude, Point, Position, decimeters_per_meter, joins }
import ./ground { Ground }
import ./legs { leg_height, path_height }
import ./surface { clears_what_its_ends_do, is_found_near, is_line_clear, is_rough }

pub type Course =
  | level
  // Level flight would be over the ceiling, so it dips under.
  | dipping
  // It's flown level, and over the ceiling, since there's no way under.
  | too_high

// `path` has both of its ends. `cruise` is the altitude of level flight, which a dip goes below.
pub type Trip {
  pub readonly path: List<Position>,
  pub readonly cruise: Altitude,
  pub readonly course: Course,
  pub readonly seconds: Int,
}

// It gets from one place to the other, and keeps its 30 m on the way. Dipping or level, it has time
// for the distance, for all its climbing and descending, and for turning.
pub spec fn Trip.is_sound(self, from: Position, to: Position, conditions: Conditions) -> Bool {
  flying = @seconds - turn_seconds
  joins(@path, from, to)
    and is_safe_path(@path, conditions.ground)
    and flying * conditions.drone.speed >= from.point.distance(to.point)
    and conditions.drone.has_time_to_climb(flying, @path)
}

// It cruises at the altitude of its higher end, unless the hills need more.
pub fn Trip.between(from: Position, to: Position, conditions: Conditions) -> Trip {
  claim result.is_sound(from, to, conditions)
    and result == Trip.at(result.cruise, from, to, conditions)
  claim result.cruise
    == cruise_altitude(from.point, to.point, max(from.altitude, to.altitude), conditions.ground)

  higher_end = max(from.altitude, to.altitude)
  cruise = cruise_altitude(from.point, to.point, higher_end, conditions.ground)
  Trip.at(cruise, from, to, conditions)
}

// From one pass's last photograph to the next one's first, which may wait for the camera.
pub fn Trip.hop(from: Pass, to: Pass, conditions: Conditions) -> Trip {
  spec unhurried = Trip.between(from.end(), to.start(), conditions)
  spec interval = conditions.camera.seconds_per_photo
  claim result.is_sound(from.end(), to.start(), conditions)
  claim result.path == unhurried.path and result.course == unhurried.course
  claim result.seconds >= unhurried.seconds and result.seconds >= interval
  claim result.seconds == unhurried.seconds or result.seconds == interval

  var trip = Trip.between(from.end(), to.start(), conditions)
  trip.seconds = max(trip.seconds, Int(conditions.camera.seconds_per_photo))
  trip
}

// With a return height it cruises at that, unless the hills need more.
pub fn Trip.home(from: Position, conditions: Conditions) -> Trip {
  claim result.is_sound(from, conditions.launch, conditions)
    and result == Trip.at(result.cruise, from, conditions.launch, conditions)
  claim match conditions.return_altitude {
    none => result == Trip.between(from, conditions.launch, conditions)
    some(altitude) if from.point == conditions.launch.point => result.cruise == altitude
    some(altitude) => result.cruise
      == cruise_altitude(from.point, conditions.launch.point, altitude, conditions.ground)
  }

  launch = conditions.launch
  altitude = conditions.return_altitude else return Trip.between(from, launch, conditions)

  // A trip that's only straight up and down has no hills to clear.
  if from.point == launch.point { return Trip.at(altitude, from, launch, conditions) }
  cruise = cruise_altitude(from.point, launch.point, altitude, conditions.ground)
  Trip.at(cruise, from, launch, conditions)
}

// Every trip is made here. A hop may then be given more time, but keeps its path.
fn Trip.at(cruise: Altitude, from: Position, to: Position, conditions: Conditions) -> Trip {
  proved require from.point == to.point
    or cruise >= conditions.ground.highest_between(from.point, to.point) + safe_clearance

  claim result.is_sound(from, to, conditions) and result.cruise == cruise

  // It's flown level, unless that's over the ceiling and a dip isn't.
  spec level = level_path(from, to, cruise)
  claim result.course == :dipping or result.path == level
  claim if conditions.ceiling is some(ceiling) {
    (result.course == :level) == (path_height(level, conditions.ground) <= ceiling)
      and (result.course == :too_high) == (path_height(result.path, conditions.ground) > ceiling)
  } else {
    result.course == :level
  }

  // It's under the ceiling whenever its ends are, unless the ground on the way is too rough.
  claim if result.course == :too_high and conditions.ceiling is some(ceiling) {
    room = ceiling * decimeters_per_meter - safe_clearance
    leg_height(from, from, conditions.ground) > ceiling
      or leg_height(to, to, conditions.ground) > ceiling
      or is_rough(conditions.ground, from.point, to.point, room)
  }

  // Its time is worked out from the very path that's flown.
  claim result.seconds - turn_seconds
    == if result.course == :dipping {
      conditions.drone.sloping_time(result.path, 0)
    } else {
      conditions.drone.level_time(result.path)
    }

  claim never panics
  claim terminates

  (drone, ground) = (conditions.drone, conditions.ground)
  var path = level_path(from, to, cruise), course = Course.level
  proof is_safe_when_level(from, to, cruise, ground)
  if conditions.ceiling is some(ceiling) and path_height(path, ground) > ceiling {
    match dipping_path(from, to, cruise, ceiling, ground) {
      some(dip) => (path, course) = (dip, :dipping)
      none => course = :too_high
    }
  }

  in_the_air = if course == :dipping { drone.sloping_time(path, 0) } else { drone.level_time(path) }
  Trip { path, cruise, course, seconds: in_the_air + turn_seconds }
}

// The altitude at which the drone goes between two places, which clears the hills on and beside
// the way. It's `least`, unless they need more.
fn cruise_altitude(from: Point, to: Point, least: Altitude, ground: Ground) -> Altitude {
  claim result >= least and is_line_clear(ground, from, to, result - safe_clearance)

  // It never climbs for ground that's more than 50 m away.
  claim result == least
    or (result == safe_clearance and least < safe_clearance)
    or is_found_near(ground, from, to, result - safe_clearance)

  max(ground.highest_between(from, to) + safe_clearance, least)
}

// The drone goes straight up or down, flies level and comes straight down.
fn level_path(from: Position, to: Position, altitude: Altitude) -> List<Position> {
  claim joins(result, from, to) and result.size <= 4
  claim climbing(result) == (altitude - from.altitude).abs() + (altitude - to.altitude).abs()
  claim never panics

  // Any leg that's straight up or down is called safe, so this keeps one from going into the
  // ground, or higher than the estimate allows for.
  claim every i in 1..result.size - 1 {
    result[i].altitude == altitude
      and (result[i].point == from.point or result[i].point == to.point)
  }

  var path: List<Position> = [from]
  if from.altitude != altitude { path.push(Position { ..from, altitude }) }
  if to.altitude != altitude { path.push(Position { ..to, altitude }) }
  path.push(to)

  path
}

proof fn is_safe_when_level(from: Position, to: Position, altitude: Altitude, ground: Ground) {
  spec highest = ground.highest_between(from.point, to.point)

  require from.point == to.point or altitude >= highest + safe_clearance

  claim is_safe_path(level_path(from, to, altitude), ground)

  if from.point != to.point {
    (start, end) = (Position { ..from, altitude }, Position { ..to, altitude })
    clears_what_its_ends_do(ground, start, end, highest, safe_clearance)
  }
}

// How a trip home keeps to the return height, if there is one. If that's too low for the ground on
// the way, the trip is `raised_to` so many meters above the launch point, rounded up.
pub data Homecoming { raised_to: Int? = none, dips: Bool = false }

pub fn Homecoming.of(from: Position, conditions: Conditions) -> Homecoming {
  // With nothing to report, it's flown level at exactly the return height.
  claim if result == Homecoming {} and conditions.return_altitude is some(altitude) {
    Trip.home(from, conditions).path == level_path(from, conditions.launch, altitude)
  }

  // It's only ever raised for a real spot, within 50 m of its line.
  claim if result.raised_to is not none {
    conditions.return_altitude is some(altitude)
      and (altitude < safe_clearance or any height: Int {
        height + safe_clearance > altitude
          and is_found_near(conditions.ground, from.point, conditions.launch.point, height)
      })
  }

  altitude = conditions.return_altitude else return Homecoming {}
  trip = Trip.home(from, conditions)
  meters = (trip.cruise - conditions.launch.altitude).ceil_div(decimeters_per_meter)
  Homecoming {
    raised_to: if trip.cruise == altitude { none } else { meters },
    dips: trip.course == :dipping,
  }
}

// A trip that isn't the one home is the same with a return height as with none.
pub proof fn changes_only_the_trip_home(from: Position, to: Position, conditions: Conditions) {
  spec without = Conditions { ..conditions, return_altitude: none }

  claim Trip.between(from, to, conditions) == Trip.between(from, to, without)
}
