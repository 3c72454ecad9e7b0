// Splitting the passes into flights that fit the batteries.
import ./block { Pass }
import ./camera { Camera }
import ./dips { dipping_path }
import ./drone {
  Ceiling, Drone, climbing, cruise_altitude, is_safe_path, safe_clearance, turn_seconds,
}
import ./geometry { Altitude, Position, decimeters_per_meter, joins }
import ./ground { Ground }
import ./legs { leg_height, path_height }
import ./surface { is_found_near, is_rough }
import ./trips { level_path }

// Everything that a flight's time depends on, apart from its passes.
pub data Conditions {
  drone: Drone,
  camera: Camera,
  ground: Ground,
  launch: Position,
  ceiling: Ceiling? = none,
  return_altitude: Altitude? = none,
}

// Photographs are taken in the air, so only the trip home ends on the ground at the launch point.
fn Conditions.asked_altitude(self, to: Position) -> Altitude? {
  if to == @launch { @return_altitude } else { none }
}

// The path of a trip that dips. It's none for one that's flown level, because that's under the
// ceiling or because no other way is.
pub fn Conditions.dip(self, from: Position, to: Position) -> List<Position>? {
  claim never panics
  claim terminates

  ceiling = try @ceiling
  asked = @asked_altitude(to)
  if path_height(level_path(from, to, @ground, asked), @ground) <= ceiling { return none }
  dipping_path(from, to, ceiling, @ground, asked)
}

pub fn Conditions.trip(self, from: Position, to: Position) -> List<Position> {
  claim joins(result, from, to) and is_safe_path(result, @ground)

  // It's flown level, unless that's over the ceiling and a dip isn't.
  spec level = level_path(from, to, @ground, @asked_altitude(to))
  claim result == level
    or (@ceiling is some(ceiling)
      and path_height(result, @ground) <= ceiling < path_height(level, @ground))

  // It's under the ceiling whenever its ends are, unless the ground on the way is too rough.
  claim if @ceiling is some(ceiling) {
    path_height(result, @ground) <= ceiling
      or leg_height(from, from, @ground) > ceiling
      or leg_height(to, to, @ground) > ceiling
      or is_rough(@ground, from.point, to.point, ceiling * decimeters_per_meter - safe_clearance)
  }

  @dip(from, to) else level_path(from, to, @ground, @asked_altitude(to))
}

pub fn Conditions.travel_time(self, from: Position, to: Position) -> Int {
  claim if @dip(from, to) is none {
    @drone.has_time_for(result - turn_seconds, from, to, @ground, @asked_altitude(to))
  }

  // Dipping or level, it has time for the distance, and for all its climbing and descending.
  claim (result - turn_seconds) * @drone.speed >= from.point.distance(to.point)
  claim @drone.has_time_to_climb(result - turn_seconds, @trip(from, to))

  // It's worked out from the very path that's flown.
  spec flown = @trip(from, to)
  claim result - turn_seconds
    == if @dip(from, to) is none {
      climbing(flown).ceil_div(@drone.vertical_speed * decimeters_per_meter)
        + from.point.distance(to.point).ceil_div(@drone.speed)
    } else {
      @drone.sloping_time(flown, 0)
    }

  path = @dip(from, to) else return @drone.travel_time(from, to, @ground, @asked_altitude(to))
  @drone.sloping_time(path, 0) + turn_seconds
}

pub fn Conditions.pass_time(self, pass: Pass) -> Int {
  claim result * @drone.speed >= pass.start().point.distance(pass.end().point)
  claim result >= (pass.photos.size - 1) * @camera.seconds_per_photo
  claim @drone.has_time_to_climb(result, pass.path())

  @drone.pass_time(pass, @camera)
}

// The time from one pass's last photograph to the next one's first, which may wait for the camera.
pub fn Conditions.hop_time(self, from: Pass, to: Pass) -> Int {
  claim result >= @travel_time(from.end(), to.start()) and result >= @camera.seconds_per_photo
  claim result == @travel_time(from.end(), to.start()) or result == @camera.seconds_per_photo

  max(@travel_time(from.end(), to.start()), Int(@camera.seconds_per_photo))
}

// One battery's work. Its times are in seconds, and `surveying` includes the hops between passes.
pub data Flight { passes: List<Pass>, outward: Int, surveying: Int, homeward: Int }
  where passes.size >= 1

pub fn Flight.seconds(self) -> Int { @outward + @surveying + @homeward }
pub fn Flight.fits(self, drone: Drone) -> Bool { @seconds() <= drone.usable_seconds() }
pub fn Flight.photo_count(self) -> Int { @passes.sum(pass => pass.photos.size) }

pub fn Flight.end(self) -> Position { @passes[@passes.size - 1].end() }

// The meters above the launch point, rounded up, that a flight comes home at if the return height
// is too low for the ground on its way.
pub fn Flight.raised_return(self, conditions: Conditions) -> Int? {
  // That's only ever for a real spot, within 50 m of its line.
  claim if result is not none {
    conditions.return_altitude is some(altitude)
      and (altitude < safe_clearance or any height: Int {
        height + safe_clearance > altitude
          and is_found_near(conditions.ground, @end().point, conditions.launch.point, height)
      })
  }

  asked = try conditions.return_altitude
  cruise = cruise_altitude(@end(), conditions.launch, conditions.ground, asked)
  if cruise == asked { return none }
  (cruise - conditions.launch.altitude).ceil_div(decimeters_per_meter)
}

// Whether there's a return height, and the ceiling keeps the flight from coming home level.
pub fn Flight.has_dipping_return(self, conditions: Conditions) -> Bool {
  conditions.return_altitude is not none and conditions.dip(@end(), conditions.launch) is not none
}

pub spec fn Flight.keeps_return_height(self, conditions: Conditions) -> Bool {
  @raised_return(conditions) is none and not @has_dipping_return(conditions)
}

// The time from the start of the first pass to the end of the last.
pub spec fn survey_time(passes: [Pass], conditions: Conditions) -> Int {
  claim result >= 0

  last = passes.last() else return 0
  earlier = passes[..passes.size - 1]
  previous = earlier.last() else return conditions.pass_time(last)
  hop = conditions.hop_time(previous, last)
  survey_time(earlier, conditions) + hop + conditions.pass_time(last)
}

// The estimate is for the whole trip: getting there, flying every pass and coming home.
pub spec fn is_round_trip(flight: Flight, conditions: Conditions) -> Bool {
  (first, last) = (flight.passes[0], flight.passes[flight.passes.size - 1])
  flight.outward == conditions.travel_time(conditions.launch, first.start())
    and flight.surveying == survey_time(flight.passes, conditions)
    and flight.homeward == conditions.travel_time(last.end(), conditions.launch)
}

// These passes could be one flight, with its trips, and leave the battery's reserve.
spec fn would_fit(run: [Pass], conditions: Conditions) -> Bool {
  require run.size >= 1

  outward = conditions.travel_time(conditions.launch, run[0].start())
  homeward = conditions.travel_time(run[run.size - 1].end(), conditions.launch)
  outward + survey_time(run, conditions) + homeward <= conditions.drone.usable_seconds()
}

// No flight ends where a longer run of the next passes would have fitted its battery.
pub spec fn are_longest(flights: [Flight], passes: [Pass], conditions: Conditions) -> Bool {
  every index, flight in flights {
    first = flights[..index].sum(earlier => earlier.passes.size)
    every end in first + flight.passes.size + 1..=passes.size {
      not would_fit(passes[first..end], conditions)
    }
  }
}

// The seconds that a pass takes, with the hop to it from the one before, and the trip home after
// it. They're worked out once, since several flights may weigh the same pass.
data Timing { hop: Int, flying: Int, homeward: Int }

fn Timing.of(passes: [Pass], at: Int, conditions: Conditions) -> Timing {
  require 0 <= at < passes.size

  Timing {
    hop: if at == 0 { 0 } else { conditions.hop_time(passes[at - 1], passes[at]) },
    flying: conditions.pass_time(passes[at]),
    homeward: conditions.travel_time(passes[at].end(), conditions.launch),
  }
}

spec fn are_timed(passes: [Pass], timings: [Timing], conditions: Conditions) -> Bool {
  timings.size == passes.size and every at, timing in timings {
    (at == 0 or timing.hop == conditions.hop_time(passes[at - 1], passes[at]))
      and timing.flying == conditions.pass_time(passes[at])
      and timing.homeward == conditions.travel_time(passes[at].end(), conditions.launch)
  }
}

// The longest run from `first` on that fits, or else that one pass. A run that doesn't fit can be
// part of one that does, since the way home from a later pass may be quicker.
fn longest_flight(passes: [Pass], timings: [Timing], first: Int, conditions: Conditions) -> Flight {
  proved require 0 <= first < passes.size and are_timed(passes, timings, conditions)
  spec last = first + result.passes.size
  claim last <= passes.size and result.passes == passes[first..last]
  claim is_round_trip(result, conditions)
  claim result.fits(conditions.drone) or result.passes.size == 1
  claim every end in last + 1..=passes.size { not would_fit(passes[first..end], conditions) }

  outward = conditions.travel_time(conditions.launch, passes[first].start())
  allowed = conditions.drone.usable_seconds() - outward
  var last_taken = first, surveying = timings[first].flying, so_far = surveying
  for next in first + 1..passes.size {
    invariant first <= last_taken < next
    invariant so_far == survey_time(passes[first..next], conditions)
    invariant surveying == survey_time(passes[first..last_taken + 1], conditions)
    invariant last_taken == first or surveying + timings[last_taken].homeward <= allowed
    invariant every end in last_taken + 2..=next { not would_fit(passes[first..end], conditions) }

    so_far += timings[next].hop + timings[next].flying
    prove so_far == survey_time(passes[first..next + 1], conditions)
    if so_far > allowed {
      prove every end in next + 1..=passes.size {
        not would_fit(passes[first..end], conditions)
      } by {
        takes_no_less(passes[first..end], next + 1 - first, conditions)
      }

      break
    }

    if so_far + timings[next].homeward <= allowed { (last_taken, surveying) = (next, so_far) }
  }

  homeward = timings[last_taken].homeward
  Flight { passes: passes[first..last_taken + 1], outward, surveying, homeward }
}

proof fn takes_no_less(passes: [Pass], count: Int, conditions: Conditions) {
  require 0 <= count <= passes.size
  claim survey_time(passes, conditions) >= survey_time(passes[..count], conditions)

  if count < passes.size { takes_no_less(passes[..passes.size - 1], count, conditions) }
}

// A pass that starts no run that fits still gets a flight, which is too long. That way it's
// reported, and not lost.
pub fn split_into_flights(passes: [Pass], conditions: Conditions) -> List<Flight> {
  // Every pass belongs to exactly one flight, and they stay in order.
  claim result.flat_map(flight => flight.passes) == passes
  claim every flight in result { is_round_trip(flight, conditions) }
  claim every flight in result { flight.fits(conditions.drone) or flight.passes.size == 1 }
  claim are_longest(result, passes, conditions)

  timings = List.filled_by(passes.size, at => Timing.of(passes, at, conditions))
  var flights = List<Flight>(), first = 0
  while first < passes.size {
    invariant 0 <= first <= passes.size and first == flights.sum(flight => flight.passes.size)
    invariant flights.flat_map(flight => flight.passes) == passes[..first]
    invariant are_longest(flights, passes, conditions)

    flight = longest_flight(passes, timings, first, conditions)
    first += flight.passes.size
    flights.push(flight)
  }

  flights
}

// The harm to rule out is a drone that's stranded. If a flight is said to fit, then it has time
// to get there, over the hills, and to get home, without touching the battery's reserve.
pub proof fn is_never_stranded(flight: Flight, conditions: Conditions) {
  (drone, home) = (conditions.drone, conditions.launch.point)

  require is_round_trip(flight, conditions) and flight.fits(drone)

  claim flight.outward * drone.speed >= home.distance(flight.passes[0].start().point)
  claim flight.homeward * drone.speed
    >= flight.passes[flight.passes.size - 1].end().point.distance(home)
  claim has_time_for_trip(flight.outward, conditions.launch, flight.passes[0].start(), conditions)
  claim has_time_for_trip(
    flight.homeward,
    flight.passes[flight.passes.size - 1].end(),
    conditions.launch,
    conditions,
  )
  claim (flight.outward + survey_time(flight.passes, conditions) + flight.homeward) * 100
    <= drone.battery_minutes * 60 * (100 - drone.reserve)
}

// A level trip climbs and covers its distance one after another, and a dipping one does both at
// once.
spec fn has_time_for_trip(
  seconds: Int,
  from: Position,
  to: Position,
  conditions: Conditions,
) -> Bool {
  path = conditions.dip(from, to) else return conditions.drone.has_time_for(
    seconds - turn_seconds,
    from,
    to,
    conditions.ground,
    conditions.asked_altitude(to),
  )
  conditions.drone.has_time_to_climb(seconds - turn_seconds, path)
}

// A trip that doesn't end at the launch point is the same with a return height as with none.
pub proof fn changes_only_the_trip_home(from: Position, to: Position, conditions: Conditions) {
  spec without = Conditions { ..conditions, return_altitude: none }

  require to != conditions.launch

  claim conditions.trip(from, to) == without.trip(from, to)
  claim conditions.travel_time(from, to) == without.travel_time(from, to)
}

// A flight never runs late by waiting for its camera, wherever in the flight that happens.
pub proof fn has_time_for_every_photograph(passes: [Pass], conditions: Conditions) {
  claim survey_time(passes, conditions)
    >= (passes.sum(pass => pass.photos.size) - 1) * conditions.camera.seconds_per_photo

  if passes.size > 0 {
    has_time_for_every_photograph(passes[..passes.size - 1], conditions)
  }
}
