// Splitting the passes into flights that fit the batteries.
import ./block { Pass }
import ./conditions { Conditions }
import ./drone { Drone, turn_seconds }
import ./geometry { Position }
import ./trips { Trip }

// One battery's work. Its times are in seconds, and `surveying` includes the hops between passes.
pub data Flight { passes: List<Pass>, outward: Int, surveying: Int, homeward: Int }
  where passes.size >= 1

pub fn Flight.seconds(self) -> Int { @outward + @surveying + @homeward }
pub fn Flight.fits(self, drone: Drone) -> Bool { @seconds() <= drone.usable_seconds() }
pub fn Flight.photo_count(self) -> Int { @passes.sum(pass => pass.photos.size) }

pub fn Flight.end(self) -> Position { @passes[@passes.size - 1].end() }

// The trip that brings the drone to one of the flight's passes.
pub fn Flight.trip_to(self, index: Int, conditions: Conditions) -> Trip {
  require 0 <= index < @passes.size

  spec from = if index == 0 { conditions.launch } else { @passes[index - 1].end() }
  claim result.is_sound(from, @passes[index].start(), conditions)

  if index == 0 {
    return Trip.between(conditions.launch, @passes[0].start(), conditions)
  }

  Trip.hop(@passes[index - 1], @passes[index], conditions)
}

pub fn Flight.trip_home(self, conditions: Conditions) -> Trip {
  claim result.is_sound(@end(), conditions.launch, conditions)

  Trip.home(@end(), conditions)
}

// The time from the start of the first pass to the end of the last.
pub spec fn survey_time(passes: [Pass], conditions: Conditions) -> Int {
  claim result >= 0

  last = passes.last() else return 0
  earlier = passes[..passes.size - 1]
  previous = earlier.last() else return conditions.pass_time(last)
  hop = Trip.hop(previous, last, conditions).seconds
  survey_time(earlier, conditions) + hop + conditions.pass_time(last)
}

// The estimate is for the whole trip: getting there, flying every pass and coming home.
pub spec fn is_round_trip(flight: Flight, conditions: Conditions) -> Bool {
  (first, last) = (flight.passes[0], flight.passes[flight.passes.size - 1])
  flight.outward == Trip.between(conditions.launch, first.start(), conditions).seconds
    and flight.surveying == survey_time(flight.passes, conditions)
    and flight.homeward == Trip.home(last.end(), conditions).seconds
}

// These passes could be one flight, with its trips, and leave the battery's reserve.
spec fn would_fit(run: [Pass], conditions: Conditions) -> Bool {
  require run.size >= 1

  outward = Trip.between(conditions.launch, run[0].start(), conditions).seconds
  homeward = Trip.home(run[run.size - 1].end(), conditions).seconds
  outward + survey_time(run, conditions) + homeward <= conditions.drone.usable_seconds()
}

// No flight ends where a longer run of the next passes would have fitted its battery.
pub spec fn are_longest(flights: [Flight], passes: [Pass], conditions: Conditions) -> Bool {
  every index, flight in flights {
    first = flights[..index].sum(earlier => earlier.passes.size)
    every end in first + flight.passes.size + 1..=passes.size {
      not would_fit(passes[first..end], conditions)
    }
  }
}

// The seconds that a pass takes, with the hop to it from the one before, and the trip home after
// it. They're worked out once, since several flights may weigh the same pass.
data Timing { hop: Int, flying: Int, homeward: Int }

fn Timing.of(passes: [Pass], at: Int, conditions: Conditions) -> Timing {
  require 0 <= at < passes.size

  Timing {
    hop: if at == 0 { 0 } else { Trip.hop(passes[at - 1], passes[at], conditions).seconds },
    flying: conditions.pass_time(passes[at]),
    homeward: Trip.home(passes[at].end(), conditions).seconds,
  }
}

spec fn are_timed(passes: [Pass], timings: [Timing], conditions: Conditions) -> Bool {
  timings.size == passes.size and every at, timing in timings {
    (at == 0 or timing.hop == Trip.hop(passes[at - 1], passes[at], conditions).seconds)
      and timing.flying == conditions.pass_time(passes[at])
      and timing.homeward == Trip.home(passes[at].end(), conditions).seconds
  }
}

// The longest run from `first` on that fits, or else that one pass. A run that doesn't fit can be
// part of one that does, since the way home from a later pass may be quicker.
fn longest_flight(passes: [Pass], timings: [Timing], first: Int, conditions: Conditions) -> Flight {
  proved require 0 <= first < passes.size and are_timed(passes, timings, conditions)
  spec last = first + result.passes.size
  claim last <= passes.size and result.passes == passes[first..last]
  claim is_round_trip(result, conditions)
  claim result.fits(conditions.drone) or result.passes.size == 1
  claim every end in last + 1..=passes.size { not would_fit(passes[first..end], conditions) }

  outward = Trip.between(conditions.launch, passes[first].start(), conditions).seconds
  allowed = conditions.drone.usable_seconds() - outward
  var last_taken = first, surveying = timings[first].flying, so_far = surveying
  for next in first + 1..passes.size {
    invariant first <= last_taken < next
    invariant so_far == survey_time(passes[first..next], conditions)
    invariant surveying == survey_time(passes[first..last_taken + 1], conditions)
    invariant last_taken == first or surveying + timings[last_taken].homeward <= allowed
    invariant every end in last_taken + 2..=next { not would_fit(passes[first..end], conditions) }

    so_far += timings[next].hop + timings[next].flying
    prove so_far == survey_time(passes[first..next + 1], conditions)
    if so_far > allowed {
      prove every end in next + 1..=passes.size {
        not would_fit(passes[first..end], conditions)
      } by {
        takes_no_less(passes[first..end], next + 1 - first, conditions)
      }

      break
    }

    if so_far + timings[next].homeward <= allowed { (last_taken, surveying) = (next, so_far) }
  }

  homeward = timings[last_taken].homeward
  Flight { passes: passes[first..last_taken + 1], outward, surveying, homeward }
}

proof fn takes_no_less(passes: [Pass], count: Int, conditions: Conditions) {
  require 0 <= count <= passes.size
  claim survey_time(passes, conditions) >= survey_time(passes[..count], conditions)

  if count < passes.size { takes_no_less(passes[..passes.size - 1], count, conditions) }
}

// A pass that starts no run that fits still gets a flight, which is too long. That way it's
// reported, and not lost.
pub fn split_into_flights(passes: [Pass], conditions: Conditions) -> List<Flight> {
  // Every pass belongs to exactly one flight, and they stay in order.
  claim result.flat_map(flight => flight.passes) == passes
  claim every flight in result { is_round_trip(flight, conditions) }
  claim every flight in result { flight.fits(conditions.drone) or flight.passes.size == 1 }
  claim are_longest(result, passes, conditions)

  timings = List.filled_by(passes.size, at => Timing.of(passes, at, conditions))
  var flights = List<Flight>(), first = 0
  while first < passes.size {
    invariant 0 <= first <= passes.size and first == flights.sum(flight => flight.passes.size)
    invariant flights.flat_map(flight => flight.passes) == passes[..first]
    invariant are_longest(flights, passes, conditions)

    flight = longest_flight(passes, timings, first, conditions)
    first += flight.passes.size
    flights.push(flight)
  }

  flights
}

// The harm to rule out is a drone that's stranded. If a flight is said to fit, then it has time
// to get there, over the hills, and to get home, without touching the battery's reserve.
pub proof fn is_never_stranded(flight: Flight, conditions: Conditions) {
  drone = conditions.drone

  require is_round_trip(flight, conditions) and flight.fits(drone)

  claim has_time_for_trip(flight.outward, flight.trip_to(0, conditions), drone)
  claim has_time_for_trip(flight.homeward, flight.trip_home(conditions), drone)
  claim (flight.outward + survey_time(flight.passes, conditions) + flight.homeward) * 100
    <= drone.battery_minutes * 60 * (100 - drone.reserve)
}

// A level trip climbs and covers its distance one after another, and a dipping one does both at
// once.
spec fn has_time_for_trip(seconds: Int, trip: Trip, drone: Drone) -> Bool {
  if trip.course == :dipping {
    drone.has_time_to_climb(seconds - turn_seconds, trip.path)
  } else {
    drone.has_time_for(seconds - turn_seconds, trip.path)
  }
}

// A flight never runs late by waiting for its camera, wherever in the flight that happens.
pub proof fn has_time_for_every_photograph(passes: [Pass], conditions: Conditions) {
  claim survey_time(passes, conditions)
    >= (passes.sum(pass => pass.photos.size) - 1) * conditions.camera.seconds_per_photo

  if passes.size > 0 {
    has_time_for_every_photograph(passes[..passes.size - 1], conditions)
  }
}
