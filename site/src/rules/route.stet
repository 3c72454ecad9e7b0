// A flight's route, from taking off to landing. It has the same climbs over hills, and dips under
// the ceiling, that the flight's estimate allows for.
import ./block { Pass }
import ./conditions { Conditions }
import ./drone { climbing_adds_up, is_safe_leg, is_safe_pass }
import ./flights { Flight, is_round_trip, survey_time }
import ./geometry { Position }
import ./ground { Ground }
import ./legs { leg_height, path_height }
import ./surface { is_path_under }
import ./trips { Trip }

internal table Action | label: Str {
  take_off            | "take off"
  fly_to              | "fly to"
  photograph          | "photograph"
  land                | "land"
}

internal data Waypoint { action: Action, pass: Text = "", position: Position }

internal fn route_of(flight: Flight, conditions: Conditions) -> List<Waypoint> {
  claim result.size >= 2
  claim result[0].action == :take_off and result[0].position == conditions.launch
  claim result[result.size - 1].action == :land
    and result[result.size - 1].position == conditions.launch

  // It takes exactly the flight's photographs, in order.
  claim photographed(result)
    == flight.passes.flat_map(pass => pass.photos.map(photo => photo.position))

  // Getting to the passes, between them and home again never brings it near the ground.
  spec has_safe_passes = every pass in flight.passes { is_safe_pass(pass, conditions.ground) }
  claim if has_safe_passes { is_safe_route(result, conditions.ground) }

  // The estimate has time for all of its climbing and descending.
  spec is_estimated = is_round_trip(flight, conditions)
  claim if is_estimated {
    conditions.drone.has_time_to_climb(flight.seconds(), path_of(result))
  }

  // It ends with the trip home that the estimate has.
  spec way_home = flight.trip_home(conditions).path
  claim result.size >= way_home.size and path_of(result)[result.size - way_home.size..] == way_home

  spec var position = conditions.launch
  var waypoints: List<Waypoint> = [Waypoint { action: :take_off, position: conditions.launch }]
  for done, pass in flight.passes {
    invariant waypoints.size >= 1 and waypoints[waypoints.size - 1].position == position
    invariant waypoints[0].action == :take_off and waypoints[0].position == conditions.launch
    invariant photographed(waypoints)
      == flight.passes[..done].flat_map(it => it.photos.map(photo => photo.position))
    invariant if has_safe_passes { is_safe_route(waypoints, conditions.ground) }
    invariant position == if done == 0 { conditions.launch } else { flight.passes[done - 1].end() }
    invariant if is_estimated {
      conditions.drone.has_time_to_climb(time_until(done, flight, conditions), path_of(waypoints))
    }

    spec before = path_of(waypoints)
    waypoints.append(corners_of(flight.trip_to(done, conditions)))
    waypoints.append(photographs_on(pass))
    proof has_time_for_one_more(flight, done, conditions, position, before, path_of(waypoints))
    spec position = pass.end()
  }

  spec before = path_of(waypoints)
  waypoints.append(corners_of(flight.trip_home(conditions)))
  waypoints.push(Waypoint { action: :land, position: conditions.launch })
  prove path_of(waypoints) == before + way_home[1..]
  proof climbing_adds_up(before, way_home)
  prove flight.passes[..flight.passes.size] == flight.passes
  waypoints
}

fn photographs_on(pass: Pass) -> List<Waypoint> {
  claim result.size == pass.photos.size
  claim every i, it in result {
    it.action == :photograph and it.position == pass.photos[i].position
  }

  claim photographed(result) == pass.photos.map(photo => photo.position)
  claim path_of(result) == pass.path()

  name = pass.name()
  pass.photos.map(photo => Waypoint { action: :photograph, pass: name, position: photo.position })
}

// The corners of a trip's path, between its two ends.
fn corners_of(trip: Trip) -> List<Waypoint> {
  require trip.path.size >= 2
  claim photographed(result).is_empty() and path_of(result) == trip.path[1..trip.path.size - 1]

  trip.path[1..trip.path.size - 1].map(position => Waypoint { action: :fly_to, position })
}

// The most meters that a flight's waypoints take it above the ground straight below, rounded up.
pub fn flight_height(flight: Flight, conditions: Conditions) -> Int {
  spec path = path_of(route_of(flight, conditions))
  claim is_path_under(conditions.ground, path, result)
  claim any i in 1..path.size {
    leg_height(path[i - 1], path[i], conditions.ground) == result
  }

  path_height(route_of(flight, conditions).map(it => it.position), conditions.ground)
}

internal spec fn path_of(waypoints: [Waypoint]) -> [Position] { waypoints.map(it => it.position) }

spec fn photographed(waypoints: [Waypoint]) -> [Position] {
  waypoints.filter(it => it.action == :photograph).map(it => it.position)
}

internal spec fn is_safe_route(waypoints: [Waypoint], ground: Ground) -> Bool {
  every i in 1..waypoints.size {
    is_safe_leg(waypoints[i - 1].position, waypoints[i].position, ground)
  }
}

// The estimate as far as the end of so many passes.
spec fn time_until(done: Int, flight: Flight, conditions: Conditions) -> Int {
  require 0 <= done <= flight.passes.size

  if done == 0 {
    0
  } else {
    flight.outward + survey_time(flight.passes[..done], conditions)
  }
}

proof fn has_time_for_one_more(
  flight: Flight,
  done: Int,
  conditions: Conditions,
  from: Position,
  before: [Position],
  after: [Position],
) {
  require 0 <= done < flight.passes.size and before.size >= 1 and before[before.size - 1] == from
  require from == if done == 0 { conditions.launch } else { flight.passes[done - 1].end() }

  spec pass = flight.passes[done]
  spec trip = flight.trip_to(done, conditions).path

  require after == before + trip[1..trip.size - 1] + pass.path()

  claim if is_round_trip(flight, conditions)
      and conditions.drone.has_time_to_climb(time_until(done, flight, conditions), before) {
    conditions.drone.has_time_to_climb(time_until(done + 1, flight, conditions), after)
  }

  climbing_adds_up(before, trip)
  climbing_adds_up(before + trip[1..], pass.path())
  prove after == before + trip[1..] + pass.path()[1..]
  prove if is_round_trip(flight, conditions) {
    time_until(done + 1, flight, conditions)
      >= time_until(done, flight, conditions)
        + flight.trip_to(done, conditions).seconds
        + conditions.pass_time(pass)
  }
}
