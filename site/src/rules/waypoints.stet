// Every flight's route as a spreadsheet, measured from the launch point. It has the same climbs
// over hills, and dips under the ceiling, that the estimates allow for.
import csv
import ./conditions { Conditions }
import ./drone { climbing, climbing_adds_up, is_safe_leg, is_safe_pass, safe_clearance }
import ./flights { Flight, is_round_trip, survey_time }
import ./geometry { Position, decimeters_per_meter }
import ./ground { Ground }
import ./layout { Layout }
import ./legs { leg_height, path_height }
import ./plan { Plan }
import ./problems { dangers_of, problems_of }
import ./surface { is_path_under }
import ./survey { Survey }
import ./trips { Homecoming, Trip }
import ./block { Pass }

table Action | label: Str {
  take_off   | "take off"
  fly_to     | "fly to"
  photograph | "photograph"
  land       | "land"
}

data Waypoint { action: Action, pass: Text = "", position: Position }

// This is the only way for other files to get waypoints. There are none for a plan that could
// crash, or that goes over its ceiling.
pub fn as_csv(plan: Plan, survey: Survey) -> Text? {
  claim (result is not none)
    == ((every it in survey.layouts { it.clearance >= safe_clearance })
      and (every it in survey.flights { it.fits(plan.drone) })
      and survey.is_under_ceiling(plan))

  if not dangers_of(plan, survey).is_empty() { return none }
  sheet_of(survey.flights, plan.conditions())
}

// The most meters that a flight's waypoints take it above the ground straight below, rounded up.
pub fn flight_height(flight: Flight, conditions: Conditions) -> Int {
  spec path = path_of(route(flight, conditions))
  claim is_path_under(conditions.ground, path, result)
  claim any i in 1..path.size {
    leg_height(path[i - 1], path[i], conditions.ground) == result
  }

  path_height(route(flight, conditions).map(it => it.position), conditions.ground)
}

fn sheet_of(flights: [Flight], conditions: Conditions) -> Text {
  var sheet = csv.Writer.for_programs(',')
  sheet.write_row(["flight", "action", "pass", "east_m", "north_m", "above_launch_m"])
  launch = conditions.launch
  for index, flight in flights {
    for waypoint in route(flight, conditions) {
      Position { point, altitude } = waypoint.position
      (east, north) = (point.x - launch.point.x, launch.point.y - point.y)
      up = F64(altitude - launch.altitude) / F64(decimeters_per_meter)
      sheet.write_row([
        "{index + 1}",
        waypoint.action.label,
        waypoint.pass,
        "{east}",
        "{north}",
        up.to_fixed(1),
      ])
    }
  }

  sheet.take_text()
}

fn route(flight: Flight, conditions: Conditions) -> List<Waypoint> {
  claim result.size >= 2
  claim result[0].action == :take_off and result[0].position == conditions.launch
  claim result[result.size - 1].action == :land
    and result[result.size - 1].position == conditions.launch

  // It takes exactly the flight's photographs, in order.
  claim photographed(result)
    == flight.passes.flat_map(pass => pass.photos.map(photo => photo.position))

  // Getting to the passes, between them and home again never brings it near the ground.
  spec has_safe_passes = every pass in flight.passes { is_safe_pass(pass, conditions.ground) }
  claim if has_safe_passes { is_safe_route(result, conditions.ground) }

  // The estimate has time for all of its climbing and descending.
  spec is_estimated = is_round_trip(flight, conditions)
  claim if is_estimated {
    conditions.drone.has_time_to_climb(flight.seconds(), path_of(result))
  }

  // It ends with the trip home that the estimate has.
  spec way_home = flight.trip_home(conditions).path
  claim result.size >= way_home.size and path_of(result)[result.size - way_home.size..] == way_home

  spec var position = conditions.launch
  var waypoints: List<Waypoint> = [Waypoint { action: :take_off, position: conditions.launch }]
  for done, pass in flight.passes {
    invariant waypoints.size >= 1 and waypoints[waypoints.size - 1].position == position
    invariant waypoints[0].action == :take_off and waypoints[0].position == conditions.launch
    invariant photographed(waypoints)
      == flight.passes[..done].flat_map(it => it.photos.map(photo => photo.position))
    invariant if has_safe_passes { is_safe_route(waypoints, conditions.ground) }
    invariant position == if done == 0 { conditions.launch } else { flight.passes[done - 1].end() }
    invariant if is_estimated {
      conditions.drone.has_time_to_climb(time_until(done, flight, conditions), path_of(waypoints))
    }

    spec before = path_of(waypoints)
    waypoints.append(corners_of(flight.trip_to(done, conditions)))
    waypoints.append(photographs_on(pass))
    proof has_time_for_one_more(flight, done, conditions, position, before, path_of(waypoints))
    spec position = pass.end()
  }

  spec before = path_of(waypoints)
  waypoints.append(corners_of(flight.trip_home(conditions)))
  waypoints.push(Waypoint { action: :land, position: conditions.launch })
  prove path_of(waypoints) == before + way_home[1..]
  proof climbing_adds_up(before, way_home)
  prove flight.passes[..flight.passes.size] == flight.passes
  waypoints
}

// The estimate as far as the end of so many passes.
spec fn time_until(done: Int, flight: Flight, conditions: Conditions) -> Int {
  require 0 <= done <= flight.passes.size

  if done == 0 {
    0
  } else {
    flight.outward + survey_time(flight.passes[..done], conditions)
  }
}

proof fn has_time_for_one_more(
  flight: Flight,
  done: Int,
  conditions: Conditions,
  from: Position,
  before: [Position],
  after: [Position],
) {
  require 0 <= done < flight.passes.size and before.size >= 1 and before[before.size - 1] == from
  require from == if done == 0 { conditions.launch } else { flight.passes[done - 1].end() }

  spec pass = flight.passes[done]
  spec trip = flight.trip_to(done, conditions).path

  require after == before + trip[1..trip.size - 1] + pass.path()

  claim if is_round_trip(flight, conditions)
      and conditions.drone.has_time_to_climb(time_until(done, flight, conditions), before) {
    conditions.drone.has_time_to_climb(time_until(done + 1, flight, conditions), after)
  }

  climbing_adds_up(before, trip)
  climbing_adds_up(before + trip[1..], pass.path())
  prove after == before + trip[1..] + pass.path()[1..]
  prove flight.passes[..done + 1][..done] == flight.passes[..done]
  prove if is_round_trip(flight, conditions) {
    time_until(done + 1, flight, conditions)
      >= time_until(done, flight, conditions)
        + flight.trip_to(done, conditions).seconds
        + conditions.pass_time(pass)
  }
}

fn photographs_on(pass: Pass) -> List<Waypoint> {
  claim result.size == pass.photos.size
  claim every i, it in result {
    it.action == :photograph and it.position == pass.photos[i].position
  }

  claim photographed(result) == pass.photos.map(photo => photo.position)
  claim path_of(result) == pass.path()

  name = pass.name()
  pass.photos.map(photo => Waypoint { action: :photograph, pass: name, position: photo.position })
}

// The corners of a trip's path, between its two ends.
fn corners_of(trip: Trip) -> List<Waypoint> {
  require trip.path.size >= 2
  claim photographed(result).is_empty() and path_of(result) == trip.path[1..trip.path.size - 1]

  trip.path[1..trip.path.size - 1].map(position => Waypoint { action: :fly_to, position })
}

spec fn path_of(waypoints: [Waypoint]) -> [Position] { waypoints.map(it => it.position) }

spec fn photographed(waypoints: [Waypoint]) -> [Position] {
  waypoints.filter(it => it.action == :photograph).map(it => it.position)
}

spec fn is_safe_route(waypoints: [Waypoint], ground: Ground) -> Bool {
  every i in 1..waypoints.size {
    is_safe_leg(waypoints[i - 1].position, waypoints[i].position, ground)
  }
}

// The harm to rule out is a drone that flies into a hill. If the page calls a plan ready, every
// leg of its waypoints is straight up or down, or is 30 m above all ground within 20 m of it.
pub proof fn ready_plans_clear_the_ground(plan: Plan) {
  spec survey = Survey.of(plan)

  require problems_of(plan, survey).is_empty()

  claim every flight in survey.flights {
    is_safe_route(route(flight, plan.conditions()), plan.ground)
  }

  clear_blocks_have_safe_routes(plan)
}

// The same goes for any waypoints that download, ready or not. Nor does a battery run out on them.
pub proof fn downloads_are_safe(plan: Plan) {
  spec survey = Survey.of(plan)

  require as_csv(plan, survey) is not none

  claim every flight in survey.flights {
    is_safe_route(route(flight, plan.conditions()), plan.ground) and flight.fits(plan.drone)
  }

  clear_blocks_have_safe_routes(plan)
}

// Nor do they take the drone above the ceiling, anywhere along any leg.
pub proof fn downloads_stay_under_the_ceiling(plan: Plan) {
  spec survey = Survey.of(plan)

  require as_csv(plan, survey) is not none

  claim if plan.ceiling is some(ceiling) {
    every flight in survey.flights {
      is_path_under(plan.ground, path_of(route(flight, plan.conditions())), ceiling)
    }
  }
}

// Nor is a drone ever where the other team doesn't expect it. In a ready plan, each trip home goes
// straight up or down to the return height, stays there until it's over the launch point, and
// lands.
pub proof fn ready_plans_come_home_at_the_return_height(plan: Plan, flight: Flight) {
  spec survey = Survey.of(plan)

  require problems_of(plan, survey).is_empty() and survey.flights.has(flight)

  claim if plan.return_height is some(meters) {
    (last, launch) = (flight.end(), plan.launch_position())
    altitude = launch.altitude + meters * decimeters_per_meter
    (start, end) = (Position { ..last, altitude }, Position { ..launch, altitude })
    flight.trip_home(plan.conditions()).path
      == if last == start { [last, end, launch] } else { [last, start, end, launch] }
  }

  prove Homecoming.of(flight.end(), plan.conditions()) == Homecoming {}
}

// No pass starts on the ground at the launch point.
pub proof fn passes_start_in_the_air(plan: Plan) {
  claim every it in layout.lay_out(plan) {
    every pass in it.passes { pass.start() != plan.launch_position() }
  }
}

// In any plan, each flight's estimate covers all the climbing and descending of its waypoints.
pub proof fn estimates_cover_the_climbing(plan: Plan) {
  claim if Survey.of(plan) returns survey {
    every flight in survey.flights {
      if route(flight, plan.conditions()) returns waypoints {
        plan.drone.has_time_to_climb(flight.seconds(), path_of(waypoints))
      }
    }
  }
}

proof fn clear_blocks_have_safe_routes(plan: Plan) {
  spec survey = Survey.of(plan)

  require every it in survey.layouts { it.clearance >= safe_clearance }

  claim every flight in survey.flights {
    is_safe_route(route(flight, plan.conditions()), plan.ground)
  }

  prove every it in survey.layouts {
    every pass in it.passes { is_safe_pass(pass, plan.ground) }
  } by {
    layout.has_safe_passes(it, plan)
  }

  flies_the_same_passes(survey.layouts, survey.flights, plan.ground)
}

proof fn flies_the_same_passes(layouts: [Layout], flights: [Flight], ground: Ground) {
  require flights.flat_map(it => it.passes) == layouts.flat_map(it => it.passes)
  require every it in layouts {
    every pass in it.passes { is_safe_pass(pass, ground) }
  }

  claim every it in flights {
    every pass in it.passes { is_safe_pass(pass, ground) }
  }

  prove every pass in layouts.flat_map(it => it.passes) { is_safe_pass(pass, ground) }
}
