// The main promises about a whole plan, each proved for every plan. They rest on the claims of
// `Survey.of`, `problems_of`, `as_csv` and `route_of`. Those about waypoints are about the route,
// before it's written to a file.
import ./boundary { leaves_nothing_out }
import ./coverage { appearances, is_held_whole, whole_squares_have_no_holes }
import ./drone { is_safe_pass, safe_clearance }
import ./flights { Flight }
import ./geometry { Position, decimeters_per_meter }
import ./ground { Ground, Spot }
import ./layout { Layout }
import ./plan { Plan }
import ./problems { problems_of }
import ./route { is_safe_route, path_of, route_of }
import ./surface { Place, is_path_under }
import ./survey { Survey }
import ./trips { Homecoming }
import ./waypoints { as_csv }

// The harm to rule out is a hole in the map. If the page calls a plan ready, then each spot of the
// area is in enough of the photographs that its flights take.
pub proof fn ready_plans_cover_the_area(plan: Plan, spot: Spot) {
  spec survey = Survey.of(plan)
  spec taken = survey.flights.flat_map(flight => flight.passes).flat_map(pass => pass.photos)

  require problems_of(plan, survey).is_empty() and plan.boundary.has_square(spot)

  claim appearances(spot, taken, plan.camera, plan.ground) >= plan.required_photos
}

// A ready plan has no hole between its spots. All of each one's square is in a photograph's frame.
pub proof fn ready_plans_leave_no_holes(plan: Plan, spot: Spot, place: Place) {
  spec survey = Survey.of(plan)
  spec taken = survey.flights.flat_map(flight => flight.passes).flat_map(pass => pass.photos)

  require problems_of(plan, survey).is_empty() and plan.boundary.has_square(spot)
  require place.is_in_square(spot)

  claim any photo in taken { plan.camera.frames_place(photo, place, plan.ground) }

  whole_squares_have_no_holes(spot, place, taken, plan.camera, plan.ground)
}

// A ready plan overlooks no part of its area, however narrow. Every place inside the boundary is
// in a covered square, or in one that touches a covered square.
pub proof fn ready_plans_overlook_nothing(plan: Plan, place: Place) {
  spec survey = Survey.of(plan)
  spec taken = survey.flights.flat_map(flight => flight.passes).flat_map(pass => pass.photos)

  require problems_of(plan, survey).is_empty() and plan.boundary.encloses(place)

  claim any spot in survey.area {
    place.is_by_square(spot)
      and appearances(spot, taken, plan.camera, plan.ground) >= plan.required_photos
      and is_held_whole(spot, taken, plan.camera, plan.ground)
  }

  prove taken == survey.photos
  leaves_nothing_out(plan.boundary, place)
}

// The harm to rule out is a drone that flies into a hill, or runs out of battery. In a ready plan,
// and in any other whose waypoints download, every leg is straight up or down, or is 30 m above all
// ground within 20 m of it. And each flight's estimate fits its battery.
pub proof fn downloads_are_safe(plan: Plan) {
  spec survey = Survey.of(plan)

  require problems_of(plan, survey).is_empty() or as_csv(plan, survey) is not none

  claim every flight in survey.flights {
    is_safe_route(route_of(flight, plan.conditions()), plan.ground) and flight.fits(plan.drone)
  }

  clear_blocks_have_safe_routes(plan)
}

// Waypoints that download never take the drone above the ceiling, anywhere along any leg.
pub proof fn downloads_stay_under_the_ceiling(plan: Plan) {
  spec survey = Survey.of(plan)

  require as_csv(plan, survey) is not none

  claim if plan.ceiling is some(ceiling) {
    every flight in survey.flights {
      is_path_under(plan.ground, path_of(route_of(flight, plan.conditions())), ceiling)
    }
  }
}

// In any plan, each flight's estimate covers all the climbing and descending of its waypoints.
pub proof fn estimates_cover_the_climbing(plan: Plan) {
  claim if Survey.of(plan) returns survey {
    every flight in survey.flights {
      if route_of(flight, plan.conditions()) returns waypoints {
        plan.drone.has_time_to_climb(flight.seconds(), path_of(waypoints))
      }
    }
  }
}

// In a ready plan, each trip home goes straight up or down to the return height, stays there until
// it's over the launch point, and lands.
pub proof fn ready_plans_come_home_at_the_return_height(plan: Plan, flight: Flight) {
  spec survey = Survey.of(plan)

  require problems_of(plan, survey).is_empty() and survey.flights.has(flight)

  claim if plan.return_height is some(meters) {
    (last, launch) = (flight.end(), plan.launch_position())
    altitude = launch.altitude + meters * decimeters_per_meter
    (start, end) = (Position { ..last, altitude }, Position { ..launch, altitude })
    flight.trip_home(plan.conditions()).path
      == if last == start { [last, end, launch] } else { [last, start, end, launch] }
  }

  prove Homecoming.of(flight.end(), plan.conditions()) == Homecoming {}
}

proof fn clear_blocks_have_safe_routes(plan: Plan) {
  spec survey = Survey.of(plan)

  require every it in survey.layouts { it.clearance >= safe_clearance }

  claim every flight in survey.flights {
    is_safe_route(route_of(flight, plan.conditions()), plan.ground)
  }

  prove every it in survey.layouts {
    every pass in it.passes { is_safe_pass(pass, plan.ground) }
  } by {
    layout.has_safe_passes(it, plan)
  }

  flies_the_same_passes(survey.layouts, survey.flights, plan.ground)
}

proof fn flies_the_same_passes(layouts: [Layout], flights: [Flight], ground: Ground) {
  require flights.flat_map(it => it.passes) == layouts.flat_map(it => it.passes)
  require every it in layouts {
    every pass in it.passes { is_safe_pass(pass, ground) }
  }

  claim every it in flights {
    every pass in it.passes { is_safe_pass(pass, ground) }
  }
}
