// The waypoints that download: every flight's route as a spreadsheet, measured from the launch
// point.
import csv
import ./conditions { Conditions }
import ./drone { safe_clearance }
import ./flights { Flight }
import ./geometry { Position, decimeters_per_meter }
import ./plan { Plan }
import ./problems { dangers_of }
import ./route { route_of }
import ./survey { Survey }

// This is the only way for the page to get waypoints. There are none for a plan that could
// crash, or that goes over its ceiling.
pub fn as_csv(plan: Plan, survey: Survey) -> Text? {
  claim (result is not none)
    == ((every it in survey.layouts { it.clearance >= safe_clearance })
      and (every it in survey.flights { it.fits(plan.drone) })
      and survey.is_under_ceiling(plan))

  if not dangers_of(plan, survey).is_empty() { return none }
  sheet_of(survey.flights, plan.conditions())
}

fn sheet_of(flights: [Flight], conditions: Conditions) -> Text {
  var sheet = csv.Writer.for_programs(',')
  sheet.write_row(["flight", "action", "pass", "east_m", "north_m", "above_launch_m"])
  launch = conditions.launch
  for index, flight in flights {
    for waypoint in route_of(flight, conditions) {
      Position { point, altitude } = waypoint.position
      (east, north) = (point.x - launch.point.x, launch.point.y - point.y)
      up = F64(altitude - launch.altitude) / F64(decimeters_per_meter)
      sheet.write_row([
        "{index + 1}",
        waypoint.action.label,
        waypoint.pass,
        "{east}",
        "{north}",
        up.to_fixed(1),
      ])
    }
  }

  sheet.take_text()
}
