// Every flight's route as a spreadsheet, measured from the launch point. It has the same climbs
// over hills that the estimates allow for.
import csv
import ./drone { cruise_altitude }
import ./flights { Conditions, Flight }
import ./geometry { Position, decimeters_per_meter }

data Waypoint { action: Text, pass: Text = "", position: Position }

pub fn as_csv(flights: [Flight], conditions: Conditions) -> Text {
  var sheet = csv.Writer.for_programs(',')
  sheet.write_row(["flight", "action", "pass", "east_m", "north_m", "above_launch_m"])
  launch = conditions.launch
  for index, flight in flights {
    for waypoint in route(flight, conditions) {
      Position { point, altitude } = waypoint.position
      (east, north) = (point.x - launch.point.x, launch.point.y - point.y)
      up = F64(altitude - launch.altitude) / F64(decimeters_per_meter)
      sheet.write_row([
        "{index + 1}",
        waypoint.action,
        waypoint.pass,
        "{east}",
        "{north}",
        up.to_fixed(1),
      ])
    }
  }

  sheet.take_text()
}

fn route(flight: Flight, conditions: Conditions) -> List<Waypoint> {
  var position = conditions.launch
  var waypoints: List<Waypoint> = [Waypoint { action: "take off", position }]
  for pass in flight.passes {
    waypoints.append(on_the_way(position, pass.start(), conditions))
    for photo in pass.photos {
      waypoints.push(Waypoint { action: "photograph", pass: pass.name(), position: photo.position })
    }

    position = pass.end()
  }

  waypoints.append(on_the_way(position, conditions.launch, conditions))
  waypoints.push(Waypoint { action: "land", position: conditions.launch })
  waypoints
}

// The top of the climb and the top of the descent, if the trip has them.
fn on_the_way(from: Position, to: Position, conditions: Conditions) -> List<Waypoint> {
  altitude = cruise_altitude(from, to, conditions.ground)
  lower_ends = [from, to].filter(end => end.altitude < altitude)
  lower_ends.map(end => Waypoint { action: "fly to", position: Position { ..end, altitude } })
}
