// A drone that flies the spreadsheet of waypoints. It works in floats, and reads only the rows.
import ./block { letter }
import ./fixtures { expect_safe_leg }
import ./flights { Flight }
import ./geometry { Point, Position }
import ./plan { Plan }
import ./route { flight_height }

data Row { flight: Int, is_photograph: Bool, pass: Text, position: Position }

fn read_row(line: Str, plan: Plan) -> Row {
  cells = line.split(',').list()
  [flight, east, north] =
    [0, 3, 4].map(at => cells[at].to_int() else panic("{line}")) else panic("there are three")
  up = cells[5].to_float() else panic("{line}")
  Row {
    flight,
    is_photograph: cells[1] == "photograph",
    pass: cells[2],
    position: Position {
      point: Point { x: plan.launch.x + east, y: plan.launch.y - north },
      altitude: plan.ground.height_at(plan.launch) + (up * 10.0).round().to_int_clamped(),
    },
  }
}

// Each flight takes its photographs, keeps the 30 m and the ceiling, and is home within its
// estimate. If the blocks `may_be_low`, only the trips are held to the 30 m.
pub fn expect_safe_sheet(sheet: Str, plan: Plan, flights: [Flight], may_be_low: Bool = false) {
  rows = sheet.lines()[1..].map(line => read_row(line, plan))
  for index, flight in flights {
    route = rows.filter(row => row.flight == index + 1)
    height = flight_height(flight, plan.conditions())
    expect route.count(row => row.is_photograph) == flight.photo_count()
    expect not plan.forbids(height)
    var seconds = 0.0, camera_ready = 0.0
    for i in 1..route.size {
      (from, to) = (route[i - 1].position, route[i].position)
      distance = F64(to.point.x - from.point.x).hypot(F64(to.point.y - from.point.y))
      climb = F64(to.altitude - from.altitude).abs() / 10.0

      // Only a following pass slopes, or a trip that dips under a ceiling.
      is_on_pass = route[i].pass != "" and route[i].pass == route[i - 1].pass
      may_slope = if is_on_pass {
        is_following(route[i].pass, plan)
      } else {
        plan.ceiling is not none
      }

      expect distance == 0.0 or climb == 0.0 or may_slope

      if distance > 0.0 and not is_on_pass {
        expect_safe_leg(from, to, height, plan.ground, least_steps: 500)
      } else if not may_be_low {
        expect_safe_leg(from, to, height, plan.ground)
      }

      seconds += max(distance / F64(plan.drone.speed), climb / F64(plan.drone.vertical_speed))
      if route[i].is_photograph {
        seconds = max(seconds, camera_ready)
        camera_ready = seconds + F64(plan.camera.seconds_per_photo)
      }
    }

    expect seconds <= F64(flight.seconds())
  }
}

fn is_following(pass: Str, plan: Plan) -> Bool {
  plan.blocks.any(block => block.follows_ground and pass.starts_with(letter(block.id)))
}
