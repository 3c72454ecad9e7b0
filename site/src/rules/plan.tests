import ./fixtures { field_plan }
import ./flights { split_into_flights }
import ./footprint { footprint, tiling_photos }
import ./layout { lay_out }
import ./timeline { Timeline }

test "any settings that the fields accept can be saved, laid out and flown" (
  block: Block,
  camera: Camera,
  drone: Drone,
  launch: Point,
  ceiling: Ceiling?,
  return_height: ReturnHeight?,
) {
  set_time_limit(3m)
  ground = Ground.shaped(point => point.x / 4 + point.y / 8)
  plan = Plan {
    ..field_plan(),
    ground,
    blocks: [block],
    camera,
    drone,
    launch,
    ceiling,
    return_height,
  }

  expect json.try_decode<Plan>(json.encode(plan)) == plan

  layout = lay_out(plan)[0]
  if tiling_photos(layout, camera).last() is some(photo) {
    expect footprint(photo, camera, ground).size == 24
  }

  flights = split_into_flights(layout.passes, plan.conditions())
  expect flights.sum(flight => flight.photo_count()) == (layout.grid?.photo_count() else 0)
  for flight in flights {
    // The percentage that's shown never contradicts whether the flight is said to fit.
    expect flight.fits(drone) == (drone.battery_used(flight.seconds()) <= 100 - drone.reserve)
    landing = Timeline.of(flight, plan.conditions()).place_at(F64(flight.seconds()))
    expect landing == (F64(launch.x), F64(launch.y))
  }
}
