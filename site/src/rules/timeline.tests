import ./examples
import ./fixtures { following_valley, ramp_plan }
import ./survey { Survey }

test "every flight of the example lands at the launch point just as its estimate runs out" {
  var plan = if each(true, false) { examples.valley() } else { following_valley(120) }
  plan.camera.seconds_per_photo = each(2, 30)
  for flight in Survey.of(plan).flights {
    timeline = Timeline.of(flight, plan.conditions())
    expect timeline.arrivals.last()
      == Arrival { seconds: F64(flight.seconds()), point: plan.launch }
    expect timeline.photos_taken(F64(flight.seconds())) == flight.photo_count()
  }
}

test "on a following pass, photographs come more slowly where it climbs" {
  plan = ramp_plan()
  flight = Survey.of(plan).flights[0]
  timeline = Timeline.of(flight, plan.conditions())

  // The first four legs take 3.75 s each, and the next five take 5 s.
  expect [14.9, 15.1, 19.9, 20.1, 40.1].map(it => timeline.photos_taken(F64(flight.outward) + it))
    == [4, 5, 5, 6, 10]
  expect timeline.place_at(F64(flight.outward) + 17.5) == (435.0, 400.0)
}
