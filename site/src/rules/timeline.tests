import ./examples
import ./fixtures { following_valley, gorge_plan, ramp_plan }
import ./survey { Survey }

test "every flight of the example lands at the launch point just as its estimate runs out" {
  var plan = if each(true, false) { examples.valley() } else { following_valley(120) }
  plan.camera.seconds_per_photo = each(2, 30)
  plan.ceiling = each(none, 125)
  plan.return_height = each(none, 150)
  for flight in Survey.of(plan).flights {
    timeline = Timeline.of(flight, plan.conditions())
    expect timeline.arrivals.last()
      == Arrival { seconds: F64(flight.seconds()), point: plan.launch }
    expect timeline.photos_taken(F64(flight.seconds())) == flight.photo_count()
  }
}

test "on a following pass, photographs come more slowly where it climbs" {
  plan = ramp_plan()
  flight = Survey.of(plan).flights[0]
  timeline = Timeline.of(flight, plan.conditions())

  // The first four legs take 3.75 s each, and the next five take 5 s.
  expect [14.9, 15.1, 19.9, 20.1, 40.1].map(it => timeline.photos_taken(F64(flight.outward) + it))
    == [4, 5, 5, 6, 10]
  expect timeline.place_at(F64(flight.outward) + 17.5) == (435.0, 400.0)
}

test "a dipping trip is played back with its climb, and slowly down and up the gorge's sides" {
  var plan = gorge_plan()
  plan.ceiling = 140
  flight = Survey.of(plan).flights[0]
  timeline = Timeline.of(flight, plan.conditions())

  // It takes 33⅓ s to climb, 35 s to the gorge, 20 s down, 27.5 s across, 20 s up and 72.5 s more.
  expect flight.outward == 209 + 5
  expect [30.0, 80.0, 130.0].map(it => timeline.place_at(it).0.to_int_clamped())
    == [1400, 1115, 884]
  expect timeline.photos_taken(213.9) == 0 and timeline.photos_taken(214.0) == 1
}
