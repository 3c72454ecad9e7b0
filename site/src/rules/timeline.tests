import ./examples
import ./survey { Survey }

test "every flight of the example lands at the launch point just as its estimate runs out" {
  var plan = examples.valley()
  plan.camera.seconds_per_photo = each(2, 30)
  for flight in Survey.of(plan).flights {
    timeline = Timeline.of(flight, plan.conditions())
    expect timeline.arrivals.last()
      == Arrival { seconds: F64(flight.seconds()), point: plan.launch }
    expect timeline.photos_taken(F64(flight.seconds())) == flight.photo_count()
  }
}
