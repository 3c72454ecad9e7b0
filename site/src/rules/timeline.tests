import ./examples
import ./survey { Survey }

test "every flight of the example lands at the launch point just as its estimate runs out" {
  plan = examples.valley()
  for flight in Survey.of(plan).flights {
    timeline = Timeline.of(flight, plan.conditions())
    expect timeline.arrivals.last()
      == Arrival { seconds: F64(flight.seconds()), point: plan.launch }
    expect timeline.photos_taken(F64(flight.seconds())) == flight.photo_count()
  }
}
