import ./fixtures { gorge_plan, place, plain_camera, plain_drone }

fn over_ridge(from: Position, to: Position, meters: Int) -> Trip {
  ground = Ground.shaped(point => if point.x == 100 { meters * 10 } else { 0 })
  conditions = Conditions {
    drone: plain_drone,
    camera: plain_camera,
    ground,
    launch: place(0, 0, 0),
  }

  Trip.between(from, to, conditions)
}

test "a trip is flown 30 m above the hills on its way, or at its higher end if that's enough" {
  (low, high) = (place(0, 0, 0), place(300, 400, 100))
  expect [0, 70, 71, 300].map(meters => Int(over_ridge(low, high, meters).cruise))
    == [1000, 1000, 1010, 3300]
  expect over_ridge(high, low, 0).cruise == 1000
  expect over_ridge(low, place(70, 0, 20), 300).cruise == 300
}

test "a trip's time is its climb and descent, then its distance, each rounded up, and 5 s more" {
  // It climbs 101 m and comes down 1 m, at 5 m/s. It goes 501 m, at 10 m/s.
  expect over_ridge(place(0, 0, 0), place(501, 0, 100), 71).seconds == 21 + 51 + 5
  expect over_ridge(place(0, 0, 0), place(0, 0, 100), 71).seconds == 20 + 5
}

test "a trip over a gorge is level, dips or is too high, as the ceiling comes down" {
  courses = [200, 199, 130, 129].map(ceiling => {
    conditions = Conditions { ..gorge_plan().conditions(), ceiling: ceiling }
    Trip.between(conditions.launch, place(300, 400, 200), conditions).course
  })

  expect courses == [:level, :dipping, :dipping, :too_high]
}
