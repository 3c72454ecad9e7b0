import ./fixtures { place, plain_drone }

fn ridge(meters: Int) -> Ground {
  Ground.shaped(point => if point.x == 100 { meters * 10 } else { 0 })
}

test "a trip is flown 30 m above the hills on its way, or at its higher end if that's enough" {
  (low, high) = (place(0, 0, 0), place(300, 400, 100))
  expect [0, 70, 71, 300].map(meters => Int(cruise_altitude(low, high, ridge(meters))))
    == [1000, 1000, 1010, 3300]
  expect cruise_altitude(high, low, ridge(0)) == 1000
  expect cruise_altitude(low, place(70, 0, 20), ridge(300)) == 300
}

test "a trip's time is its climb and descent, then its distance, each rounded up, and 5 s more" {
  // It climbs 101 m and comes down 1 m, at 5 m/s. It goes 501 m, at 10 m/s.
  expect plain_drone.travel_time(place(0, 0, 0), place(501, 0, 100), ridge(71)) == 21 + 51 + 5
  expect plain_drone.travel_time(place(0, 0, 0), place(0, 0, 100), ridge(71)) == 20 + 5
}

test "each sloping leg takes the longest of three times, and only their sum is rounded up" {
  // The first takes 10.5 s for its distance, and the second 12.2 s for its fall.
  path = [place(0, 0, 100), place(105, 0, 120), place(110, 0, 59), place(111, 1, 59)]
  expect plain_drone.sloping_time(path, 0) == 23
  expect plain_drone.sloping_time(path, 2) == 25
  expect plain_drone.sloping_time(path, 11) == 35
}
