import ./fixtures { place, plain_drone }

test "each sloping leg takes the longest of three times, and only their sum is rounded up" {
  // The first takes 10.5 s for its distance, and the second 12.2 s for its fall.
  path = [place(0, 0, 100), place(105, 0, 120), place(110, 0, 59), place(111, 1, 59)]
  expect plain_drone.sloping_time(path, 0) == 23
  expect plain_drone.sloping_time(path, 2) == 25
  expect plain_drone.sloping_time(path, 11) == 35
}
