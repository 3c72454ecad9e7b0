import ./fixtures { model_height, walled }

test "a spot is found again from its point, and has its own height there" (spot: Spot) {
  ground = Ground.shaped(point => (point.x * 7 + point.y * 13) % max_height)
  expect spot_nearest(point_of(spot)) == spot
  expect ground.position_at(point_of(spot)) == ground.position_of(spot)
}

test "heights are blended between spots" {
  slope = Ground.shaped(point => point.x + point.y / 2)
  expect slope.height_at(Point { x: 123, y: 456 }) == 123 + 228
  expect slope.height_at(Point { x: 1600, y: 1000 }) == 2100
  expect walled().height_at(Point { x: 497, y: 31 }) == 420
}

test "no ground under a line is higher than the highest that's found" (from: Point, to: Point) {
  spikes = Ground.shaped(point => if (point.x * 3 + point.y * 7) % 970 == 0 { 900 } else { 0 })
  highest = spikes.highest_between(from, to)
  for step in 0..=2000 {
    share = F64(step) / 2000.0
    (x, y) = (F64(from.x) + F64(to.x - from.x) * share, F64(from.y) + F64(to.y - from.y) * share)
    expect model_height(spikes, x, y) <= F64(highest) + 1e-6
  }
}

test "a line whose margin drifts less than a meter onto a peak's slope has to clear that peak" {
  // As it passes the peak, the margin is 0.9 m onto its slope, where the ground is 27 m high.
  peak = Ground.shaped(point => if point == Point { x: 530, y: 900 } { 3000 } else { 0 })
  expect peak.highest_between(Point { x: 500, y: 0 }, Point { x: 501, y: 1000 }) == 3000
  expect peak.highest_between(Point { x: 500, y: 0 }, Point { x: 500, y: 1000 }) == 0
}

test "a peak beside a diagonal line is left out, though it's in the line's box" {
  peak = Ground.shaped(point => if point == Point { x: 540, y: 470 } { 3000 } else { 0 })
  expect peak.highest_between(Point { x: 0, y: 0 }, Point { x: 900, y: 900 }) == 0
}

test "high ground that a line doesn't come near is left out" {
  expect walled().highest_between(Point { x: 0, y: 0 }, Point { x: 470, y: 900 }) == 0
  expect walled().highest_between(Point { x: 0, y: 0 }, Point { x: 900, y: 900 }) == 600
}

// The meters from a point to the nearest part of a line.
fn distance_to_line(point: Point, from: Point, to: Point) -> F64 {
  (east, south) = (F64(to.x - from.x), F64(to.y - from.y))
  (x, y) = (F64(point.x - from.x), F64(point.y - from.y))
  share = ((x * east + y * south) / max(east * east + south * south, 1.0)).clamp(0.0, 1.0)
  (x - east * share).hypot(y - south * share)
}

test "ground that's 20 m from a line counts, and none that's over 50 m" (from: Point, to: Point) {
  // The ground rises by a decimeter for each meter from the line, so the answer is how far it
  // looked.
  trough = Ground.shaped(point => distance_to_line(point, from, to).ceil().to_int_clamped())
  expect 20 <= trough.highest_between(from, to) <= 50
}

test "saved heights are read back only if there's one for each spot" {
  expect Ground.from_stand_in(walled().stand_in()) == walled()
  expect Ground.from_stand_in([1, 2, 3]) is none
}
