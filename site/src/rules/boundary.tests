// How many times the edge goes round a place, by adding up the angles that its sides take up.
fn turns_round(boundary: Boundary, x: F64, y: F64) -> Int {
  var angle = 0.0
  for index, from in boundary.corners {
    to = boundary.corners[(index + 1) % boundary.corners.size]
    (ax, ay, bx, by) = (F64(from.x) - x, F64(from.y) - y, F64(to.x) - x, F64(to.y) - y)
    angle += (ax * by - ay * bx).atan2(ax * bx + ay * by)
  }

  (angle / 6.283185307179586).round().to_int_clamped()
}

test "a point is inside just when the edge goes round it an odd number of times" (
  boundary: Boundary,
  points: List<Point>,
) {
  for point in points + boundary.corners {
    // A point on the edge goes with what's just east of it, or on a level side, just south.
    turns = turns_round(boundary, F64(point.x) + 1e-4, F64(point.y) + 1e-8)
    expect boundary.contains(point) == (turns % 2 != 0)
  }
}

test "every tooth of a comb with thirty corners is part of the area" {
  teeth = List.filled_by(28, i => (i * 50, if i % 2 == 0 { 500 } else { 100 }))
  comb = Boundary.through(teeth + [(1350, 600), (0, 600)])
  for i in 1..27 {
    expect comb.contains(Point { x: i * 50, y: 300 }) == (i % 2 == 1)
  }
}
