// How many times the edge goes round a place, by adding up the angles that its sides take up.
fn turns_round(boundary: Boundary, x: F64, y: F64) -> Int {
  var angle = 0.0
  for index, from in boundary.corners {
    to = boundary.corners[(index + 1) % boundary.corners.size]
    (ax, ay, bx, by) = (F64(from.x) - x, F64(from.y) - y, F64(to.x) - x, F64(to.y) - y)
    angle += (ax * by - ay * bx).atan2(ax * bx + ay * by)
  }

  (angle / 6.283185307179586).round().to_int_clamped()
}

test "a point is inside just when the edge goes round it an odd number of times" (
  boundary: Boundary,
  points: List<Point>,
) {
  for point in points + boundary.corners {
    // A point on the edge goes with what's just east of it, or on a level side, just south.
    turns = turns_round(boundary, F64(point.x) + 1e-4, F64(point.y) + 1e-8)
    expect boundary.contains(point) == (turns % 2 != 0)
  }
}

test "every tooth of a comb with thirty corners is part of the area" {
  teeth = List.filled_by(28, i => (i * 50, if i % 2 == 0 { 500 } else { 100 }))
  comb = Boundary.through(teeth + [(1350, 600), (0, 600)])
  for i in 1..27 {
    expect comb.contains(Point { x: i * 50, y: 300 }) == (i % 2 == 1)
  }
}

// The spots of the squares that have some of a side strictly inside. It stays in one square from
// each grid line that it meets to the next, so this looks just after each, in exact fractions.
fn squares_on(from: Point, to: Point) -> List<Int> {
  (east, south) = (to.x - from.x, to.y - from.y)
  whole = 2 * max(east.abs(), 1) * max(south.abs(), 1)
  var meetings: List<Int> = [0]
  for line in 0..=1600 by 10 {
    if east != 0 { meetings.push((line - from.x) * whole / east) }
    if south != 0 { meetings.push((line - from.y) * whole / south) }
  }

  meetings.filter(part => 0 <= part < whole).filter_map(part => {
    (x, y) = (from.x * whole + east * (part + 1), from.y * whole + south * (part + 1))
    side = 10 * whole
    if x % side == 0 or y % side == 0 { none } else { y / side * 161 + x / side }
  })
}

fn model_area(boundary: Boundary) -> List<Int> {
  spots = List.filled_by(spot_count, spot => spot)
  inside = Set.of(spots.filter(spot => boundary.contains(point_of(spot))))
  var on_edge = Set<Int>()
  for index, from in boundary.corners {
    to = boundary.corners[(index + 1) % boundary.corners.size]
    for spot in squares_on(from, to) { on_edge.add(spot) }
  }

  // A step off the site's west side comes to the last column, whose spots are never inside.
  steps = [-162, -161, -160, -1, 1, 160, 161, 162]
  spots.filter(
    spot => inside.has(spot) or (on_edge.has(spot) and not steps.any(it => inside.has(spot + it)))
  )
}

test "the area has the spots inside, and the squares on its edge that touch none of theirs" (
  boundary: Boundary,
) {
  expect boundary.spots().map(Int) == model_area(boundary)
}

type Step = Int where 0 <= it <= 12
type Steps = List<(Step, Step)> where 3 <= it.size <= 6

// Its sides often run along the grid, or through spots.
test "a small area has just the model's squares, at either end of the site" (
  steps: Steps,
  is_southeast: Bool,
) {
  (west, north) = if is_southeast { (1540, 940) } else { (0, 0) }
  boundary = Boundary.through(steps.map(((x, y)) => (west + 5 * x, north + 5 * y)))
  expect boundary.spots().map(Int) == model_area(boundary)
}
