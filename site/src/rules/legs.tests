import ./fixtures { model_height, place, place_on }
import ./geometry { Point }
import ./ground { Spot, point_of }

fn rough_ground() -> Ground {
  Ground.shaped(point => (point.x * point.x / 10 + point.y * 7) % 230 * 3 + point.x)
}

test "a sloping leg is measured from a peak where it passes it, and not at its ends" {
  peak = Ground.shaped(point => if point == Point { x: 500, y: 520 } { 1500 } else { 0 })

  // The first step that takes in the peak begins at 470 m east, where the leg is at 194 m.
  expect leg_clearance(place(400, 500, 180), place(600, 500, 220), peak) == 440
  expect leg_clearance(place(600, 500, 220), place(400, 500, 180), peak) == 440
  expect leg_clearance(place(400, 490, 180), place(600, 490, 220), peak) == 1800
}

test "a pass's leg clears all that's 20 m away, and isn't held to what's over 50 m" (
  from: Position,
  to: Position,
) {
  set_time_limit(2m)
  ground = rough_ground()
  end = Position { ..to, point: Point { ..to.point, y: from.point.y } }
  var within_20 = 1e9, within_50 = 1e9
  for step in 0..=1000 {
    (x, y, altitude) = place_on(from, end, F64(step) / 1000.0)
    (east, south) = (20.0 * F64(step).cos(), 20.0 * F64(step).sin())
    beside = model_height(ground, (x + east).clamp(0.0, 1600.0), (y + south).clamp(0.0, 1000.0))
    within_20 = min(within_20, altitude - max(beside, model_height(ground, x, y)))
    for near in 0..121 {
      column = (x.to_int_clamped() / 10 + near % 11 - 5).clamp(0, 160)
      row = (y.to_int_clamped() / 10 + near / 11 - 5).clamp(0, 100)
      if (F64(column * 10) - x).hypot(F64(row * 10) - y) <= 50.0 {
        within_50 = min(within_50, altitude - F64(ground.heights[row * 161 + column]))
      }
    }
  }

  expect within_50.floor() <= F64(leg_clearance(from, end, ground)) <= within_20 + 1e-6
}

// In meters, at each of so many even steps along the leg.
fn model_greatest_height(from: Position, to: Position, ground: Ground, steps: Int) -> F64 {
  var greatest = -1e9
  for step in 0..=steps {
    (x, y, altitude) = place_on(from, to, F64(step) / F64(steps))
    greatest = max(greatest, (altitude - model_height(ground, x, y)) / 10.0)
  }

  greatest
}

test "a leg along the grid has exactly its greatest height, rounded up" (
  from: Position,
  to: Position,
  is_east_west: Bool,
) {
  point = if is_east_west {
    Point { ..to.point, y: from.point.y }
  } else {
    Point { ..to.point, x: from.point.x }
  }

  (end, ground) = (Position { ..to, point }, rough_ground())
  exact = model_greatest_height(from, end, ground, max(from.point.distance(point), 1))
  expect F64(leg_height(from, end, ground)) == (exact - 1e-9).ceil()
}

test "no leg's height is understated" (from: Position, to: Position) {
  ground = rough_ground()
  expect model_greatest_height(from, to, ground, 2000) <= F64(leg_height(from, to, ground)) + 1e-9
}

test "a slanting leg counts a pit whose slope it crosses, and not one that's further off" {
  (pit_south, meters) = each((500, 200), (490, 200), (470, 100))
  pit = Ground.shaped(point => if point == Point { x: 500, y: pit_south } { 0 } else { 1000 })
  expect leg_height(place(0, 0, 200), place(900, 900, 200), pit) == meters
}

test "a leg that's straight up is measured at its top, from the ground right there" {
  slope = Ground.shaped(point => point.x)
  expect path_height([place(105, 0, 11), place(105, 0, 111)], slope) == 101
  expect path_height([place(110, 0, 111), place(110, 0, 11)], slope) == 100
}
