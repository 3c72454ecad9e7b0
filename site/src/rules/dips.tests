import ./fixtures { expect_safe_leg, gorge_plan, place }
import ./legs { path_height }

fn cruise_of(from: Position, to: Position, ground: Ground) -> Altitude {
  max(
    ground.highest_between(from.point, to.point) + safe_clearance,
    max(from.altitude, to.altitude),
  )
}

fn dip(from: Position, to: Position, ceiling: Ceiling, ground: Ground) -> List<Position>? {
  dipping_path(from, to, cruise_of(from, to, ground), ceiling, ground)
}

test "a trip slopes into a gorge and out of it, and is otherwise flown as it would be level" {
  expect dip(place(1400, 400, 100), place(300, 400, 200), 140, gorge_plan().ground) == [
    place(1400, 400, 100),
    place(1400, 400, 200),
    place(1120, 400, 200),
    place(1110, 400, 140),
    place(890, 400, 140),
    place(880, 400, 200),
    place(300, 400, 200),
  ]
}

test "there's a way past a gorge's wall only if the ceiling is 30 m more than its depth" {
  (from, to, ground) = (place(1400, 400, 100), place(300, 400, 200), gorge_plan().ground)
  expect dip(from, to, 130, ground) is not none
  expect dip(from, to, 129, ground) is none
}

test "an end may be exactly at the ceiling, but not over it" {
  slope = Ground.shaped(point => point.x)
  (from, to) = (place(100, 100, 10), place(900, 700, 190))
  expect dip(from, to, 100, slope) is not none and dip(to, from, 100, slope) is not none
  expect dip(from, to, 99, slope) is none and dip(to, from, 99, slope) is none
}

test "where a slope would come too near the ground, the drone goes straight down" {
  // The ground falls 20 m at 500 m east, and 20 m more at 530 m.
  stairs = Ground.shaped(point => if point.x < 500 { 400 } else if point.x < 530 { 200 } else { 0 })
  expect dip(place(400, 0, 90), place(700, 0, 50), 50, stairs) == [
    place(400, 0, 90),
    place(480, 0, 90),
    place(490, 0, 70),
    place(520, 0, 70),
    place(520, 0, 50),
    place(700, 0, 50),
  ]
}

// It's as rough as the ceiling allows: spots within 100 m of each other differ by up to 30 m less.
fn roughest_ground(ceiling: Ceiling, seed: u8, is_ramp: Bool) -> Ground {
  room = min((ceiling - 30) * 10, 3000)
  if is_ramp {
    return Ground.shaped(point => ((point.x - Int(seed)) * room / 101).clamp(0, 3000))
  }

  Ground.shaped(point => if (point.x * point.y / 100 + Int(seed)) % 7 < 3 { room } else { 0 })
}

test "a trip finds a way that keeps every rule, on the roughest ground that's sure to have one" (
  start: Point,
  end: Point,
  ceiling: Ceiling,
  seed: u8,
  is_ramp: Bool,
  is_launch: Bool,
) {
  set_time_limit(2m)
  ground = roughest_ground(ceiling, seed, is_ramp)
  from = Position {
    point: start,
    altitude: ground.height_at(start) + if is_launch { 0 } else { ceiling * 10 },
  }

  to = Position { point: end, altitude: ground.height_at(end) + ceiling * 10 }
  path = dip(from, to, ceiling, ground) else panic("no way was found")
  expect path.first() == from and path.last() == to and path_height(path, ground) <= ceiling
  for i in 1..path.size {
    expect_safe_leg(path[i - 1], path[i], ceiling, ground)
    expect path[i].altitude <= cruise_of(from, to, ground)

    // It goes on along its line, to the nearest meter.
    (east, south) = (end.x - start.x, end.y - start.y)
    aside = (path[i].point.x - start.x) * south - (path[i].point.y - start.y) * east
    expect 2 * aside.abs() <= east.abs() + south.abs()
    expect path[i].point.squared_distance(end) <= path[i - 1].point.squared_distance(end)
  }
}
