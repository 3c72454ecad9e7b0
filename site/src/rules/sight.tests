import ./fixtures { model_height, place, walled }

const behind_wall = Point { x: 520, y: 100 }

test "a wall hides the ground behind it, until the camera is high enough to see over" {
  expect is_hidden(walled(), behind_wall, place(480, 100, each(110, 119)))
  expect not is_hidden(walled(), behind_wall, place(480, 100, each(120, 130)))
  expect not is_hidden(walled(), behind_wall, place(560, 100, 10))
}

test "a camera that's inside a hill sees nothing" {
  expect is_hidden(walled(), behind_wall, place(500, 100, 50))
  expect is_hidden(walled(), Point { x: 500, y: 100 }, place(500, 100, 59))
}

test "a crest in the middle of a cell hides what's beyond it" {
  // Between these two peaks is a saddle. From corner to corner, it starts up at 4 m a meter east.
  peaks = [Point { x: 510, y: 500 }, Point { x: 500, y: 510 }]
  saddle = Ground.shaped(point => if peaks.has(point) { 200 } else { 0 })
  expect is_hidden(saddle, Point { x: 500, y: 500 }, place(520, 520, 79))
  expect not is_hidden(saddle, Point { x: 500, y: 500 }, place(520, 520, 80))
}

test "a slope doesn't hide a marker that lies on it, between two decimeters" {
  slope = Ground.shaped(point => point.x * 7 / 10)
  expect not is_hidden(slope, Point { x: 501, y: 503 }, place(each(400, 501, 600), 520, 100))
}

test "a line of sight can run along the site's edges, and from corner to corner" {
  ground = Ground.shaped(point => if point.x == 800 or point.y == 500 { 3000 } else { 0 })
  target = Point { x: each(0, 1600), y: each(0, 1000) }
  (x, y) = (each(0, 1600), each(0, 1000))
  expect is_hidden(ground, target, place(x, y, 599)) == (target != Point { x, y })
  expect not is_hidden(ground, target, place(x, y, 601))
}

// The altitude from which a camera over `over` can just see the target, found by trying thousands
// of places along the line. They include each one where it crosses a cell's edge, and its very
// start.
fn grazing_altitude(ground: Ground, target: Point, over: Point) -> F64 {
  (east, south) = (over.x - target.x, over.y - target.y)
  crossings = max(east.abs(), 1) * max(south.abs(), 1)
  steps = crossings * 5000.ceil_div(crossings)
  base = model_height(ground, F64(target.x), F64(target.y))
  var needed = 0.0
  for step in 0..=steps {
    share = max(F64(step) / F64(steps), 1e-6)
    (x, y) = (F64(target.x) + F64(east) * share, F64(target.y) + F64(south) * share)
    needed = max(needed, base + (model_height(ground, x, y) - base) / share)
  }

  needed
}

// Its heights jump about by up to 31 m from one spot to the next.
fn rugged() -> Ground {
  Ground.shaped(point => (point.x * point.x * 7 + point.y * point.y * 3 + point.x * point.y) % 311)
}

test "on rugged ground, a point comes into view just where a line to it grazes the hills" (
  target: Point,
  east: i8,
  south: i8,
) {
  (ground, over) = (rugged(), target.moved(east, south))
  needed = grazing_altitude(ground, target, over)
  (below, above) = ((needed - 0.1).floor().to_int_clamped(), (needed + 0.1).ceil().to_int_clamped())
  if below >= 0 {
    expect is_hidden(ground, target, Position { point: over, altitude: min(below, 10_000) })
  }

  if above <= 10_000 {
    expect not is_hidden(ground, target, Position { point: over, altitude: above })
  }
}
