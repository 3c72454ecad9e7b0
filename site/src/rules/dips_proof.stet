// Why each step of a dipping trip keeps both rules, and fails only on rough ground.
part of dips

// The position is at or under the ceiling.
spec fn is_allowed(position: Position, ceiling: Int, ground: Ground) -> Bool {
  (position.altitude - ceiling * decimeters_per_meter) * fineness
    <= height(ground, place_of(position.point))
}

spec fn is_nearest(at: Int, from: Int, to: Int, done: Int, steps: Int) -> Bool {
  2 * (at * steps - (from * (steps - done) + to * done)).abs() <= steps
}

proof fn is_on_line_if_nearest(point: Point, from: Point, to: Point, share: Share) {
  require 2 * (point.x * share.whole - share.of(from.x, to.x)).abs() <= share.whole
  require 2 * (point.y * share.whole - share.of(from.y, to.y)).abs() <= share.whole
  claim is_on_line(point, from, to)
}

proof fn is_good_step(
  from: Point,
  to: Point,
  step: Int,
  start: Position,
  end: Position,
  ceiling: Ceiling,
  ground: Ground,
) {
  spec steps = steps_between(from, to)

  require 0 <= step < steps
  require start.point == point_after(from, to, step, steps)
    and end.point == point_after(from, to, step + 1, steps)
  require min(start.altitude, end.altitude)
    >= ground.highest_at_step(from, to, step) + safe_clearance
  require max(start.altitude, end.altitude) <= roof_of(from, to, step, ceiling, ground)

  claim is_good_leg(start, end, ceiling, ground)
  claim is_allowed(start, ceiling, ground) and is_allowed(end, ceiling, ground)
  claim is_clear_around(ground, place_of(start.point), start.altitude - safe_clearance)
  claim is_clear_around(ground, place_of(end.point), end.altitude - safe_clearance)

  (northwest, southeast) = box_of(from, to, step, steps)
  stays_in_stretch(start.point.x, end.point.x, from.x, to.x, step, steps)
  stays_in_stretch(start.point.y, end.point.y, from.y, to.y, step, steps)
  is_good_in_box(northwest, southeast, start, end, ceiling, ground)
}

proof fn stays_in_stretch(
  start: Int,
  end: Int,
  from: Coordinate,
  to: Coordinate,
  step: Int,
  steps: Int,
) {
  require 0 <= step < steps <= 1000
  require is_nearest(start, from, to, step, steps) and is_nearest(end, from, to, step + 1, steps)

  spec stretch = stretch_of(from, to, step, steps)
  claim stretch.0 <= start <= stretch.1 and stretch.0 <= end <= stretch.1

  // The stretch ends on whole meters, so rounding to the nearest can't leave it.
  after = Share { part: step + 1, whole: steps }
  prove stretch.0 * steps <= after.of(from, to) <= stretch.1 * steps
}

proof fn is_good_in_box(
  a: Point,
  b: Point,
  start: Position,
  end: Position,
  ceiling: Ceiling,
  ground: Ground,
) {
  spec highest = ground.highest_around(a, b)
  spec lowest = ground.lowest_in_box(a, b)

  require place_of(start.point).is_between(a, b) and place_of(end.point).is_between(a, b)
  require min(start.altitude, end.altitude) >= highest + safe_clearance
  require max(start.altitude, end.altitude) <= lowest + ceiling * decimeters_per_meter

  claim is_good_leg(start, end, ceiling, ground)
  claim is_allowed(start, ceiling, ground) and is_allowed(end, ceiling, ground)
  claim is_clear_around(ground, place_of(start.point), start.altitude - safe_clearance)
  claim is_clear_around(ground, place_of(end.point), end.altitude - safe_clearance)

  prove every share: Share { along(start.point, end.point, share).is_between(a, b) }

  clears_what_its_ends_do(ground, start, end, highest, safe_clearance)
  is_under_what_its_ends_are(ground, start, end, lowest, ceiling)
  prove ground.lowest_between(start.point, end.point) >= lowest
  prove is_no_lower(ground, place_of(start.point), lowest)
    and is_no_lower(ground, place_of(end.point), lowest)
}

proof fn is_rough_at_step(from: Point, to: Point, step: Int, ceiling: Ceiling, ground: Ground) {
  spec steps = steps_between(from, to)

  require 0 <= step < steps
  require ground.highest_at_step(from, to, step) + safe_clearance
    > roof_of(from, to, step, ceiling, ground)

  claim is_rough(ground, from, to, ceiling * decimeters_per_meter - safe_clearance)

  (northwest, southeast) = box_of(from, to, step, steps)
  is_found_near_step(
    ground,
    from,
    to,
    step,
    steps,
    northwest,
    southeast,
    ground.highest_around(northwest, southeast),
  )
}
