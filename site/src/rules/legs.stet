// How far above the ground the drone is on a leg, which is a straight line that may slope.
import ./geometry { Point, Position, decimeters_per_meter }
import ./ground { Ground, box_of, fineness, spot_spacing, steps_between, stretch_of }
import ./surface { is_leg_clear, is_leg_under, is_path_under }

// The least decimeters between a leg and any ground within 20 m sideways. It errs on the safe side.
pub fn leg_clearance(from: Position, to: Position, ground: Ground) -> Int {
  claim is_leg_clear(ground, from, to, result)

  steps = steps_between(from.point, to.point)
  var least: Int = from.altitude
  for step in 0..steps {
    (northwest, southeast) = box_of(from.point, to.point, step, steps)
    (lowest, _) = stretch_of(from.altitude, to.altitude, step, steps)
    least = min(least, lowest - ground.highest_around(northwest, southeast))
  }

  least
}

// The most meters that a path gets above the ground straight below it, rounded up.
pub fn path_height(path: [Position], ground: Ground) -> Int {
  require path.size >= 2
  claim is_path_under(ground, path, result)

  var greatest = leg_height(path[0], path[1], ground)
  for i in 2..path.size {
    greatest = max(greatest, leg_height(path[i - 1], path[i], ground))
  }

  greatest
}

// The same for one leg. It errs on the safe side for one that slants across the grid, which has to
// be level or short for that to be by little.
pub fn leg_height(from: Position, to: Position, ground: Ground) -> Int {
  claim is_leg_under(ground, from, to, result)

  if from.point.x == to.point.x or from.point.y == to.point.y {
    return height_along_grid(from, to, ground)
  }

  lowest = ground.lowest_between(from.point, to.point)
  (max(from.altitude, to.altitude) - lowest).ceil_div(decimeters_per_meter)
}

// Under such a leg the ground is straight from one line of spots to the next. So the leg is highest
// above it at one of those lines, or at an end.
fn height_along_grid(from: Position, to: Position, ground: Ground) -> Int {
  require from.point.x == to.point.x or from.point.y == to.point.y
  claim is_leg_under(ground, from, to, result)

  is_east_west = from.point.y == to.point.y
  (start, end) = if is_east_west {
    (Int(from.point.x), Int(to.point.x))
  } else {
    (Int(from.point.y), Int(to.point.y))
  }

  var greatest = max(
    meters_above(ground, from.point, from.altitude, 1),
    meters_above(ground, to.point, to.altitude, 1),
  )
  for line in min(start, end) / spot_spacing + 1..max(start, end).ceil_div(spot_spacing) {
    at = line * spot_spacing
    point = if is_east_west { Point { ..from.point, x: at } } else { Point { ..from.point, y: at } }
    altitude = from.altitude * (end - at).abs() + to.altitude * (at - start).abs()
    greatest = max(greatest, meters_above(ground, point, altitude, (end - start).abs()))
  }

  greatest
}

// The drone is at `altitude / parts`, and the answer is rounded up.
fn meters_above(ground: Ground, point: Point, altitude: Int, parts: Int) -> Int {
  require parts >= 1

  drop = altitude * fineness - ground.fine_height_at(point) * parts
  drop.ceil_div(parts * fineness * decimeters_per_meter)
}
