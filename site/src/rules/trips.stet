// The path of a trip, which is from the launch point to a pass, between two passes, or home. Each
// path has both of the trip's ends.
import ./drone { Ceiling, cruise_altitude, is_safe_path, safe_clearance }
import ./geometry { Point, Position, decimeters_per_meter }
import ./ground { Ground, box_of, steps_between }
import ./legs { leg_height }

pub spec fn joins(path: [Position], from: Position, to: Position) -> Bool {
  path.size >= 2 and path[0] == from and path[path.size - 1] == to
}

// The drone climbs straight up, flies level and comes straight down.
pub fn level_path(from: Position, to: Position, ground: Ground) -> List<Position> {
  claim joins(result, from, to) and is_safe_path(result, ground)

  // Any leg that's straight up or down is called safe, so this keeps one from going into the
  // ground, or higher than the estimate allows for.
  claim every i in 1..result.size - 1 {
    result[i].altitude == cruise_altitude(from, to, ground)
      and (result[i].point == from.point or result[i].point == to.point)
  }

  altitude = cruise_altitude(from, to, ground)
  var path: List<Position> = [from]
  if from.altitude < altitude { path.push(Position { ..from, altitude }) }
  if to.altitude < altitude { path.push(Position { ..to, altitude }) }
  path.push(to)
  path
}

// Each step of the line is flown at the level trip's altitude, or as high as the ceiling lets it.
// It's none if an end is over the ceiling, or some step has no room between that and the ground.
pub fn dipping_path(
  from: Position,
  to: Position,
  ceiling: Ceiling,
  ground: Ground,
) -> List<Position>? {
  claim if result is some(path) { joins(path, from, to) and is_safe_path(path, ground) }

  if leg_height(from, from, ground) > ceiling or leg_height(to, to, ground) > ceiling {
    return none
  }

  if from.point == to.point { return [from, to] }
  cruise = cruise_altitude(from, to, ground)
  steps = steps_between(from.point, to.point)
  tops = List.filled_by(steps, step => {
    (northwest, southeast) = box_of(from.point, to.point, step, steps)
    min(cruise, ground.lowest_in_box(northwest, southeast) + ceiling * decimeters_per_meter)
  })

  var path: List<Position> = [from]
  for step, top in tops {
    (northwest, southeast) = box_of(from.point, to.point, step, steps)
    floor = ground.highest_around(northwest, southeast) + safe_clearance
    if floor > top { return none }

    // A step slopes to meet a lower one beside it. What's left at its floor is flown straight down.
    start = max(floor, min(top, tops[max(step - 1, 0)]))
    end = max(floor, min(top, tops[min(step + 1, steps - 1)]))
    go_to(edit path, Position {
      point: point_after(from.point, to.point, step, steps),
      altitude: start,
    })

    go_to(edit path, Position {
      point: point_after(from.point, to.point, step + 1, steps),
      altitude: end,
    })
  }

  go_to(edit path, to)
  straightened(path, ceiling, ground)
}

fn go_to(edit path: List<Position>, position: Position) {
  if path.last() != position { path.push(position) }
}

// Where a line has got to after so many of its steps, to the nearest meter.
fn point_after(from: Point, to: Point, done: Int, steps: Int) -> Point {
  require 0 <= done <= steps and 1 <= steps <= 1000

  Point {
    x: (2 * (from.x * (steps - done) + to.x * done) + steps) / (2 * steps),
    y: (2 * (from.y * (steps - done) + to.y * done) + steps) / (2 * steps),
  }
}

// Steps at one altitude are joined into one leg. Its line differs from theirs by under a meter, but
// that can bring other ground near it. Then half as many are tried.
fn straightened(path: [Position], ceiling: Ceiling, ground: Ground) -> List<Position> {
  require path.size >= 2

  var kept: List<Position> = [path[0]], at = 0
  while at < path.size - 1 {
    var legs =
      path[at + 1..].find_where(it => it.altitude != path[at].altitude) else (path.size - at - 1)
    while legs > 1 and not can_fly_straight(path[at], path[at + legs], ceiling, ground) {
      legs /= 2
    }

    at += max(legs, 1)
    kept.push(path[at])
  }

  kept
}

fn can_fly_straight(from: Position, to: Position, ceiling: Ceiling, ground: Ground) -> Bool {
  leg_height(from, to, ground) <= ceiling
    and ground.highest_between(from.point, to.point) + safe_clearance
      <= min(from.altitude, to.altitude)
}
