// Finding a way under the ceiling, for a trip that would be over it if it were flown level.
import ./drone { Ceiling, is_safe_leg, safe_clearance }
import ./geometry { Altitude, Point, Position, decimeters_per_meter, joins }
import ./ground { Coordinate, Ground, stretch_of, box_of, fineness, steps_between }
import ./legs { is_along_grid, is_under_what_its_ends_are, leg_height }
import ./margin_proof { is_found_near_step }
import ./surface {
  Share, along, clears_what_its_ends_do, height, is_clear_around, is_no_lower, is_rough, place_of,
}

part dips_proof

// Each leg keeps its 30 m, and isn't taken for being over the ceiling.
pub spec fn keeps_rules(path: [Position], ceiling: Int, ground: Ground) -> Bool {
  every i in 1..path.size { is_good_leg(path[i - 1], path[i], ceiling, ground) }
}

pub spec fn is_good_leg(from: Position, to: Position, ceiling: Int, ground: Ground) -> Bool {
  is_safe_leg(from, to, ground) and leg_height(from, to, ground) <= ceiling
}

// It's on the trip's line to the nearest meter, clear of the ground, and no higher than level
// flight.
spec fn is_on_the_way(
  corner: Position,
  from: Position,
  to: Position,
  cruise: Altitude,
  ground: Ground,
) -> Bool {
  corner.altitude <= cruise
    and is_clear_around(ground, place_of(corner.point), corner.altitude - safe_clearance)
    and is_on_line(corner.point, from.point, to.point)
}

spec fn is_on_line(point: Point, from: Point, to: Point) -> Bool {
  opaque

  any share: Share {
    2 * (point.x * share.whole - share.of(from.x, to.x)).abs() <= share.whole
      and 2 * (point.y * share.whole - share.of(from.y, to.y)).abs() <= share.whole
  }
}

// Each step of the line is flown at the `cruise` altitude, or as high as the ceiling lets it.
// It's none if an end is over the ceiling, or some step has no room between that and the ground.
pub fn dipping_path(
  from: Position,
  to: Position,
  cruise: Altitude,
  ceiling: Ceiling,
  ground: Ground,
) -> List<Position>? {
  proved require from.point == to.point
    or cruise >= ground.highest_between(from.point, to.point) + safe_clearance

  claim if result is some(path) {
    joins(path, from, to)
      and path.size <= 1000
      and keeps_rules(path, ceiling, ground)
      and every it in path {
        it == from or it == to or is_on_the_way(it, from, to, cruise, ground)
      }
  } else {
    leg_height(from, from, ground) > ceiling
      or leg_height(to, to, ground) > ceiling
      or is_rough(ground, from.point, to.point, ceiling * decimeters_per_meter - safe_clearance)
  }

  claim never panics
  claim terminates

  if leg_height(from, from, ground) > ceiling or leg_height(to, to, ground) > ceiling {
    return none
  }

  if from.point == to.point { return [from, to] }
  steps = steps_between(from.point, to.point)
  tops =
    List.filled_by(steps, step => min(cruise, roof_of(from.point, to.point, step, ceiling, ground)))
  var path: List<Position> = [from]
  for step, top in tops {
    invariant 1 <= path.size <= 2 * step + 1
      and path[0] == from
      and keeps_rules(path, ceiling, ground)
    invariant path[path.size - 1].point == point_after(from.point, to.point, step, steps)
    invariant is_allowed(path[path.size - 1], ceiling, ground)

    (northwest, southeast) = box_of(from.point, to.point, step, steps)
    floor = ground.highest_around(northwest, southeast) + safe_clearance
    if floor > top {
      proof is_rough_at_step(from.point, to.point, step, ceiling, ground)
      return none
    }

    // A step slopes to meet a lower one beside it. What's left at its floor is flown straight down.
    start = Position {
      point: point_after(from.point, to.point, step, steps),
      altitude: max(floor, min(top, tops[max(step - 1, 0)])),
    }

    end = Position {
      point: point_after(from.point, to.point, step + 1, steps),
      altitude: max(floor, min(top, tops[min(step + 1, steps - 1)])),
    }

    proof is_good_step(from.point, to.point, step, start, end, ceiling, ground)
    go_to(edit path, start)
    go_to(edit path, end)
  }

  go_to(edit path, to)
  straightened(path, ceiling, ground)
}

// The altitude that's the ceiling above the lowest ground of one step.
fn roof_of(from: Point, to: Point, step: Int, ceiling: Ceiling, ground: Ground) -> Int {
  require 0 <= step < steps_between(from, to)

  (northwest, southeast) = box_of(from, to, step, steps_between(from, to))
  ground.lowest_in_box(northwest, southeast) + ceiling * decimeters_per_meter
}

fn go_to(edit path: List<Position>, position: Position) {
  if path.last() != position { path.push(position) }
}

// Where a line has got to after so many of its steps, to the nearest meter.
fn point_after(from: Point, to: Point, done: Int, steps: Int) -> Point {
  require 0 <= done <= steps and 1 <= steps <= 1000
  claim is_on_line(result, from, to)
  claim (done > 0 or result == from) and (done < steps or result == to)
  claim is_nearest(result.x, from.x, to.x, done, steps)
    and is_nearest(result.y, from.y, to.y, done, steps)
  claim never panics

  point = Point {
    x: (2 * (from.x * (steps - done) + to.x * done) + steps) / (2 * steps),
    y: (2 * (from.y * (steps - done) + to.y * done) + steps) / (2 * steps),
  }

  proof is_on_line_if_nearest(point, from, to, Share { part: done, whole: steps })
  point
}

// Steps at one altitude are joined into one leg. Its line differs from theirs by under a meter, but
// that can bring other ground near it. Then half as many are tried.
fn straightened(path: [Position], ceiling: Ceiling, ground: Ground) -> List<Position> {
  require 2 <= path.size <= 1000
  claim joins(result, path[0], path[path.size - 1]) and result.size <= path.size
  claim every it in result { path.has(it) }
  claim if keeps_rules(path, ceiling, ground) { keeps_rules(result, ceiling, ground) }
  claim never panics
  claim terminates

  var kept: List<Position> = [path[0]], at = 0
  for next in 1..path.size {
    invariant next - 1 <= at < path.size and 1 <= kept.size <= next and (at == 0 or kept.size >= 2)
    invariant kept[0] == path[0] and kept[kept.size - 1] == path[at]

    if next <= at { continue }
    var legs =
      path[next..].find_where(it => it.altitude != path[at].altitude) else (path.size - next)
    while legs > 1 and not can_fly_straight(path[at], path[at + legs], ceiling, ground) {
      legs /= 2
    }

    at += max(legs, 1)
    kept.push(path[at])
  }

  kept
}

fn can_fly_straight(from: Position, to: Position, ceiling: Ceiling, ground: Ground) -> Bool {
  claim if result { is_good_leg(from, to, ceiling, ground) }

  leg_height(from, to, ground) <= ceiling
    and ground.highest_between(from.point, to.point) + safe_clearance
      <= min(from.altitude, to.altitude)
}
