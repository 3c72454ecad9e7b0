// The search for high ground beside a line looks far enough, and not too far.
import ./geometry { Point }
import ./ground { Ground, Spot, point_of, side_clearance, spot_spacing }
import ./surface { Place, Share, along, is_found_in, is_found_near, is_in_box, place_of }

// What's within 20 m of a place in a box is in the box that's 20 m wider on each side.
pub proof fn stays_beside_box(place: Place, other: Place, a: Point, b: Point) {
  claim if place.is_between(a, b) and other.is_within(side_clearance, place) {
    other.is_between(
      Point.nearest(min(a.x, b.x) - side_clearance, min(a.y, b.y) - side_clearance),
      Point.nearest(max(a.x, b.x) + side_clearance, max(a.y, b.y) + side_clearance),
    )
  }

  if place.is_between(a, b) and other.is_within(side_clearance, place) {
    east = other.x * place.scale - place.x * other.scale
    south = other.y * place.scale - place.y * other.scale
    sides_are_shorter(east, south, side_clearance * other.scale * place.scale)
    stays_beside(place.x, place.scale, other.x, other.scale, min(a.x, b.x), max(a.x, b.x))
    stays_beside(place.y, place.scale, other.y, other.scale, min(a.y, b.y), max(a.y, b.y))
  }
}

proof fn sides_are_shorter(east: Int, south: Int, reach: Int) {
  require reach >= 0 and east * east + south * south <= reach * reach
  claim east.abs() <= reach and south.abs() <= reach
}

proof fn stays_beside(at: Int, scale: Int, other: Int, other_scale: Int, least: Int, most: Int) {
  require scale >= 1 and other_scale >= 1 and least * scale <= at <= most * scale
  require (other * scale - at * other_scale).abs() <= side_clearance * other_scale * scale
  claim (least - side_clearance) * other_scale <= other <= (most + side_clearance) * other_scale
}

// Each end of the stretch is less than a meter beyond where a coordinate gets to during the step.
pub spec fn is_beside_step(
  least: Int,
  most: Int,
  from: Int,
  to: Int,
  step: Int,
  steps: Int,
) -> Bool {
  near = from * (steps - step) + to * step
  far = near + to - from
  (least + 1) * steps > min(near, far) and (most - 1) * steps < max(near, far)
}

// A spot that's found round one step of a line is at most 35 m each way from that step's middle.
pub proof fn is_found_near_step(
  ground: Ground,
  from: Point,
  to: Point,
  step: Int,
  steps: Int,
  northwest: Point,
  southeast: Point,
  altitude: Int,
) {
  require 0 <= step < steps and northwest.x <= southeast.x and northwest.y <= southeast.y
  require (to.x - from.x).abs() <= spot_spacing * steps
    and (to.y - from.y).abs() <= spot_spacing * steps
  require is_beside_step(northwest.x, southeast.x, from.x, to.x, step, steps)
  require is_beside_step(northwest.y, southeast.y, from.y, to.y, step, steps)
  require is_found_in(ground, northwest, southeast, side_clearance + spot_spacing, altitude)

  spec middle = Share { part: 2 * step + 1, whole: 2 * steps }
  claim is_found_near(ground, from, to, altitude)
  claim every spot: Spot {
    if is_in_box(spot, northwest, southeast, side_clearance + spot_spacing) {
      place_of(point_of(spot)).is_within(50, along(from, to, middle))
    }
  }

  prove every spot: Spot {
    point = point_of(spot)
    if northwest.x - 30 < point.x < southeast.x + 30
        and northwest.y - 30 < point.y < southeast.y + 30 {
      place_of(point).is_within(50, along(from, to, middle))
    }
  } by {
    point = point_of(spot)
    if northwest.x - 30 < point.x < southeast.x + 30
        and northwest.y - 30 < point.y < southeast.y + 30 {
      // The argument is the same for each coordinate.
      is_near_middle(point.x, northwest.x, southeast.x, from.x, to.x, step, steps)
      is_near_middle(point.y, northwest.y, southeast.y, from.y, to.y, step, steps)
      is_within_50(place_of(point), along(from, to, middle))
    }
  }
}

proof fn is_near_middle(at: Int, least: Int, most: Int, from: Int, to: Int, step: Int, steps: Int) {
  require 0 <= step < steps and (to - from).abs() <= spot_spacing * steps
  require is_beside_step(least, most, from, to, step, steps) and least - 30 < at < most + 30

  spec middle = Share { part: 2 * step + 1, whole: 2 * steps }
  claim (at * middle.whole - middle.of(from, to)).abs() <= 35 * middle.whole
}

proof fn is_within_50(a: Place, b: Place) {
  require (a.x * b.scale - b.x * a.scale).abs() <= 35 * a.scale * b.scale
  require (a.y * b.scale - b.y * a.scale).abs() <= 35 * a.scale * b.scale
  claim a.is_within(50, b)

  squares_keep_order(a.x * b.scale - b.x * a.scale, 35 * a.scale * b.scale)
  squares_keep_order(a.y * b.scale - b.y * a.scale, 35 * a.scale * b.scale)
}

proof fn squares_keep_order(value: Int, limit: Int) {
  require value.abs() <= limit
  claim value * value <= limit * limit
}
