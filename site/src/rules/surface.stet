// What the claims mean by the ground: not just its spots, but the whole surface between them, with
// nothing rounded. None of this is built into the page.
import ./geometry { Point, Position, decimeters_per_meter, site_depth, site_width }
import ./ground { Ground, Spot, columns, point_of, rows, side_clearance, spot_count, spot_spacing }

// Anywhere at all on the site. It's `x / scale` meters east and `y / scale` meters south.
pub spec data Place { x: Int, y: Int, scale: Int }
  where scale >= 1 and 0 <= x <= site_width * scale and 0 <= y <= site_depth * scale

pub spec fn place_of(point: Point) -> Place { Place { x: point.x, y: point.y, scale: 1 } }

// Any fraction of the way along a line, from none of it to all of it.
pub spec data Share { part: Int, whole: Int } where 0 <= part <= whole and whole >= 1

// The value that's this share of the way from one to another, multiplied by `whole`.
pub spec fn Share.of(self, from: Int, to: Int) -> Int {
  claim min(from, to) * @whole <= result <= max(from, to) * @whole

  from * (@whole - @part) + to * @part
}

pub spec fn along(from: Point, to: Point, share: Share) -> Place {
  Place { x: share.of(from.x, to.x), y: share.of(from.y, to.y), scale: share.whole }
}

// Whether it's in the box that has these two opposite corners, or on its edge.
pub spec fn Place.is_between(self, a: Point, b: Point) -> Bool {
  min(a.x, b.x) * @scale <= @x <= max(a.x, b.x) * @scale
    and min(a.y, b.y) * @scale <= @y <= max(a.y, b.y) * @scale
}

// Whether it's so many meters from the other place, or less, in a straight line on the map.
pub spec fn Place.is_within(self, meters: Int, other: Place) -> Bool {
  (east, south) = (@x * other.scale - other.x * @scale, @y * other.scale - other.y * @scale)
  reach = meters * @scale * other.scale
  east * east + south * south <= reach * reach
}

// The side of a cell, which is the square between four spots, in the place's own units.
pub spec fn Place.side(self) -> Int { spot_spacing * @scale }

// Whether it's in the square that has the spot at its northwest corner, or on that square's edge.
pub spec fn Place.is_in_square(self, spot: Spot) -> Bool {
  corner = point_of(spot)
  0 <= @x - corner.x * @scale <= @side() and 0 <= @y - corner.y * @scale <= @side()
}

// Whether it's in that square, or in one of the eight that touch it.
pub spec fn Place.is_by_square(self, spot: Spot) -> Bool {
  corner = point_of(spot)
  -@side() <= @x - corner.x * @scale <= 2 * @side()
    and -@side() <= @y - corner.y * @scale <= 2 * @side()
}

// The ground's height at a place, multiplied by the square of `place.side()`.
pub spec fn height(ground: Ground, place: Place) -> Int {
  column = min(place.x / place.side(), columns - 2)
  row = min(place.y / place.side(), rows - 2)
  height_in_cell(ground, column, row, place)
}

// Each corner counts by the area between the place and the opposite corner.
pub spec fn height_in_cell(ground: Ground, column: Int, row: Int, place: Place) -> Int {
  require 0 <= column < columns - 1 and 0 <= row < rows - 1

  (east, south) = (place.x - column * place.side(), place.y - row * place.side())
  (west, north) = (place.side() - east, place.side() - south)
  (spot_height(ground, column, row) * west + spot_height(ground, column + 1, row) * east) * north
    + (
      spot_height(ground, column, row + 1) * west + spot_height(ground, column + 1, row + 1) * east
    ) * south
}

pub spec fn spot_height(ground: Ground, column: Int, row: Int) -> Int {
  require 0 <= column < columns and 0 <= row < rows

  ground.heights[row * columns + column]
}

// No spot in these columns and rows is above the altitude.
pub spec fn are_spots_under(
  ground: Ground,
  west: Int,
  north: Int,
  east: Int,
  south: Int,
  altitude: Int,
) -> Bool {
  every spot in 0..spot_count {
    if west <= spot % columns <= east and north <= spot / columns <= south {
      ground.heights[spot] <= altitude
    }
  }
}

// Nor is any below this one.
pub spec fn are_spots_over(
  ground: Ground,
  west: Int,
  north: Int,
  east: Int,
  south: Int,
  altitude: Int,
) -> Bool {
  every spot in 0..spot_count {
    if west <= spot % columns <= east and north <= spot / columns <= south {
      ground.heights[spot] >= altitude
    }
  }
}

pub spec fn is_no_higher(ground: Ground, place: Place, altitude: Int) -> Bool {
  opaque
  height(ground, place) <= altitude * place.side() * place.side()
}

// No ground within `side_clearance` of a place is above the altitude.
pub spec fn is_clear_around(ground: Ground, place: Place, altitude: Int) -> Bool {
  opaque

  every other: Place {
    if other.is_within(side_clearance, place) { is_no_higher(ground, other, altitude) }
  }
}

// The same goes for every place on the straight line between two points.
pub spec fn is_line_clear(ground: Ground, from: Point, to: Point, altitude: Int) -> Bool {
  every share: Share { is_clear_around(ground, along(from, to, share), altitude) }
}

// A straight leg, level or sloping, is everywhere so many decimeters above all ground within
// `side_clearance` of it. Its own altitude is rounded down, which only asks more.
pub spec fn is_leg_clear(ground: Ground, from: Position, to: Position, clearance: Int) -> Bool {
  opaque

  every share: Share {
    altitude = share.of(from.altitude, to.altitude) / share.whole
    is_clear_around(ground, along(from.point, to.point, share), altitude - clearance)
  }
}

pub spec fn is_no_lower(ground: Ground, place: Place, altitude: Int) -> Bool {
  opaque
  height(ground, place) >= altitude * place.side() * place.side()
}

// At this share of the way along a leg, it's at most so many meters above the ground straight
// below.
pub spec fn is_under_at(
  ground: Ground,
  from: Position,
  to: Position,
  share: Share,
  meters: Int,
) -> Bool {
  opaque

  lowered = share.of(from.altitude, to.altitude) - meters * decimeters_per_meter * share.whole
  lowered * spot_spacing * spot_spacing * share.whole
    <= height(ground, along(from.point, to.point, share))
}

// The same goes for all of the leg, even one that's straight up or down.
pub spec fn is_leg_under(ground: Ground, from: Position, to: Position, meters: Int) -> Bool {
  opaque

  every share: Share { is_under_at(ground, from, to, share, meters) }
}

pub spec fn is_path_under(ground: Ground, path: [Position], meters: Int) -> Bool {
  every i in 1..path.size { is_leg_under(ground, path[i - 1], path[i], meters) }
}

// Two spots differ by more than `limit`, and both are within 50 m of one place on the line. So
// they're within 100 m of each other.
pub spec fn is_rough(ground: Ground, from: Point, to: Point, limit: Int) -> Bool {
  any share: Share {
    any high: Spot {
      any low: Spot {
        ground.heights[high] - ground.heights[low] > limit
          and place_of(point_of(high)).is_within(50, along(from, to, share))
          and place_of(point_of(low)).is_within(50, along(from, to, share))
      }
    }
  }
}

// Some spot has this height, and is less than `margin` outside the box that has these two corners.
pub spec fn is_found_in(ground: Ground, a: Point, b: Point, margin: Int, altitude: Int) -> Bool {
  any spot: Spot {
    ground.heights[spot] == altitude and is_in_box(spot, a, b, margin)
  }
}

pub spec fn is_in_box(spot: Spot, a: Point, b: Point, margin: Int) -> Bool {
  min(a.x, b.x) - margin < point_of(spot).x < max(a.x, b.x) + margin
    and min(a.y, b.y) - margin < point_of(spot).y < max(a.y, b.y) + margin
}

// Some spot has this height, and is within 50 m of the straight line between two points.
pub spec fn is_found_near(ground: Ground, from: Point, to: Point, altitude: Int) -> Bool {
  any spot: Spot {
    ground.heights[spot] == altitude and any share: Share {
      place_of(point_of(spot)).is_within(50, along(from, to, share))
    }
  }
}

pub proof fn is_under_what_is_higher(ground: Ground, place: Place, low: Int, high: Int) {
  about is_no_higher(ground, place, low), is_no_higher(ground, place, high)
  claim if low <= high and is_no_higher(ground, place, low) { is_no_higher(ground, place, high) }
}

pub proof fn is_over_what_is_lower(ground: Ground, place: Place, low: Int, high: Int) {
  about is_no_lower(ground, place, low), is_no_lower(ground, place, high)
  claim if low <= high and is_no_lower(ground, place, high) { is_no_lower(ground, place, low) }
}

pub proof fn is_clear_of_what_is_higher(ground: Ground, place: Place, low: Int, high: Int) {
  about is_clear_around(ground, place, low), is_clear_around(ground, place, high)
  claim if low <= high and is_clear_around(ground, place, low) {
    is_clear_around(ground, place, high)
  }
}

pub proof fn is_clear_by_less(ground: Ground, from: Position, to: Position, less: Int, more: Int) {
  about is_leg_clear(ground, from, to, less), is_leg_clear(ground, from, to, more)
  claim if less <= more and is_leg_clear(ground, from, to, more) {
    is_leg_clear(ground, from, to, less)
  }
}

pub proof fn is_under_more(ground: Ground, from: Position, to: Position, less: Int, more: Int) {
  about is_leg_under(ground, from, to, less), is_leg_under(ground, from, to, more)
  claim if less <= more and is_leg_under(ground, from, to, less) {
    is_leg_under(ground, from, to, more)
  }

  prove every share: Share {
    if less <= more and is_under_at(ground, from, to, share, less) {
      is_under_at(ground, from, to, share, more)
    }
  }
}

// A leg is as clear as its lower end would be, if it were flown level.
pub proof fn clears_what_its_ends_do(
  ground: Ground,
  from: Position,
  to: Position,
  highest: Int,
  clearance: Int,
) {
  require is_line_clear(ground, from.point, to.point, highest)
  require highest + clearance <= min(from.altitude, to.altitude)
  claim is_leg_clear(ground, from, to, clearance)
}

// What holds a coordinate at both ends of a step holds it all through that step.
pub proof fn stays_between(
  from: Int,
  to: Int,
  step: Int,
  steps: Int,
  share: Share,
  least: Int,
  most: Int,
) {
  spec near = from * (steps - step) + to * step
  spec far = near + to - from

  require steps >= 1 and step * share.whole <= share.part * steps <= (step + 1) * share.whole
  require least * steps <= min(near, far) and max(near, far) <= most * steps

  claim least * share.whole <= share.of(from, to) <= most * share.whole

  within = Share { part: share.part * steps - step * share.whole, whole: share.whole }
  prove within.of(near, far) == share.of(from, to) * steps
}

// The ground in a box of spots is no higher than the highest of them.
pub proof fn is_under_its_spots(
  ground: Ground,
  place: Place,
  west: Int,
  north: Int,
  east: Int,
  south: Int,
  altitude: Int,
) {
  require 0 <= west <= east < columns and 0 <= north <= south < rows
  require west * place.side() <= place.x <= east * place.side()
  require north * place.side() <= place.y <= south * place.side()
  require are_spots_under(ground, west, north, east, south, altitude)

  claim is_no_higher(ground, place, altitude)

  side = place.side()
  column = min(place.x / side, columns - 2)
  row = min(place.y / side, rows - 2)
  (across, down) = (place.x - column * side, place.y - row * side)
  weighted_spots(place.x, side, columns, west, east)
  weighted_spots(place.y, side, rows, north, south)  // The same goes for the rows.
  blend_is_at_most(
    spot_height(ground, column, row),
    spot_height(ground, column + 1, row),
    spot_height(ground, column, row + 1),
    spot_height(ground, column + 1, row + 1),
    across,
    down,
    side,
    altitude,
  )
}

// Nor is it lower than the lowest.
pub proof fn is_over_its_spots(
  ground: Ground,
  place: Place,
  west: Int,
  north: Int,
  east: Int,
  south: Int,
  altitude: Int,
) {
  require 0 <= west <= east < columns and 0 <= north <= south < rows
  require west * place.side() <= place.x <= east * place.side()
  require north * place.side() <= place.y <= south * place.side()
  require are_spots_over(ground, west, north, east, south, altitude)

  claim is_no_lower(ground, place, altitude)

  side = place.side()
  column = min(place.x / side, columns - 2)
  row = min(place.y / side, rows - 2)
  (across, down) = (place.x - column * side, place.y - row * side)
  weighted_spots(place.x, side, columns, west, east)
  weighted_spots(place.y, side, rows, north, south)  // The same goes for the rows.
  blend_is_at_most(
    -spot_height(ground, column, row),
    -spot_height(ground, column + 1, row),
    -spot_height(ground, column, row + 1),
    -spot_height(ground, column + 1, row + 1),
    across,
    down,
    side,
    -altitude,
  )
}

// A spot that has any weight in the blend is inside the box.
proof fn weighted_spots(at: Int, side: Int, count: Int, first: Int, last: Int) {
  require side >= 1
    and count >= 2
    and 0 <= first <= last < count
    and first * side <= at <= last * side

  spec cell = min(at / side, count - 2)
  claim cell >= 0 and 0 <= at - cell * side <= side
  claim if at - cell * side < side { first <= cell <= last }
  claim if at - cell * side > 0 { first <= cell + 1 <= last }
}

pub proof fn blend_is_at_most(
  a: Int,
  b: Int,
  c: Int,
  d: Int,
  east: Int,
  south: Int,
  side: Int,
  most: Int,
) {
  require 0 <= east <= side and 0 <= south <= side
  require if south < side { (east == side or a <= most) and (east == 0 or b <= most) }
  require if south > 0 { (east == side or c <= most) and (east == 0 or d <= most) }
  claim (a * (side - east) + b * east) * (side - south) + (c * (side - east) + d * east) * south
    <= most * side * side
}

// Cells meet at their edges, so any cell that holds a place gives its height.
pub proof fn is_the_same_in_any_cell(ground: Ground, column: Int, row: Int, place: Place) {
  require 0 <= column < columns - 1 and 0 <= place.x - column * place.side() <= place.side()
  require 0 <= row < rows - 1 and 0 <= place.y - row * place.side() <= place.side()
  claim height(ground, place) == height_in_cell(ground, column, row, place)

  own_column = min(place.x / place.side(), columns - 2)
  own_row = min(place.y / place.side(), rows - 2)
  prove own_column == column
    or (own_column == column + 1 and place.x == (column + 1) * place.side())
  prove own_row == row or (own_row == row + 1 and place.y == (row + 1) * place.side())
  prove height_in_cell(ground, own_column, own_row, place)
    == height_in_cell(ground, column, own_row, place)
  prove height_in_cell(ground, column, own_row, place) == height_in_cell(ground, column, row, place)
}
