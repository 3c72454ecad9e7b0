// The shape of the land. Its height is kept at a grid of spots, and is blended between them.
import ./geometry { Point, Position, site_depth, site_width }
import ./margin_proof { is_beside_step, is_found_near_step, stays_beside_box }
import ./surface {
  Place, Share, along, are_spots_over, are_spots_under, is_over_its_spots, is_clear_around,
  is_found_in, is_found_near, is_in_box, is_line_clear, is_no_higher, is_no_lower,
  is_under_its_spots, place_of, stays_between,
}

pub const spot_spacing = 10
pub const columns = site_width / spot_spacing + 1
pub const rows = site_depth / spot_spacing + 1
pub const spot_count = columns * rows
pub const max_height = 3000

// At any whole meter, the ground's height is exact in parts of a decimeter that are this fine.
pub const fineness = spot_spacing * spot_spacing

// A sketch is rough, and so is a drone's sense of its position. So the ground that it has to clear
// includes all that's this many meters to the side.
pub const side_clearance = 20

pub type Height = Int where 0 <= it <= max_height

// It's meters east or south, or an altitude.
pub type Coordinate = Int where 0 <= it <= 10_000

// Spots are numbered row by row, from the northwest corner.
pub type Spot = Int where 0 <= it < spot_count

pub fn point_of(spot: Spot) -> Point {
  Point { x: spot % columns * spot_spacing, y: spot / columns * spot_spacing }
}

pub fn spot_nearest(point: Point) -> Spot {
  claim 2 * (point_of(result).x - point.x).abs() <= spot_spacing
  claim 2 * (point_of(result).y - point.y).abs() <= spot_spacing

  half = spot_spacing / 2
  (point.y + half) / spot_spacing * columns + (point.x + half) / spot_spacing
}

pub type Ground {
  // Plans and their undo steps share the heights until one of them is changed.
  pub readonly heights: Frozen<List<Height>>,
  pub readonly highest: Height,
  // The greatest difference in height between two spots that are side by side.
  pub readonly steepest_step: Height,
} where heights.size == spot_count
  claim every spot in 0..spot_count { @heights[spot] <= @highest }
  claim every spot in 0..spot_count { steps_within(@heights, spot, @steepest_step) }

// A spot is within `step` of the height of its neighbors to the west and the north.
pub spec fn steps_within(heights: [Height], spot: Int, step: Int) -> Bool {
  require 0 <= spot < heights.size

  (spot % columns == 0 or (heights[spot] - heights[spot - 1]).abs() <= step)
    and (spot < columns or (heights[spot] - heights[spot - columns]).abs() <= step)
}

pub fn Ground.new(take heights: List<Height>) -> Ground {
  require heights.size == spot_count

  var highest: Height = 0, steepest_step: Height = 0
  for spot, height in heights {
    highest = max(highest, height)
    if spot % columns > 0 {
      steepest_step = max(steepest_step, (height - heights[spot - 1]).abs())
    }

    if spot >= columns {
      steepest_step = max(steepest_step, (height - heights[spot - columns]).abs())
    }
  }

  Ground { heights: Frozen.of(heights), highest, steepest_step }
}

pub fn Ground.shaped(height_at: fn(Point) -> Height) -> Ground {
  Ground(List.filled_by(spot_count, spot => height_at(point_of(spot))))
}

pub fn Ground.flat(height: Height) -> Ground { Ground.shaped(_ => height) }

pub Ground is StandIn {
  fn stand_in(self) -> List<Height> { @heights.value }

  fn from_stand_in(take heights: List<Height>) -> Ground? {
    if heights.size == spot_count { Ground(heights) } else { none }
  }
}

// It's rounded down to a decimeter.
pub fn Ground.height_at(self, point: Point) -> Height {
  claim result * fineness <= surface.height(self, place_of(point)) < (result + 1) * fineness

  @fine_height_at(point) / fineness
}

// The same in hundredths of a decimeter, which needs no rounding.
pub fn Ground.fine_height_at(self, point: Point) -> Int {
  claim result == surface.height(self, place_of(point))
  claim 0 <= result <= max_height * fineness

  column = min(point.x / spot_spacing, columns - 2)
  row = min(point.y / spot_spacing, rows - 2)
  (east, south) = (point.x - column * spot_spacing, point.y - row * spot_spacing)
  corner = row * columns + column
  north_edge = blend(@heights[corner], @heights[corner + 1], east)
  south_edge = blend(@heights[corner + columns], @heights[corner + columns + 1], east)
  blend(north_edge, south_edge, south)
}

// The value so many meters from one spot toward the next, multiplied by the spots' spacing.
fn blend(from: Int, to: Int, meters: Int) -> Int {
  require 0 <= meters <= spot_spacing
  claim min(from, to) * spot_spacing <= result <= max(from, to) * spot_spacing

  from * (spot_spacing - meters) + to * meters
}

pub fn Ground.position_at(self, point: Point) -> Position {
  Position { point, altitude: @height_at(point) }
}

pub fn Ground.position_of(self, spot: Spot) -> Position {
  Position { point: point_of(spot), altitude: @heights[spot] }
}

// The height of the highest spot around a straight line. No ground within 20 m of it is higher.
pub fn Ground.highest_between(self, from: Point, to: Point) -> Height {
  claim is_line_clear(self, from, to, result)
  claim result == 0 or is_found_near(self, from, to, result)
  claim every step in 0..steps_between(from, to) { @highest_at_step(from, to, step) <= result }

  steps = steps_between(from, to)
  var highest: Height = 0
  for step in 0..steps {
    invariant every share: Share {
      if step > 0 and share.part * steps <= step * share.whole {
        is_clear_around(self, along(from, to, share), highest)
      }
    }

    (northwest, southeast) = box_of(from, to, step, steps)
    nearby = @highest_around(northwest, southeast)
    proof is_found_near_step(self, from, to, step, steps, northwest, southeast, nearby)
    highest = max(highest, nearby)
  }

  highest
}

pub spec fn Ground.highest_at_step(self, from: Point, to: Point, step: Int) -> Int {
  require 0 <= step < steps_between(from, to)

  (northwest, southeast) = box_of(from, to, step, steps_between(from, to))
  @highest_around(northwest, southeast)
}

// A line is searched in steps that are no longer than the spots' spacing.
pub fn steps_between(from: Point, to: Point) -> Int {
  max(from.distance(to).ceil_div(spot_spacing), 1)
}

// The northwest and southeast corners of the box that holds one step of a line.
pub fn box_of(from: Point, to: Point, step: Int, steps: Int) -> (Point, Point) {
  require 0 <= step < steps <= 1000

  (west, east) = stretch_of(from.x, to.x, step, steps)
  (north, south) = stretch_of(from.y, to.y, step, steps)
  (Point { x: west, y: north }, Point { x: east, y: south })
}

// The least and the most that a coordinate can be during one step of a line. Both are rounded
// outward, since a line that's only a fraction of a meter onto a cliff can be far above its foot.
pub fn stretch_of(from: Coordinate, to: Coordinate, step: Int, steps: Int) -> (Int, Int) {
  require 0 <= step < steps <= 1000
  claim min(from, to) <= result.0 <= result.1 <= max(from, to)
  claim is_beside_step(result.0, result.1, from, to, step, steps)
  claim every share: Share {
    if step * share.whole <= share.part * steps <= (step + 1) * share.whole {
      result.0 * share.whole <= share.of(from, to) <= result.1 * share.whole
    }
  }

  near = from * (steps - step) + to * step
  far = near + to - from
  (least, most) = (min(near, far) / steps, max(near, far).ceil_div(steps))
  prove every share: Share {
    if step * share.whole <= share.part * steps <= (step + 1) * share.whole {
      least * share.whole <= share.of(from, to) <= most * share.whole
    }
  } by {
    stays_between(from, to, step, steps, share, least, most)
  }

  (least, most)
}

// The height of the highest spot in or beside the box that has these two opposite corners.
pub fn Ground.highest_around(self, a: Point, b: Point) -> Height {
  claim every place: Place {
    if place.is_between(a, b) { is_clear_around(self, place, result) }
  }

  claim is_found_in(self, a, b, side_clearance + spot_spacing, result)

  northwest = Point.nearest(min(a.x, b.x) - side_clearance, min(a.y, b.y) - side_clearance)
  southeast = Point.nearest(max(a.x, b.x) + side_clearance, max(a.y, b.y) + side_clearance)
  highest = @highest_in_box(northwest, southeast)
  prove every place: Place {
    if place.is_between(a, b) { is_clear_around(self, place, highest) }
  } by {
    prove every other: Place {
      if place.is_between(a, b) and other.is_within(side_clearance, place) {
        other.is_between(northwest, southeast)
      }
    } by {
      stays_beside_box(place, other, a, b)
    }
  }

  highest
}

// The height of the highest spot in the smallest box of spots that holds both points.
pub fn Ground.highest_in_box(self, a: Point, b: Point) -> Height {
  claim every place: Place {
    if place.is_between(a, b) { is_no_higher(self, place, result) }
  }

  claim is_found_in(self, a, b, spot_spacing, result)

  (west, east) = (min(a.x, b.x) / spot_spacing, max(a.x, b.x).ceil_div(spot_spacing))
  (north, south) = (min(a.y, b.y) / spot_spacing, max(a.y, b.y).ceil_div(spot_spacing))
  var summit: Spot = north * columns + west
  for row in north..south + 1 {
    invariant west <= summit % columns <= east and north <= summit / columns <= south
    invariant are_spots_under(self, west, north, east, row - 1, @heights[summit])

    for column in west..east + 1 {
      invariant west <= summit % columns <= east and north <= summit / columns <= south
      invariant are_spots_under(self, west, north, east, row - 1, @heights[summit])
      invariant are_spots_under(self, west, row, column - 1, row, @heights[summit])

      spot = row * columns + column
      if @heights[spot] > @heights[summit] { summit = spot }
    }
  }

  prove every place: Place {
    if place.is_between(a, b) { is_no_higher(self, place, @heights[summit]) }
  } by {
    is_under_its_spots(self, place, west, north, east, south, @heights[summit])
  }

  @heights[summit]
}

// The height of the lowest spot around a straight line. No ground straight under it is lower.
pub fn Ground.lowest_between(self, from: Point, to: Point) -> Height {
  claim every share: Share { is_no_lower(self, along(from, to, share), result) }
  claim result == max_height or is_found_near(self, from, to, result)
  claim result == max_height or is_found_in(self, from, to, spot_spacing, result)

  steps = steps_between(from, to)
  var lowest: Height = max_height
  for step in 0..steps {
    invariant every share: Share {
      if step > 0 and share.part * steps <= step * share.whole {
        is_no_lower(self, along(from, to, share), lowest)
      }
    }

    (northwest, southeast) = box_of(from, to, step, steps)
    nearby = @lowest_in_box(northwest, southeast)
    proof is_found_near_step(self, from, to, step, steps, northwest, southeast, nearby)
    lowest = min(lowest, nearby)
  }

  lowest
}

// The height of the lowest spot in the smallest box of spots that holds both points.
pub fn Ground.lowest_in_box(self, a: Point, b: Point) -> Height {
  claim every place: Place {
    if place.is_between(a, b) { is_no_lower(self, place, result) }
  }

  claim is_found_in(self, a, b, spot_spacing, result)
  claim every spot: Spot {
    if is_in_box(spot, a, b, spot_spacing) { @heights[spot] >= result }
  }

  (west, east) = (min(a.x, b.x) / spot_spacing, max(a.x, b.x).ceil_div(spot_spacing))
  (north, south) = (min(a.y, b.y) / spot_spacing, max(a.y, b.y).ceil_div(spot_spacing))
  var bottom: Spot = north * columns + west
  for row in north..south + 1 {
    invariant west <= bottom % columns <= east and north <= bottom / columns <= south
    invariant are_spots_over(self, west, north, east, row - 1, @heights[bottom])

    for column in west..east + 1 {
      invariant west <= bottom % columns <= east and north <= bottom / columns <= south
      invariant are_spots_over(self, west, north, east, row - 1, @heights[bottom])
      invariant are_spots_over(self, west, row, column - 1, row, @heights[bottom])

      spot = row * columns + column
      if @heights[spot] < @heights[bottom] { bottom = spot }
    }
  }

  prove every place: Place {
    if place.is_between(a, b) { is_no_lower(self, place, @heights[bottom]) }
  } by {
    is_over_its_spots(self, place, west, north, east, south, @heights[bottom])
  }

  @heights[bottom]
}
