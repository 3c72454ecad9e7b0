// Places on the site. Distances along the ground are whole meters, measured east and south from the
// site's northwest corner. Heights are whole decimeters, so that a gentle slope has no steps in it.

pub const site_width = 1600
pub const site_depth = 1000
pub const decimeters_per_meter = 10
pub const millimeters_per_meter = 1000

pub type East = Int where 0 <= it <= site_width, "Enter 0 to 1600 meters."
pub type South = Int where 0 <= it <= site_depth, "Enter 0 to 1000 meters."

pub data Point { x: East, y: South }

// The point of the site that's closest to these coordinates.
pub fn Point.nearest(x: Int, y: Int) -> Point {
  Point { x: x.clamp(0, site_width), y: y.clamp(0, site_depth) }
}

pub fn Point.moved(self, east: Int, south: Int) -> Point { Point.nearest(@x + east, @y + south) }

pub fn Point.squared_distance(self, other: Point) -> Int {
  (@x - other.x) * (@x - other.x) + (@y - other.y) * (@y - other.y)
}

// The distance in meters, rounded up so that no trip is taken for shorter than it is.
pub fn Point.distance(self, other: Point) -> Int {
  claim 0 <= result <= site_width + site_depth
  claim result * result >= @squared_distance(other)
  claim result == 0 or (result - 1) * (result - 1) < @squared_distance(other)

  root_rounded_up(@squared_distance(other))
}

// The same in millimeters, for legs that are so many and short that whole meters would add up.
pub fn Point.fine_distance(self, other: Point) -> Int {
  spec squared = @squared_distance(other) * millimeters_per_meter * millimeters_per_meter
  claim 0 <= result <= (site_width + site_depth) * millimeters_per_meter
  claim result * result >= squared and (result == 0 or (result - 1) * (result - 1) < squared)

  root_rounded_up(@squared_distance(other) * millimeters_per_meter * millimeters_per_meter)
}

fn root_rounded_up(squared: Int) -> Int {
  require squared >= 0

  root = squared.isqrt()
  if root * root == squared { root } else { root + 1 }
}

// So many millimeters are enough to get from one point to the other.
pub spec fn reaches(millimeters: Int, from: Point, to: Point) -> Bool {
  millimeters >= 0
    and millimeters * millimeters
      >= from.squared_distance(to) * millimeters_per_meter * millimeters_per_meter
}

// Going by way of a third point is no shorter than going straight.
pub proof fn has_no_shortcut(from: Point, by_way: Point, to: Point, first: Int, second: Int) {
  require reaches(first, from, by_way) and reaches(second, by_way, to)
  claim reaches(first + second, from, to)

  scale = millimeters_per_meter
  sides_add_up(
    (by_way.x - from.x) * scale,
    (by_way.y - from.y) * scale,
    first,
    (to.x - by_way.x) * scale,
    (to.y - by_way.y) * scale,
    second,
  )
}

proof fn sides_add_up(a: Int, b: Int, first: Int, c: Int, d: Int, second: Int) {
  require first >= 0 and a * a + b * b <= first * first
  require second >= 0 and c * c + d * d <= second * second
  claim (a + c) * (a + c) + (b + d) * (b + d) <= (first + second) * (first + second)

  (dot, cross) = (a * c + b * d, a * d - b * c)

  // So the dot product is no more than the product of the two lengths.
  prove dot * dot + cross * cross == (a * a + b * b) * (c * c + d * d)
  mul_monotonic(a * a + b * b, first * first, c * c + d * d)
  mul_monotonic(c * c + d * d, second * second, first * first)
  roots_keep_order(dot, first * second)
}

pub proof fn is_no_shorter(from: Point, to: Point, millimeters: Int, meters: Int) {
  require reaches(millimeters, from, to) and meters * millimeters_per_meter >= millimeters
  claim meters >= from.distance(to)
}

proof fn roots_keep_order(less: Int, more: Int) {
  require more >= 0 and less * less <= more * more
  claim less <= more
}

// Altitudes are measured from the same zero as the ground's heights.
pub type Altitude = Int where 0 <= it <= 10_000

// A place in the air, or on the ground.
pub data Position { point: Point, altitude: Altitude }

pub spec fn joins(path: [Position], from: Position, to: Position) -> Bool {
  path.size >= 2 and path[0] == from and path[path.size - 1] == to
}

test "a distance is exact where it can be, and is otherwise rounded up" {
  corner = Point { x: 10, y: 20 }
  expect corner.distance(Point { x: 40, y: 60 }) == 50
  expect corner.distance(Point { x: 11, y: 21 }) == 2
  expect corner.distance(corner) == 0
  expect corner.fine_distance(Point { x: 40, y: 60 }) == 50_000
  expect corner.fine_distance(Point { x: 11, y: 21 }) == 1415
}

expect Point { x: 1590, y: 5 }.moved(20, -20) == Point { x: 1600, y: 0 }
