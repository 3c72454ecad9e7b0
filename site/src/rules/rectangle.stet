// The outline of a flight block, and the ways to change one. It always stays on the site.
import ./geometry { East, Point, South, site_depth, site_width }

pub const least_side = 20

pub data Rectangle { west: East, north: South, east: East, south: South }
  where west + least_side <= east and north + least_side <= south

// The rectangle between two opposite corners, or none if that would be too thin to fly.
pub fn Rectangle.between(a: Point, b: Point) -> Rectangle? {
  if (a.x - b.x).abs() < least_side or (a.y - b.y).abs() < least_side { return none }
  Rectangle { west: min(a.x, b.x), north: min(a.y, b.y), east: max(a.x, b.x), south: max(a.y, b.y) }
}

// The smallest rectangle that holds the points, with a margin wherever the site has room for one.
pub fn Rectangle.around(points: [Point], margin: Int) -> Rectangle {
  require not points.is_empty() and margin >= least_side

  (xs, ys) = (points.map(point => point.x).sorted(), points.map(point => point.y).sorted())
  northwest = Point.nearest(xs[0] - margin, ys[0] - margin)
  southeast = Point.nearest(xs[xs.size - 1] + margin, ys[ys.size - 1] + margin)
  Rectangle { west: northwest.x, north: northwest.y, east: southeast.x, south: southeast.y }
}

pub fn Rectangle.width(self) -> Int { @east - @west }
pub fn Rectangle.depth(self) -> Int { @south - @north }

pub fn Rectangle.is_near(self, point: Point, margin: Int) -> Bool {
  @west - margin <= point.x <= @east + margin and @north - margin <= point.y <= @south + margin
}

// It stops at the edge of the site.
pub fn Rectangle.moved(self, east: Int, south: Int) -> Rectangle {
  claim result.width() == @width() and result.depth() == @depth()

  dx = east.clamp(-@west, site_width - @east)
  dy = south.clamp(-@north, site_depth - @south)
  Rectangle { west: @west + dx, north: @north + dy, east: @east + dx, south: @south + dy }
}

// The places by which a rectangle is stretched. Each column says which edge follows, with -1 for
// the west or the north, 1 for the east or the south, and 0 for neither.
pub table Grip | across: Int | down: Int {
  northwest    | -1          | -1
  north        | 0           | -1
  northeast    | 1           | -1
  east         | 1           | 0
  southeast    | 1           | 1
  south        | 0           | 1
  southwest    | -1          | 1
  west         | -1          | 0
}

pub fn Rectangle.point_at(self, grip: Grip) -> Point {
  Point { x: @west + @width() * (grip.across + 1) / 2, y: @north + @depth() * (grip.down + 1) / 2 }
}

// An edge stops short of the one that's opposite.
pub fn Rectangle.stretched(self, grip: Grip, to: Point) -> Rectangle {
  Rectangle {
    west: if grip.across < 0 { min(to.x, @east - least_side) } else { @west },
    north: if grip.down < 0 { min(to.y, @south - least_side) } else { @north },
    east: if grip.across > 0 { max(to.x, @west + least_side) } else { @east },
    south: if grip.down > 0 { max(to.y, @north + least_side) } else { @south },
  }
}

// `farthest` is the site's own size in that direction.
pub table Edge | label: Str   | farthest: Int {
  west         | "West edge"  | site_width
  east         | "East edge"  | site_width
  north        | "North edge" | site_depth
  south        | "South edge" | site_depth
}

pub fn Rectangle.place_of(self, edge: Edge) -> Int {
  match edge {
    :west => @west
    :east => @east
    :north => @north
    :south => @south
  }
}

// The least and the most that an edge can be, while the others stay where they are.
pub fn Rectangle.limits_of(self, edge: Edge) -> (Int, Int) {
  match edge {
    :west => (0, @east - least_side)
    :east => (@west + least_side, site_width)
    :north => (0, @south - least_side)
    :south => (@north + least_side, site_depth)
  }
}

// Unlike a grip, an edge that's typed goes exactly there or nowhere.
pub fn Rectangle.with_edge(self, edge: Edge, meters: Int) -> Rectangle? {
  claim if result is some(changed) {
    every it: Edge {
      changed.place_of(it) == if it == edge { meters } else { @place_of(it) }
    }
  }

  // It's refused only if there's no such rectangle.
  claim result is not none or every other: Rectangle {
    any it: Edge {
      other.place_of(it) != if it == edge { meters } else { @place_of(it) }
    }
  }

  (least, most) = @limits_of(edge)
  if meters < least or meters > most { return none }
  match edge {
    :west => Rectangle { ..self, west: meters }
    :east => Rectangle { ..self, east: meters }
    :north => Rectangle { ..self, north: meters }
    :south => Rectangle { ..self, south: meters }
  }
}

const field = Rectangle { west: 100, north: 200, east: 400, south: 300 }

expect Rectangle.between(Point { x: 400, y: 200 }, Point { x: 100, y: 300 }) == field
expect Rectangle.between(Point { x: 400, y: 200 }, Point { x: 100, y: 219 }) is none
expect field.moved(-500, 10) == Rectangle { west: 0, north: 210, east: 300, south: 310 }
expect field.stretched(:east, Point { x: 0, y: 0 }) == Rectangle { ..field, east: 120 }

test "a grip that's put back where it was changes nothing" (rectangle: Rectangle, grip: Grip) {
  expect rectangle.stretched(grip, rectangle.point_at(grip)) == rectangle
}
