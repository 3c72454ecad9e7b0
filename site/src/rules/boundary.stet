// The edge of the area that has to be mapped.
import ./geometry { Point }
import ./ground { Spot, point_of, spot_count }
import ./surface { Place, place_of }

pub const least_corners = 3
pub const most_corners = 30

pub data Boundary { corners: List<Point> } where least_corners <= corners.size <= most_corners

// The corner at the other end of the side that starts at `index`.
fn Boundary.after(self, index: Int) -> Point {
  @corners[if index + 1 < @corners.size { index + 1 } else { 0 }]
}

// A place is inside if a line due east from it crosses the edge an odd number of times. So a west
// or north side belongs to the area, and an east or south side doesn't.
pub spec fn Boundary.encloses(self, place: Place) -> Bool { @crosses_oddly(place, @corners.size) }

// This counts only the first so many sides.
spec fn Boundary.crosses_oddly(self, place: Place, sides: Int) -> Bool {
  require 0 <= sides <= @corners.size

  if sides == 0 { return false }
  @crosses_oddly(place, sides - 1) != is_due_east(@corners[sides - 1], @after(sides - 1), place)
}

// Whether some of the line between two points is due east of the place.
spec fn is_due_east(from: Point, to: Point, place: Place) -> Bool {
  (east, south) = (place.x - from.x * place.scale, place.y - from.y * place.scale)
  (from.y * place.scale > place.y) != (to.y * place.scale > place.y)
    and ((to.x - from.x) * south - east * (to.y - from.y)) * (to.y - from.y) > 0
}

pub fn Boundary.contains(self, point: Point) -> Bool {
  claim result == @encloses(place_of(point))

  var is_inside = false
  for index, from in @corners {
    invariant is_inside == @crosses_oddly(place_of(point), index)

    to = @after(index)
    if (from.y > point.y) == (to.y > point.y) { continue }
    side = (to.x - from.x) * (point.y - from.y) - (point.x - from.x) * (to.y - from.y)
    if side * (to.y - from.y) > 0 { is_inside = not is_inside }
  }

  is_inside
}

pub fn Boundary.spots(self) -> List<Spot> {
  claim every spot in 0..spot_count { result.has(spot) == @contains(point_of(spot)) }

  // No spot is listed twice, which would make it count double in the share that's covered.
  claim every i in 1..result.size { result[i - 1] < result[i] }

  var inside = List<Spot>()
  for spot in 0..spot_count {
    if @contains(point_of(spot)) { inside.push(spot) }
  }

  inside
}

pub fn Boundary.middle_of_side(self, index: Int) -> Point {
  (from, to) = (@corners[index], @after(index))
  Point { x: (from.x + to.x) / 2, y: (from.y + to.y) / 2 }
}

pub fn Boundary.move_corner(edit self, index: Int, east: Int, south: Int) {
  @corners[index] = @corners[index].moved(east, south)
}

// Puts a new corner, at `index + 1`, in the middle of a side. Returns false if there's no room.
pub fn Boundary.split_side(edit self, index: Int) -> Bool {
  if @corners.size == most_corners { return false }
  @corners.insert(index + 1, @middle_of_side(index))
  true
}

// Returns false if the area is a triangle already.
pub fn Boundary.remove_corner(edit self, index: Int) -> Bool {
  if @corners.size == least_corners { return false }
  @corners.remove(index)
  true
}

pub fn Boundary.through(corners: [(Int, Int)]) -> Boundary {
  Boundary { corners: corners.map(((x, y)) => Point { x, y }) }
}

test "a box 100 m by 50 m has a spot for each 100 square meters" {
  expect Boundary.through([(0, 0), (100, 0), (100, 50), (0, 50)]).spots().size == 50
}

test "a notch isn't part of the area" {
  notched = Boundary.through([(0, 0), (50, 80), (100, 0), (100, 100), (0, 100)])
  expect not notched.contains(Point { x: 50, y: 70 })
  expect notched.contains(Point { x: 50, y: 90 }) and notched.contains(Point { x: 5, y: 70 })
}

test "a corner can be added to the last side, and taken away down to a triangle" {
  var triangle = Boundary.through([(0, 0), (100, 0), (0, 100)])
  expect triangle.split_side(2) and triangle.corners[3] == Point { x: 0, y: 50 }
  expect triangle.remove_corner(1)
  expect not triangle.remove_corner(1)
}

test "a thirty-first corner is refused" {
  var full = Boundary { corners: List.filled_by(30, i => Point { x: i * 50, y: i * i }) }
  expect not full.split_side(0) and full.corners.size == 30
}
