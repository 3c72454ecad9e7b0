// The edge of the area that has to be mapped.
import ./geometry { Point }
import ./ground { Spot, columns, point_of, spot_count, spot_spacing }
import ./surface { Place, place_of }

part boundary_proof

pub const least_corners = 3
pub const most_corners = 30

pub data Boundary { corners: List<Point> } where least_corners <= corners.size <= most_corners

// The corner at the other end of the side that starts at `index`.
fn Boundary.after(self, index: Int) -> Point {
  @corners[if index + 1 < @corners.size { index + 1 } else { 0 }]
}

// A place is inside if a line due east from it crosses the edge an odd number of times. So a west
// or north side belongs to the area, and an east or south side doesn't.
pub spec fn Boundary.encloses(self, place: Place) -> Bool { @crosses_oddly(place, @corners.size) }

// This counts only the first so many sides.
spec fn Boundary.crosses_oddly(self, place: Place, sides: Int) -> Bool {
  require 0 <= sides <= @corners.size

  if sides == 0 { return false }
  @crosses_oddly(place, sides - 1) != is_due_east(@corners[sides - 1], @after(sides - 1), place)
}

// Whether some of the line between two points is due east of the place.
spec fn is_due_east(from: Point, to: Point, place: Place) -> Bool {
  (east, south) = (place.x - from.x * place.scale, place.y - from.y * place.scale)
  (from.y * place.scale > place.y) != (to.y * place.scale > place.y)
    and ((to.x - from.x) * south - east * (to.y - from.y)) * (to.y - from.y) > 0
}

pub fn Boundary.contains(self, point: Point) -> Bool {
  claim result == @encloses(place_of(point))

  var is_inside = false
  for index, from in @corners {
    to = @after(index)
    if (from.y > point.y) == (to.y > point.y) { continue }
    side = (to.x - from.x) * (point.y - from.y) - (point.x - from.x) * (to.y - from.y)
    if side * (to.y - from.y) > 0 { is_inside = not is_inside }
  }

  is_inside
}

// Whether a spot's square belongs to the area. A part that's too narrow to have spots of its own
// gets the squares that its edge goes through.
pub spec fn Boundary.has_square(self, spot: Spot) -> Bool {
  corner = point_of(spot)
  @contains(corner) or (@cuts_square(corner) and not @has_spot_beside(corner))
}

// Whether some of the edge is strictly inside the square that has this northwest corner.
spec fn Boundary.cuts_square(self, corner: Point) -> Bool {
  any index, from in @corners { cuts(from, @after(index), corner) }
}

// Marks the squares that a side cuts. Only those in the box round it need to be tried.
fn mark_cut_squares(edit is_cut: List<Bool>, from: Point, to: Point) {
  require is_cut.size == spot_count
  claim is_marked_before(spot_count, is_cut, old is_cut, from, to)

  (west, east) = (min(from.x, to.x) / spot_spacing, max(from.x, to.x) / spot_spacing)
  (north, south) = (min(from.y, to.y) / spot_spacing, max(from.y, to.y) / spot_spacing)
  for row in north..south + 1 {
    invariant is_marked_before(row * columns, is_cut, old is_cut, from, to)

    for column in west..east + 1 {
      spot = row * columns + column
      if cuts(from, to, point_of(spot)) { is_cut[spot] = true }
    }
  }
}

spec fn is_marked_before(end: Int, now: [Bool], before: [Bool], from: Point, to: Point) -> Bool {
  now.size == spot_count and before.size == spot_count and every spot in 0..spot_count {
    now[spot] == (before[spot] or (spot < end and cuts(from, to, point_of(spot))))
  }
}

// A line misses a square only if it's all past one of the square's sides, or if the square is all
// on one side of it.
fn cuts(from: Point, to: Point, corner: Point) -> Bool {
  if max(from.x, to.x) <= corner.x or min(from.x, to.x) >= corner.x + spot_spacing { return false }
  if max(from.y, to.y) <= corner.y or min(from.y, to.y) >= corner.y + spot_spacing { return false }
  (east, south, half) = (to.x - from.x, to.y - from.y, spot_spacing / 2)
  middle_to_line = east * (corner.y + half - from.y) - south * (corner.x + half - from.x)
  from == to or middle_to_line.abs() < half * (east.abs() + south.abs())
}

// Whether the spot of this square, or of one that touches it, is inside.
fn Boundary.has_spot_beside(self, corner: Point) -> Bool {
  steps = [-spot_spacing, 0, spot_spacing]
  steps.any(south => steps.any(east => @contains(corner.moved(east, south))))
}

pub fn Boundary.spots(self) -> List<Spot> {
  claim every spot in 0..spot_count { result.has(spot) == @has_square(spot) }

  // No spot is listed twice, which would make it count double in the share that's covered.
  claim every i in 1..result.size { result[i - 1] < result[i] }

  var is_cut = List.filled(spot_count, false)
  for index, from in @corners {
    invariant is_cut.size == spot_count and every spot in 0..spot_count {
      is_cut[spot] == any side in 0..index { cuts(@corners[side], @after(side), point_of(spot)) }
    }

    mark_cut_squares(edit is_cut, from, @after(index))
  }

  var area = List<Spot>()
  for spot in 0..spot_count {
    corner = point_of(spot)
    if @contains(corner) or (is_cut[spot] and not @has_spot_beside(corner)) { area.push(spot) }
  }

  area
}

// Every place inside the boundary is in one of the area's squares, or in a square that touches one.
pub proof fn leaves_nothing_out(boundary: Boundary, place: Place) {
  require boundary.encloses(place)
  claim any spot in 0..spot_count { boundary.has_square(spot) and place.is_by_square(spot) }

  spot = place.y / place.side() * columns + place.x / place.side()
  prove is_in_cell(place, point_of(spot))
  if not boundary.cuts_square(point_of(spot)) {
    goes_with_its_spot(boundary, place, point_of(spot), boundary.corners.size)
  }

  if not boundary.has_square(spot) { finds_spot_beside(boundary, place, spot) }
}

pub fn Boundary.middle_of_side(self, index: Int) -> Point {
  (from, to) = (@corners[index], @after(index))
  Point { x: (from.x + to.x) / 2, y: (from.y + to.y) / 2 }
}

pub fn Boundary.move_corner(edit self, index: Int, east: Int, south: Int) {
  @corners[index] = @corners[index].moved(east, south)
}

// Puts a new corner, at `index + 1`, in the middle of a side. Returns false if there's no room.
pub fn Boundary.split_side(edit self, index: Int) -> Bool {
  if @corners.size == most_corners { return false }
  @corners.insert(index + 1, @middle_of_side(index))
  true
}

// Returns false if the area is a triangle already.
pub fn Boundary.remove_corner(edit self, index: Int) -> Bool {
  if @corners.size == least_corners { return false }
  @corners.remove(index)
  true
}

pub fn Boundary.through(corners: [(Int, Int)]) -> Boundary {
  Boundary { corners: corners.map(((x, y)) => Point { x, y }) }
}

test "a box 100 m by 50 m has a spot for each 100 square meters" {
  expect Boundary.through([(0, 0), (100, 0), (100, 50), (0, 50)]).spots().size == 50
}

test "a notch isn't part of the area" {
  notched = Boundary.through([(0, 0), (50, 80), (100, 0), (100, 100), (0, 100)])
  expect not notched.contains(Point { x: 50, y: 70 })
  expect notched.contains(Point { x: 50, y: 90 }) and notched.contains(Point { x: 5, y: 70 })
}

test "a corner can be added to the last side, and taken away down to a triangle" {
  var triangle = Boundary.through([(0, 0), (100, 0), (0, 100)])
  expect triangle.split_side(2) and triangle.corners[3] == Point { x: 0, y: 50 }
  expect triangle.remove_corner(1)
  expect not triangle.remove_corner(1)
}

test "a thirty-first corner is refused" {
  var full = Boundary { corners: List.filled_by(30, i => Point { x: i * 50, y: i * i }) }
  expect not full.split_side(0) and full.corners.size == 30
}
