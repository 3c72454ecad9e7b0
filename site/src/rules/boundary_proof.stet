// In a square that the edge doesn't cut, every place is inside just when the square's spot is.
part of boundary

// It's in the square that has this northwest corner, and not on its east or south side.
spec fn is_in_cell(place: Place, corner: Point) -> Bool {
  0 <= place.x - corner.x * place.scale < place.side()
    and 0 <= place.y - corner.y * place.scale < place.side()
}

// It's in the strip that's between the lines due east from a square's corner and from a place in
// it.
spec fn is_in_strip(point: Point, place: Place, corner: Point) -> Bool {
  point.x > corner.x and point.y > corner.y and point.y * place.scale <= place.y
}

// The edge has crossed those two lines differently just when it has gone into or out of the strip,
// and in the end it's back where it began.
proof fn goes_with_its_spot(boundary: Boundary, place: Place, corner: Point, sides: Int) {
  require 0 <= sides <= boundary.corners.size
  require is_in_cell(place, corner) and not boundary.cuts_square(corner)

  spec (first, last) =
    (boundary.corners[0], if sides == 0 { boundary.corners[0] } else { boundary.after(sides - 1) })
  claim (boundary.crosses_oddly(place, sides) != boundary.crosses_oddly(place_of(corner), sides))
    == (is_in_strip(first, place, corner) != is_in_strip(last, place, corner))

  if sides > 0 {
    goes_with_its_spot(boundary, place, corner, sides - 1)
    side_goes_round(boundary.corners[sides - 1], boundary.after(sides - 1), place, corner)
  }
}

proof fn side_goes_round(from: Point, to: Point, place: Place, corner: Point) {
  require is_in_cell(place, corner) and not cuts(from, to, corner)
  claim (is_due_east(from, to, place) != is_due_east(from, to, place_of(corner)))
    == (is_in_strip(from, place, corner) != is_in_strip(to, place, corner))

  compares_rows(from, place, corner)
  compares_rows(to, place, corner)

  // The line goes by the place on the same side as it goes by the corner.
  keeps_to_one_side(from, to, place, corner)
  keeps_to_one_side(from, to, place_of(corner), corner)
  ends_on_that_side(from, to, corner)
}

proof fn compares_rows(point: Point, place: Place, corner: Point) {
  require is_in_cell(place, corner)
  claim if point.y <= corner.y { point.y * place.scale <= place.y }
  claim if point.y >= corner.y + spot_spacing { point.y * place.scale > place.y }
}

// How far east of a square's middle a line goes by, multiplied by how far south that line goes.
spec fn offset(from: Point, to: Point, corner: Point) -> Int {
  half = spot_spacing / 2
  (to.x - from.x) * (corner.y + half - from.y) - (to.y - from.y) * (corner.x + half - from.x)
}

// Of a line that's level with a square somewhere and doesn't cut it, whether it goes by to the
// east.
spec fn goes_east_of(from: Point, to: Point, corner: Point) -> Bool {
  if max(from.x, to.x) <= corner.x { return false }
  if min(from.x, to.x) >= corner.x + spot_spacing { return true }
  (offset(from, to, corner) > 0) == (to.y > from.y)
}

proof fn keeps_to_one_side(from: Point, to: Point, place: Place, corner: Point) {
  spec is_level_with_it = (from.y * place.scale > place.y) != (to.y * place.scale > place.y)

  require is_in_cell(place, corner) and not cuts(from, to, corner)

  claim is_due_east(from, to, place) == (is_level_with_it and goes_east_of(from, to, corner))

  if not is_level_with_it { return }
  compares_rows(from, place, corner)
  compares_rows(to, place, corner)
  (dx, dy, scale) = (to.x - from.x, to.y - from.y, place.scale)
  (east, south) = (place.x - from.x * scale, place.y - from.y * scale)
  turn = dx * south - east * dy
  has_sign(turn, dy)
  if max(from.x, to.x) <= corner.x or min(from.x, to.x) >= corner.x + spot_spacing {
    crosses_between_ends(dx, dy, east, south, scale)
  } else {
    half = spot_spacing / 2
    (x, y) = (place.x - (corner.x + half) * scale, place.y - (corner.y + half) * scale)
    stays_off_line(offset(from, to, corner), dx, dy, x, y, scale)
  }
}

proof fn has_sign(turn: Int, dy: Int) {
  claim (turn * dy > 0) == ((turn > 0 and dy > 0) or (turn < 0 and dy < 0))
}

proof fn crosses_between_ends(dx: Int, dy: Int, east: Int, south: Int, scale: Int) {
  spec turn = dx * south - east * dy

  require scale >= 1 and (0 <= south < dy * scale or dy * scale <= south < 0)

  claim if east < 0 and east < dx * scale {
    if dy > 0 { turn > 0 } else { turn < 0 }
  }

  claim if east >= 0 and east >= dx * scale {
    if dy > 0 { turn <= 0 } else { turn >= 0 }
  }
}

// A place that's `x` and `y` from a square's middle is on the same side of the line as that is.
proof fn stays_off_line(middle: Int, dx: Int, dy: Int, x: Int, y: Int, scale: Int) {
  spec (half, turn) = (spot_spacing / 2, middle * scale + dx * y - dy * x)

  require scale >= 1 and dy != 0 and middle.abs() >= half * (dx.abs() + dy.abs())
  require -half * scale <= x < half * scale and y.abs() <= half * scale

  claim ((turn > 0 and dy > 0) or (turn < 0 and dy < 0)) == ((middle > 0) == (dy > 0))
}

proof fn ends_on_that_side(from: Point, to: Point, corner: Point) {
  require not cuts(from, to, corner)
  claim if corner.y < from.y < corner.y + spot_spacing {
    (from.x > corner.x) == goes_east_of(from, to, corner)
  }

  claim if corner.y < to.y < corner.y + spot_spacing {
    (to.x > corner.x) == goes_east_of(from, to, corner)
  }
}

proof fn finds_spot_beside(boundary: Boundary, place: Place, spot: Spot) {
  require is_in_cell(place, point_of(spot)) and boundary.has_spot_beside(point_of(spot))
  claim any other in 0..spot_count { boundary.has_square(other) and place.is_by_square(other) }

  steps = [-spot_spacing, 0, spot_spacing]
  prove every south in steps {
    every east in steps {
      if boundary.contains(point_of(spot).moved(east, south)) {
        any other in 0..spot_count { boundary.has_square(other) and place.is_by_square(other) }
      }
    }
  } by {
    is_spot_beside(boundary, place, spot, east, south)
  }
}

proof fn is_spot_beside(boundary: Boundary, place: Place, spot: Spot, east: Int, south: Int) {
  spec point = point_of(spot).moved(east, south)

  require is_in_cell(place, point_of(spot)) and boundary.contains(point)
  require east.abs() <= spot_spacing and east % spot_spacing == 0
  require south.abs() <= spot_spacing and south % spot_spacing == 0

  claim any other in 0..spot_count { boundary.has_square(other) and place.is_by_square(other) }

  found = point.y / spot_spacing * columns + point.x / spot_spacing
  prove point_of(found) == point
  prove boundary.has_square(found) and place.is_by_square(found)
}
