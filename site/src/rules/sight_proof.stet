// Why sight.stet's answers are exactly right.
part of sight

// The axis goes from one coordinate to the other in `end` ticks.
spec fn Axis.joins(self, from: Int, to: Int, end: Int) -> Bool {
  @start == from and (to - from) * @pace == @direction * end
}

spec fn Sight.joins(self, ground: Ground, target: Point, camera: Position) -> Bool {
  @end == @east.pace * @south.pace
    and @east.joins(target.x, camera.point.x, @end)
    and @south.joins(target.y, camera.point.y, @end)
    and @base == height(ground, place_of(target))
    and @rise == camera.altitude * fineness - @base
}

spec fn Axis.exact_offset(self, lane: Int, tick: Int) -> Int {
  (@start - lane * spot_spacing) * @pace + @direction * tick
}

spec fn Axis.is_in(self, lane: Int, tick: Int) -> Bool {
  0 <= @exact_offset(lane, tick) <= spot_spacing * @pace
}

// It's in the lane, and isn't just leaving it.
spec fn Axis.is_crossing(self, lane: Int, tick: Int) -> Bool {
  @is_in(lane, tick) and @is_in(lane, tick + 1)
}

// The heights of a cell's corners.
spec data Cell { northwest: Int, northeast: Int, southwest: Int, southeast: Int }

spec fn Cell.of(ground: Ground, column: Int, row: Int) -> Cell {
  require 0 <= column < columns - 1 and 0 <= row < rows - 1

  Cell {
    northwest: spot_height(ground, column, row),
    northeast: spot_height(ground, column + 1, row),
    southwest: spot_height(ground, column, row + 1),
    southeast: spot_height(ground, column + 1, row + 1),
  }
}

// Each corner is weighted by the area between a place and the opposite corner.
spec fn Cell.blended(self, east: Int, south: Int, width: Int, depth: Int) -> Int {
  (@northwest * (width - east) + @northeast * east) * (depth - south)
    + (@southwest * (width - east) + @southeast * east) * south
}

// How fast `blended` changes for someone who is going `across` to the east and `down` to the south.
spec fn Cell.slope(
  self,
  east: Int,
  south: Int,
  width: Int,
  depth: Int,
  across: Int,
  down: Int,
) -> Int {
  ((@northeast - @northwest) * (depth - south) + (@southeast - @southwest) * south) * across
    + ((@southwest - @northwest) * (width - east) + (@southeast - @northeast) * east) * down
}

spec fn Cell.twist(self) -> Int { @northwest - @northeast - @southwest + @southeast }

// This keeps a parabola's numbers in their ranges.
proof fn is_bounded(a: Int, b: Int, a_weight: Int, b_weight: Int, limit: Int) {
  require a.abs() <= limit and b.abs() <= limit
  require a_weight >= 0 and b_weight >= 0 and a_weight + b_weight <= 16_000
  claim (a * a_weight + b * b_weight).abs() <= limit * 16_000
}

// The parabola is the ground's height less the line's, from `entry` on.
spec fn Sight.has_overhang(
  self,
  curve: Parabola,
  ground: Ground,
  column: Lane,
  row: Lane,
  entry: Int,
) -> Bool {
  require row < rows - 1

  cell = Cell.of(ground, column, row)
  (east, south) = (@east.exact_offset(column, entry), @south.exact_offset(row, entry))
  (width, depth) = (spot_spacing * @east.pace, spot_spacing * @south.pace)
  curve.start == cell.blended(east, south, width, depth) - (@base * @end + @rise * entry)
    and curve.slope
      == cell.slope(east, south, width, depth, @east.direction, @south.direction) - @rise
    and curve.bend == cell.twist() * @east.direction * @south.direction
}

spec fn is_open_until(
  tick: Int,
  sight: Sight,
  ground: Ground,
  target: Point,
  camera: Position,
) -> Bool {
  every share: Share {
    if share.part * sight.end <= tick * share.whole { not is_buried(ground, target, camera, share) }
  }
}

// Across a cell, the line is buried exactly where the overhang is positive.
proof fn crosses_cell(
  sight: Sight,
  ground: Ground,
  target: Point,
  camera: Position,
  column: Lane,
  row: Lane,
  entry: Tick,
  exit: Tick,
  overhang: Parabola,
) {
  require sight.joins(ground, target, camera) and row < rows - 1 and entry <= exit <= sight.end
  require sight.east.is_in(column, entry) and sight.east.is_in(column, exit)
  require sight.south.is_in(row, entry) and sight.south.is_in(row, exit)
  require sight.has_overhang(overhang, ground, column, row, entry)
  require entry == 0 or is_open_until(entry, sight, ground, target, camera)
  claim if any x: Fraction {
    x.over <= (exit - entry) * x.under and overhang.is_positive_at(x)
  } {
    any share: Share { is_buried(ground, target, camera, share) }
  } else {
    is_open_until(exit, sight, ground, target, camera)
  }

  prove every x: Fraction {
    if x.over <= (exit - entry) * x.under and overhang.is_positive_at(x) {
      any share: Share { is_buried(ground, target, camera, share) }
    }
  } by {
    mul_monotonic(exit, sight.end, x.under)
    share = Share { part: entry * x.under + x.over, whole: sight.end * x.under }
    same = Fraction { over: x.over * sight.end, under: x.under * sight.end }
    is_the_same_place(overhang, x, sight.end)
    is_buried_under_overhang(
      sight, ground, target, camera, column, row, entry, exit, overhang, share, same,
    )
  }

  prove every share: Share {
    if entry * share.whole <= share.part * sight.end <= exit * share.whole
        and is_buried(ground, target, camera, share) {
      any x: Fraction {
        x.over <= (exit - entry) * x.under and overhang.is_positive_at(x)
      }
    }
  } by {
    x = Fraction { over: share.part * sight.end - entry * share.whole, under: share.whole }
    is_buried_under_overhang(
      sight, ground, target, camera, column, row, entry, exit, overhang, share, x,
    )
  }
}

proof fn is_the_same_place(curve: Parabola, x: Fraction, factor: Int) {
  require factor >= 1 and curve.is_positive_at(x)
  claim curve.is_positive_at(Fraction { over: x.over * factor, under: x.under * factor })
}

// The share and the fraction name the same place on the line.
proof fn is_buried_under_overhang(
  sight: Sight,
  ground: Ground,
  target: Point,
  camera: Position,
  column: Lane,
  row: Lane,
  entry: Tick,
  exit: Tick,
  overhang: Parabola,
  share: Share,
  x: Fraction,
) {
  require sight.joins(ground, target, camera) and row < rows - 1
  require sight.east.is_in(column, entry) and sight.east.is_in(column, exit)
  require sight.south.is_in(row, entry) and sight.south.is_in(row, exit)
  require sight.has_overhang(overhang, ground, column, row, entry)
  require x.under == share.whole and x.over == share.part * sight.end - entry * share.whole
  require x.over <= (exit - entry) * x.under
  claim is_buried(ground, target, camera, share) == overhang.is_positive_at(x)

  place = along(target, camera.point, share)
  (east, south) = (place.x - column * place.side(), place.y - row * place.side())
  stays_in_lane(sight.east, target.x, camera.point.x, sight.end, column, entry, exit, share, x)
  stays_in_lane(sight.south, target.y, camera.point.y, sight.end, row, entry, exit, share, x)
  surface.is_the_same_in_any_cell(ground, column, row, place)
  line = share.of(sight.base, camera.altitude * fineness)
  prove (sight.base * sight.end + sight.rise * entry) * x.under + sight.rise * x.over
    == line * sight.end
  prove height(ground, place)
    == Cell.of(ground, column, row).blended(east, south, place.side(), place.side())
  prove is_buried(ground, target, camera, share) == (height(ground, place) > line * x.under)
  has_the_same_sign(
    Cell.of(ground, column, row),
    sight,
    overhang,
    x,
    sight.east.exact_offset(column, entry),
    sight.south.exact_offset(row, entry),
    sight.base * sight.end + sight.rise * entry,
    east,
    south,
    line,
  )
}

// This changes units, from ticks at the cell's entry to the share's own at the place.
proof fn has_the_same_sign(
  cell: Cell,
  sight: Sight,
  overhang: Parabola,
  x: Fraction,
  entry_east: Int,
  entry_south: Int,
  entry_line: Int,
  east: Int,
  south: Int,
  line: Int,
) {
  (across, down) = (sight.east.direction, sight.south.direction)
  (width, depth) = (spot_spacing * sight.east.pace, spot_spacing * sight.south.pace)
  side = spot_spacing * x.under

  require sight.end == sight.east.pace * sight.south.pace
  require overhang.start == cell.blended(entry_east, entry_south, width, depth) - entry_line
  require overhang.slope
    == cell.slope(entry_east, entry_south, width, depth, across, down) - sight.rise
  require overhang.bend == cell.twist() * across * down
  require east * sight.east.pace == entry_east * x.under + across * x.over
  require south * sight.south.pace == entry_south * x.under + down * x.over
  require line * sight.end == entry_line * x.under + sight.rise * x.over

  claim overhang.is_positive_at(x) == (cell.blended(east, south, side, side) > line * x.under)

  value = overhang.start * x.under * x.under
    + overhang.slope * x.over * x.under
    + overhang.bend * x.over * x.over
  excess = cell.blended(east, south, side, side) - line * x.under
  prove value == excess * sight.end
}

proof fn stays_in_lane(
  axis: Axis,
  from: Int,
  to: Int,
  end: Int,
  lane: Int,
  entry: Int,
  exit: Int,
  share: Share,
  x: Fraction,
) {
  spec offset = share.of(from, to) - lane * spot_spacing * share.whole

  require axis.joins(from, to, end) and axis.is_in(lane, entry) and axis.is_in(lane, exit)
  require x.under == share.whole and x.over == share.part * end - entry * share.whole
  require x.over <= (exit - entry) * x.under

  claim offset * axis.pace == axis.exact_offset(lane, entry) * x.under + axis.direction * x.over
  claim 0 <= offset <= spot_spacing * share.whole

  (first, last) = (axis.exact_offset(lane, entry), axis.exact_offset(lane, exit))
  prove offset * axis.pace == first * x.under + axis.direction * x.over
  mul_nonnegative(last, x.under)
  prove 0 <= offset * axis.pace <= spot_spacing * share.whole * axis.pace
}

// A line that's rising, and has got as high as the highest hill, meets no more ground.
proof fn clears_every_hill(
  sight: Sight,
  ground: Ground,
  target: Point,
  camera: Position,
  tick: Tick,
) {
  require sight.joins(ground, target, camera) and sight.rise >= 0
  require sight.base * sight.end + sight.rise * tick >= ground.highest * fineness * sight.end
  require tick == 0 or is_open_until(tick, sight, ground, target, camera)
  claim every share: Share { not is_buried(ground, target, camera, share) }

  prove every share: Share {
    if share.part * sight.end >= tick * share.whole { not is_buried(ground, target, camera, share) }
  } by {
    place = along(target, camera.point, share)
    surface.is_under_its_spots(ground, place, 0, 0, columns - 1, rows - 1, ground.highest)
    line = share.of(sight.base, camera.altitude * fineness)
    mul_monotonic(tick * share.whole, share.part * sight.end, sight.rise)
    mul_monotonic(ground.highest * fineness * share.whole, line, share.whole)
    prove height(ground, place) <= ground.highest * place.side() * place.side()
  }
}

// The counting's shortcut never changes an answer.
pub proof fn steep_lines_are_open(ground: Ground, spot: Spot, camera: Position) {
  claim if is_steep(ground, ground.position_of(spot), camera) {
    not is_ever_buried(ground, point_of(spot), camera)
  }

  prove every share: Share {
    if is_steep(ground, ground.position_of(spot), camera) {
      not is_buried(ground, point_of(spot), camera, share)
    }
  } by {
    is_open_if_steep(ground, spot % columns, spot / columns, point_of(spot), camera, share)
  }
}

proof fn is_open_if_steep(
  ground: Ground,
  column: Int,
  row: Int,
  target: Point,
  camera: Position,
  share: Share,
) {
  spec run = (camera.point.x - target.x).abs() + (camera.point.y - target.y).abs()

  require 0 <= column < columns
    and 0 <= row < rows
    and target.x == column * spot_spacing
    and target.y == row * spot_spacing
  require (camera.altitude - spot_height(ground, column, row)) * spot_spacing
    >= ground.steepest_step * run

  claim not is_buried(ground, target, camera, share)

  (base, place) = (spot_height(ground, column, row), along(target, camera.point, share))
  prove height(ground, place_of(target)) == base * fineness
  is_under_cone(ground, column, row, place)
  prove (place.x - column * place.side()).abs() == (camera.point.x - target.x).abs() * share.part
  prove (place.y - row * place.side()).abs() == (camera.point.y - target.y).abs() * share.part
  prove height(ground, place)
    <= (base * place.side() + ground.steepest_step * (run * share.part)) * place.side()
  mul_monotonic(
    ground.steepest_step * run,
    (camera.altitude - base) * spot_spacing,
    share.part * place.side(),
  )
}

// Going east or west and then north or south from a spot, the ground gains at most the steepest
// step for each cell, or part of one.
proof fn is_under_cone(ground: Ground, column: Int, row: Int, place: Place) {
  spec side = place.side()
  spec run = (place.x - column * side).abs() + (place.y - row * side).abs()

  require 0 <= column < columns and 0 <= row < rows

  claim height(ground, place)
    <= (spot_height(ground, column, row) * side + ground.steepest_step * run) * side

  (west, north) = (min(place.x / side, columns - 2), min(place.y / side, rows - 2))
  (east, south) = (place.x - west * side, place.y - north * side)
  distance_is_blended(place.x, side, columns, column)
  distance_is_blended(place.y, side, rows, row)
  (step, base) = (ground.steepest_step, spot_height(ground, column, row))
  (near_x, far_x) = ((west - column).abs(), (west + 1 - column).abs())
  (near_y, far_y) = ((north - row).abs(), (north + 1 - row).abs())
  spots_are_under_cone(ground, column, row, west, north)
  spots_are_under_cone(ground, column, row, west + 1, north)
  spots_are_under_cone(ground, column, row, west, north + 1)
  spots_are_under_cone(ground, column, row, west + 1, north + 1)
  surface.blend_is_at_most(
    spot_height(ground, west, north) - step * (near_x + near_y),
    spot_height(ground, west + 1, north) - step * (far_x + near_y),
    spot_height(ground, west, north + 1) - step * (near_x + far_y),
    spot_height(ground, west + 1, north + 1) - step * (far_x + far_y),
    east,
    south,
    side,
    base,
  )
}

// A place's distance from a line of spots is the blend of its cell's two edges' distances.
proof fn distance_is_blended(at: Int, side: Int, count: Int, line: Int) {
  spec cell = min(at / side, count - 2)
  spec offset = at - cell * side

  require side >= 1 and count >= 2 and 0 <= at <= (count - 1) * side

  claim cell >= 0 and 0 <= offset <= side
  claim (at - line * side).abs()
    == (cell - line).abs() * (side - offset) + (cell + 1 - line).abs() * offset
}

proof fn spots_are_under_cone(ground: Ground, column: Int, row: Int, x: Int, y: Int) {
  spec cells = (x - column).abs() + (y - row).abs()

  require 0 <= column < columns and 0 <= row < rows and 0 <= x < columns and 0 <= y < rows

  claim spot_height(ground, x, y) <= spot_height(ground, column, row) + ground.steepest_step * cells

  decreases cells

  if x != column {
    nearer = if x < column { x + 1 } else { x - 1 }
    spots_are_under_cone(ground, column, row, nearer, y)
  } else if y != row {
    nearer = if y < row { y + 1 } else { y - 1 }
    spots_are_under_cone(ground, column, row, x, nearer)
  }
}
