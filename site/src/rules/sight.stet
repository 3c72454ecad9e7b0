// Whether a hill is in the way. A line of sight is followed from cell to cell, and is compared with
// the ground all the way across each one, so there's no crest that it can step over.
import ./geometry { East, Point, Position }
import ./ground { Ground, Spot, columns, fineness, point_of, rows, spot_spacing, steps_within }
import ./parabola { Fraction, Length, Parabola }
import ./surface { Place, Share, along, height, height_in_cell, place_of, spot_height }

part sight_proof

// The rule itself: somewhere between a point on the ground and a camera, the straight line that
// joins them is under the ground.
pub spec fn is_ever_buried(ground: Ground, target: Point, camera: Position) -> Bool {
  opaque

  any share: Share { is_buried(ground, target, camera, share) }
}

spec fn is_buried(ground: Ground, target: Point, camera: Position, share: Share) -> Bool {
  opaque

  line = share.of(height(ground, place_of(target)), camera.altitude * fineness)
  height(ground, along(target, camera.point, share)) > line * share.whole
}

// Distance along a line is counted in ticks, which are so short that it crosses from one cell to
// the next only at a whole tick. That keeps all the arithmetic exact.
type Tick = Int where 0 <= it <= 1_600_000

// A column or a row of cells.
type Lane = Int where 0 <= it < columns - 1

// How one of a line's coordinates changes. It takes `pace` ticks to go a meter in its `direction`.
data Axis { start: East, direction: Int where -1 <= it <= 1, pace: Int where 1 <= it <= 1600 }

fn Axis.first_lane(self, lanes: Int) -> Lane {
  if @direction < 0 { (@start - 1) / spot_spacing } else { min(@start / spot_spacing, lanes - 1) }
}

// The ticks that it takes to cross a lane.
fn Axis.width(self) -> Length { spot_spacing * @pace }

// How far the line is from a lane's west or north edge, out of `width()`.
fn Axis.offset(self, lane: Lane, tick: Tick) -> Int {
  (@start - lane * spot_spacing) * @pace + @direction * tick
}

// The tick at which the line leaves a lane, or `end` if that's sooner.
fn Axis.exit(self, lane: Lane, end: Tick) -> Tick {
  if @direction > 0 { return min(@width() - @offset(lane, 0), end) }
  if @direction < 0 { min(@offset(lane, 0), end) } else { end }
}

// Its altitudes are in hundredths of a decimeter.
data Sight {
  east: Axis,
  south: Axis,
  end: Tick,
  base: Int where 0 <= it <= 300_000,
  rise: Int where -300_000 <= it <= 1_000_000,
}

fn Sight.of(ground: Ground, target: Point, camera: Position) -> Sight {
  claim result.joins(ground, target, camera)
  claim if result.east.direction == 0 { result.end <= 1600 }

  (east, south) = (camera.point.x - target.x, camera.point.y - target.y)
  (east_pace, south_pace) = (max(south.abs(), 1), max(east.abs(), 1))
  base = ground.fine_height_at(target)
  Sight {
    east: Axis { start: target.x, direction: east.clamp(-1, 1), pace: east_pace },
    south: Axis { start: target.y, direction: south.clamp(-1, 1), pace: south_pace },
    end: east_pace * south_pace,
    base,
    rise: camera.altitude * fineness - base,
  }
}

// The line's altitude at a tick, multiplied by `end`.
fn Sight.altitude_at(self, tick: Tick) -> Int { @base * @end + @rise * tick }

// How far the ground in a cell is above the line, at each tick after the one where it enters.
fn Sight.overhang(self, ground: Ground, column: Lane, row: Lane, entry: Tick) -> Parabola {
  proved require row < rows - 1 and @east.is_in(column, entry) and @south.is_in(row, entry)
  claim @has_overhang(result, ground, column, row, entry)
  claim never panics

  corner = row * columns + column
  (northwest, northeast) = (ground.heights[corner], ground.heights[corner + 1])
  (southwest, southeast) = (ground.heights[corner + columns], ground.heights[corner + columns + 1])
  (east, south) = (@east.offset(column, entry), @south.offset(row, entry))
  (west, north) = (@east.width() - east, @south.width() - south)
  (north_edge, south_edge) =
    (northwest * west + northeast * east, southwest * west + southeast * east)
  eastward = (northeast - northwest) * north + (southeast - southwest) * south
  proof is_bounded(northwest, northeast, west, east, 3000)
  proof is_bounded(north_edge, south_edge, north, south, 48_000_000)
  proof is_bounded(northeast - northwest, southeast - southwest, north, south, 3000)
  Parabola {
    start: north_edge * north + south_edge * south - @altitude_at(entry),
    slope: eastward * @east.direction + (south_edge - north_edge) * @south.direction - @rise,
    bend: (northwest - northeast - southwest + southeast) * @east.direction * @south.direction,
  }
}

// Whether any ground is above the straight line from a point on the ground to a camera.
pub fn is_hidden(ground: Ground, target: Point, camera: Position) -> Bool {
  claim result == is_ever_buried(ground, target, camera)
  claim never panics
  claim terminates

  sight = Sight.of(ground, target, camera)
  var column = sight.east.first_lane(columns - 1), row = sight.south.first_lane(rows - 1)
  var entry: Tick = 0
  while sight.rise < 0 or sight.altitude_at(entry) < ground.highest * fineness * sight.end {
    invariant 0 <= column < columns - 1 and 0 <= row < rows - 1 and entry < sight.end
    invariant sight.east.is_crossing(column, entry) and sight.south.is_crossing(row, entry)
    invariant entry == 0 or is_open_until(entry, sight, ground, target, camera)

    column_exit = sight.east.exit(column, sight.end)
    row_exit = sight.south.exit(row, sight.end)
    exit = min(column_exit, row_exit)
    overhang = sight.overhang(ground, column, row, entry)
    proof crosses_cell(sight, ground, target, camera, column, row, entry, exit, overhang)
    if overhang.is_ever_positive(exit - entry) { return true }
    if exit == sight.end { return false }
    if exit == column_exit { column += sight.east.direction }
    if exit == row_exit { row += sight.south.direction }
    entry = exit
  }

  // From here on, the line is above the highest hill.
  proof clears_every_hill(sight, ground, target, camera, entry)
  false
}

// Whether the line from a spot to a camera is as steep as the steepest slope, and so can't meet the
// ground. Nearly all of them are, and this is much quicker than following one.
pub fn is_steep(ground: Ground, spot: Position, camera: Position) -> Bool {
  run = (camera.point.x - spot.point.x).abs() + (camera.point.y - spot.point.y).abs()
  (camera.altitude - spot.altitude) * spot_spacing >= ground.steepest_step * run
}
