// How far above the ground the drone is on a leg, which is a straight line that may slope.
import ./geometry { Point, Position, decimeters_per_meter }
import ./ground { Ground, box_of, columns, fineness, rows, spot_spacing, steps_between, stretch_of }
import ./surface {
  Place, Share, along, height, height_in_cell, is_clear_around, is_leg_clear, is_leg_under,
  is_no_lower, is_path_under, is_the_same_in_any_cell, is_under_at, place_of,
}

part legs_proof

// The least decimeters between a leg and any ground within 20 m sideways. It errs on the safe side.
pub fn leg_clearance(from: Position, to: Position, ground: Ground) -> Int {
  claim is_leg_clear(ground, from, to, result)

  steps = steps_between(from.point, to.point)
  var least: Int = from.altitude
  for step in 0..steps {
    invariant every share: Share {
      if step > 0 and share.part * steps <= step * share.whole {
        is_clear_at(ground, from, to, share, least)
      }
    }

    (northwest, southeast) = box_of(from.point, to.point, step, steps)
    (lowest, _) = stretch_of(from.altitude, to.altitude, step, steps)
    least = min(least, lowest - ground.highest_around(northwest, southeast))
  }

  least
}

// The most meters that a path gets above the ground straight below it, rounded up.
pub fn path_height(path: [Position], ground: Ground) -> Int {
  require path.size >= 2
  claim is_path_under(ground, path, result)
  claim if runs_along_grid(path) { not is_path_under(ground, path, result - 1) }
  claim any i in 1..path.size { leg_height(path[i - 1], path[i], ground) == result }

  var greatest = leg_height(path[0], path[1], ground)
  for i in 2..path.size {
    greatest = max(greatest, leg_height(path[i - 1], path[i], ground))
  }

  greatest
}

pub fn is_along_grid(from: Point, to: Point) -> Bool { from.x == to.x or from.y == to.y }

pub spec fn runs_along_grid(path: [Position]) -> Bool {
  every i in 1..path.size { is_along_grid(path[i - 1].point, path[i].point) }
}

// The same for one leg. It errs on the safe side for one that slants across the grid, which has to
// be level or short for that to be by little.
pub fn leg_height(from: Position, to: Position, ground: Ground) -> Int {
  claim is_leg_under(ground, from, to, result)
  claim if is_along_grid(from.point, to.point) {
    not is_leg_under(ground, from, to, result - 1)
  } else {
    (result - 1) * decimeters_per_meter
      < max(from.altitude, to.altitude) - ground.lowest_between(from.point, to.point)
  }

  claim if from.point == to.point {
    result
      == (
        max(from.altitude, to.altitude) * fineness - height(ground, place_of(from.point))
      ).ceil_div(fineness * decimeters_per_meter)
  }

  claim never panics

  top = max(from.altitude, to.altitude)
  if from.point == to.point {
    meters =
      (top * fineness - ground.fine_height_at(from.point)).ceil_div(fineness * decimeters_per_meter)
    proof is_highest_at_its_top(ground, from, to, meters)
    return meters
  }

  if is_along_grid(from.point, to.point) { return GridLeg { from, to }.greatest_height(ground) }
  lowest = ground.lowest_between(from.point, to.point)
  proof is_under_what_its_ends_are(
    ground,
    from,
    to,
    lowest,
    (top - lowest).ceil_div(decimeters_per_meter),
  )
  (top - lowest).ceil_div(decimeters_per_meter)
}

// It runs east–west or north–south, so one coordinate says where on it the drone is.
data GridLeg { from: Position, to: Position }
  where from.point != to.point and is_along_grid(from.point, to.point)

fn GridLeg.is_east_west(self) -> Bool { @from.point.y == @to.point.y }

fn GridLeg.start(self) -> Int {
  if @is_east_west() { @from.point.x } else { @from.point.y }
}

fn GridLeg.end(self) -> Int {
  if @is_east_west() { @to.point.x } else { @to.point.y }
}

fn GridLeg.least(self) -> Int { min(@start(), @end()) }
fn GridLeg.most(self) -> Int { max(@start(), @end()) }
fn GridLeg.length(self) -> Int { @most() - @least() }

fn GridLeg.point_at(self, at: Int) -> Point {
  require @least() <= at <= @most()

  if @is_east_west() { Point { ..@from.point, x: at } } else { Point { ..@from.point, y: at } }
}

// Under it the ground is straight from one line of spots to the next. So it's highest above the
// ground at one of those lines, or at an end.
fn GridLeg.greatest_height(self, ground: Ground) -> Int {
  claim is_leg_under(ground, @from, @to, result)
    and not is_leg_under(ground, @from, @to, result - 1)
  claim never panics

  var greatest = @height_at(@least(), ground)
  for line in @least() / spot_spacing + 1..@most().ceil_div(spot_spacing) + 1 {
    invariant every done in @least() / spot_spacing..line {
      @is_under_at(@station(done), ground, greatest)
    }

    greatest = max(greatest, @height_at(min(line * spot_spacing, @most()), ground))
  }

  proof is_highest_at_a_station(self, ground, greatest)
  greatest
}

// It's in meters, rounded up.
fn GridLeg.height_at(self, at: Int, ground: Ground) -> Int {
  require @least() <= at <= @most()
  claim @is_under_at(at, ground, result) and not is_leg_under(ground, @from, @to, result - 1)
  claim never panics

  altitude = @from.altitude * (@end() - at).abs() + @to.altitude * (at - @start()).abs()
  drop = altitude * fineness - ground.fine_height_at(@point_at(at)) * @length()
  meters = drop.ceil_div(@length() * fineness * decimeters_per_meter)
  proof is_over_if_a_station_is(self, at, ground, meters - 1)
  meters
}
