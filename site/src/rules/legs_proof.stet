// Why legs.stet's heights hold all along a leg, and not just where it looks.
part of legs

spec fn is_clear_at(
  ground: Ground,
  from: Position,
  to: Position,
  share: Share,
  clearance: Int,
) -> Bool {
  altitude = share.of(from.altitude, to.altitude) / share.whole
  is_clear_around(ground, along(from.point, to.point, share), altitude - clearance)
}

// A point's height doesn't depend on how finely its place is given.
proof fn is_the_same_at_any_scale(ground: Ground, point: Point, place: Place) {
  require place.x == point.x * place.scale and place.y == point.y * place.scale
  claim height(ground, place) == height(ground, place_of(point)) * place.scale * place.scale

  column = min(point.x / spot_spacing, columns - 2)
  row = min(point.y / spot_spacing, rows - 2)
  is_the_same_in_any_cell(ground, column, row, place)
  prove height_in_cell(ground, column, row, place)
    == height_in_cell(ground, column, row, place_of(point)) * place.scale * place.scale
}

proof fn is_highest_at_its_top(ground: Ground, from: Position, to: Position, meters: Int) {
  require from.point == to.point

  spec lowered = max(from.altitude, to.altitude) - meters * decimeters_per_meter
  spec below = height(ground, place_of(from.point))
  claim is_leg_under(ground, from, to, meters) == (lowered * fineness <= below)

  if lowered * fineness <= below {
    prove every share: Share { is_under_at(ground, from, to, share, meters) } by {
      is_the_same_at_any_scale(ground, from.point, along(from.point, to.point, share))
      mul_monotonic(lowered * fineness, below, share.whole * share.whole)
      is_lowered_enough(from, to, share, meters, lowered)
    }
  } else {
    top = Share { part: if to.altitude > from.altitude { 1 } else { 0 }, whole: 1 }
    prove not is_under_at(ground, from, to, top, meters)
  }
}

proof fn is_lowered_enough(from: Position, to: Position, share: Share, meters: Int, limit: Int) {
  require max(from.altitude, to.altitude) - meters * decimeters_per_meter <= limit

  spec lowered = share.of(from.altitude, to.altitude) - meters * decimeters_per_meter * share.whole
  claim lowered * fineness * share.whole <= limit * fineness * share.whole * share.whole
}

// No part of a leg is further above the lowest ground under it than its higher end is.
pub proof fn is_under_what_its_ends_are(
  ground: Ground,
  from: Position,
  to: Position,
  lowest: Int,
  meters: Int,
) {
  require every share: Share {
    is_no_lower(ground, along(from.point, to.point, share), lowest)
  }

  require max(from.altitude, to.altitude) - meters * decimeters_per_meter <= lowest
  claim is_leg_under(ground, from, to, meters)
}

// Where the leg crosses a line of spots, or its end if it doesn't get there.
spec fn GridLeg.station(self, line: Int) -> Int { (line * spot_spacing).clamp(@least(), @most()) }

// The altitude that's so many meters below the leg, multiplied by its length.
spec fn GridLeg.lowered_at(self, at: Int, meters: Int) -> Int {
  @from.altitude * (@end() - at).abs()
    + @to.altitude * (at - @start()).abs()
    - meters * decimeters_per_meter * @length()
}

spec fn GridLeg.is_under_at(self, at: Int, ground: Ground, meters: Int) -> Bool {
  require @least() <= at <= @most()

  @lowered_at(at, meters) * fineness <= height(ground, place_of(@point_at(at))) * @length()
}

proof fn is_over_if_a_station_is(leg: GridLeg, at: Int, ground: Ground, meters: Int) {
  require leg.least() <= at <= leg.most() and not leg.is_under_at(at, ground, meters)
  claim not is_leg_under(ground, leg.from, leg.to, meters)

  share = Share { part: (at - leg.start()).abs(), whole: leg.length() }
  below = height(ground, place_of(leg.point_at(at)))
  is_the_same_at_any_scale(ground, leg.point_at(at), along(leg.from.point, leg.to.point, share))
  prove share.of(leg.from.altitude, leg.to.altitude) - meters * decimeters_per_meter * share.whole
    == leg.lowered_at(at, meters)
  mul_monotonic(below * share.whole + 1, leg.lowered_at(at, meters) * fineness, share.whole)
  prove not is_under_at(ground, leg.from, leg.to, share, meters)
}

proof fn is_highest_at_a_station(leg: GridLeg, ground: Ground, meters: Int) {
  require every line in leg.least() / spot_spacing..leg.most().ceil_div(spot_spacing) + 1 {
    leg.is_under_at(leg.station(line), ground, meters)
  }

  claim is_leg_under(ground, leg.from, leg.to, meters)

  prove every share: Share { is_under_at(ground, leg.from, leg.to, share, meters) } by {
    at = share.of(leg.start(), leg.end())
    lane = min(at / (spot_spacing * share.whole), leg.most().ceil_div(spot_spacing) - 1)
    is_in_its_lane(at, share.whole, leg.least(), leg.most(), lane)
    is_under_between_stations(
      leg,
      lane,
      leg.station(lane),
      leg.station(lane + 1),
      share,
      ground,
      meters,
    )
  }
}

proof fn is_in_its_lane(at: Int, scale: Int, least: Int, most: Int, lane: Int) {
  require scale >= 1 and 0 <= least < most and least * scale <= at <= most * scale
  require lane == min(at / (spot_spacing * scale), most.ceil_div(spot_spacing) - 1)
  claim least / spot_spacing <= lane < most.ceil_div(spot_spacing)
  claim lane * spot_spacing * scale <= at <= (lane + 1) * spot_spacing * scale
}

proof fn is_under_between_stations(
  leg: GridLeg,
  lane: Int,
  near: Int,
  far: Int,
  share: Share,
  ground: Ground,
  meters: Int,
) {
  spec at = share.of(leg.start(), leg.end())

  require leg.least() <= near < far <= leg.most() and near * share.whole <= at <= far * share.whole
  require lane * spot_spacing <= near and far <= (lane + 1) * spot_spacing
  require leg.is_under_at(near, ground, meters) and leg.is_under_at(far, ground, meters)

  claim is_under_at(ground, leg.from, leg.to, share, meters)

  (a, b, place) =
    (leg.point_at(near), leg.point_at(far), along(leg.from.point, leg.to.point, share))
  (done, left) = (at - near * share.whole, far * share.whole - at)
  if leg.is_east_west() {
    is_straight_eastward(ground, lane, a, b, place)
  } else {
    is_straight_southward(ground, lane, a, b, place)
  }

  (near_ground, far_ground) = (height(ground, place_of(a)), height(ground, place_of(b)))
  prove height(ground, place) * (far - near)
    == (near_ground * left + far_ground * done) * share.whole
  lowered =
    share.of(leg.from.altitude, leg.to.altitude) - meters * decimeters_per_meter * share.whole
  is_straight_in_the_air(leg, near, far, share, meters)
  blends_keep_order(
    lowered,
    leg.lowered_at(near, meters),
    leg.lowered_at(far, meters),
    height(ground, place),
    near_ground,
    far_ground,
    left,
    done,
    leg.length(),
    far - near,
    share.whole,
  )
}

proof fn is_straight_in_the_air(leg: GridLeg, near: Int, far: Int, share: Share, meters: Int) {
  require leg.least() <= near < far <= leg.most()

  spec at = share.of(leg.start(), leg.end())
  spec lowered =
    share.of(leg.from.altitude, leg.to.altitude) - meters * decimeters_per_meter * share.whole
  claim lowered * leg.length() * (far - near)
    == leg.lowered_at(near, meters) * (far * share.whole - at)
      + leg.lowered_at(far, meters) * (at - near * share.whole)
}

proof fn is_straight_eastward(ground: Ground, column: Int, a: Point, b: Point, place: Place) {
  require column * spot_spacing <= a.x < b.x <= (column + 1) * spot_spacing and a.y == b.y
  require a.x * place.scale <= place.x <= b.x * place.scale and place.y == a.y * place.scale

  spec done = place.x - a.x * place.scale
  spec left = b.x * place.scale - place.x
  claim height(ground, place) * (b.x - a.x)
    == (height(ground, place_of(a)) * left + height(ground, place_of(b)) * done) * place.scale

  row = min(a.y / spot_spacing, rows - 2)
  is_the_same_in_any_cell(ground, column, row, place)
  is_the_same_in_any_cell(ground, column, row, place_of(a))
  is_the_same_in_any_cell(ground, column, row, place_of(b))
  prove height_in_cell(ground, column, row, place) * (b.x - a.x)
    == (
      height_in_cell(ground, column, row, place_of(a)) * left
        + height_in_cell(ground, column, row, place_of(b)) * done
    ) * place.scale
}

proof fn is_straight_southward(ground: Ground, row: Int, a: Point, b: Point, place: Place) {
  require row * spot_spacing <= a.y < b.y <= (row + 1) * spot_spacing and a.x == b.x
  require a.y * place.scale <= place.y <= b.y * place.scale and place.x == a.x * place.scale

  spec done = place.y - a.y * place.scale
  spec left = b.y * place.scale - place.y
  claim height(ground, place) * (b.y - a.y)
    == (height(ground, place_of(a)) * left + height(ground, place_of(b)) * done) * place.scale

  column = min(a.x / spot_spacing, columns - 2)
  is_the_same_in_any_cell(ground, column, row, place)
  is_the_same_in_any_cell(ground, column, row, place_of(a))
  is_the_same_in_any_cell(ground, column, row, place_of(b))
  prove height_in_cell(ground, column, row, place) * (b.y - a.y)
    == (
      height_in_cell(ground, column, row, place_of(a)) * left
        + height_in_cell(ground, column, row, place_of(b)) * done
    ) * place.scale
}

// One straight line that's under another at both ends is under it in between.
proof fn blends_keep_order(
  air: Int,
  near_air: Int,
  far_air: Int,
  ground: Int,
  near_ground: Int,
  far_ground: Int,
  left: Int,
  done: Int,
  length: Int,
  span: Int,
  scale: Int,
) {
  require left >= 0 and done >= 0 and length >= 1 and span >= 1 and scale >= 1
  require near_air * fineness <= near_ground * length and far_air * fineness <= far_ground * length
  require air * length * span == near_air * left + far_air * done
  require ground * span == (near_ground * left + far_ground * done) * scale
  claim air * fineness * scale <= ground

  mul_monotonic(
    air * length * span * fineness,
    (near_ground * left + far_ground * done) * length,
    scale,
  )
}
