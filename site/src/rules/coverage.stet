// Counting the photographs that each spot appears in.
import ./camera { Camera, Photo, appears_in }
import ./geometry { Point, Position }
import ./ground { Ground, Spot, columns, point_of, rows, spot_count, spot_spacing }
import ./sight { is_ever_buried, is_hidden, is_steep, steep_lines_are_open }

// The rule itself: a spot is judged where it really is, at its own ground height.
pub spec fn appearances(spot: Spot, photos: [Photo], camera: Camera, ground: Ground) -> Int {
  photos.count(photo => appears(spot, photo, camera, ground))
}

spec fn appears(spot: Spot, photo: Photo, camera: Camera, ground: Ground) -> Bool {
  claim result
    == (camera.frames(photo, ground.position_of(spot))
      and not is_ever_buried(ground, point_of(spot), photo.position))

  appears_in(photo, point_of(spot), camera, ground)
}

// How many photographs each spot appears in.
pub fn count_appearances(photos: [Photo], camera: Camera, ground: Ground) -> List<Int> {
  claim result.size == spot_count
  claim every spot in 0..spot_count { result[spot] == appearances(spot, photos, camera, ground) }

  var counts = List.filled(spot_count, 0)
  for photo in photos { add_photo(edit counts, photo, camera, ground) }
  counts
}

// Only the spots that the photograph would reach on the lowest possible ground need to be tried.
fn add_photo(edit counts: List<Int>, photo: Photo, camera: Camera, ground: Ground) {
  require counts.size == spot_count
  claim counts.size == spot_count
  claim is_added_before(spot_count, counts, old counts, photo, camera, ground)

  (east_side, south_side) = camera.sides(photo.heading)
  Position { point, altitude } = photo.position
  (first_column, end_column) = spots_within(point.x, camera.reach(east_side, altitude), columns)
  (first_row, end_row) = spots_within(point.y, camera.reach(south_side, altitude), rows)
  prove every spot in 0..spot_count {
    if appears(spot, photo, camera, ground) {
      first_column <= spot % columns < end_column and first_row <= spot / columns < end_row
    }
  } by {
    within_lowest_reach(camera, photo, ground.position_of(spot))
  }

  for row in first_row..end_row {
    // The rows above this one are done.
    invariant is_added_before(row * columns, counts, old counts, photo, camera, ground)

    for column in first_column..end_column {
      // Spots are visited in the order of their numbers, so all the earlier ones are done.
      invariant is_added_before(row * columns + column, counts, old counts, photo, camera, ground)

      spot = row * columns + column

      // This is `point_of(spot)` without its divisions, which can take most of the time here.
      spot_point = Point { x: column * spot_spacing, y: row * spot_spacing }
      target = Position { point: spot_point, altitude: ground.heights[spot] }
      if not camera.frames(photo, target) { continue }
      proof steep_lines_are_open(ground, spot, photo.position)
      if is_steep(ground, target, photo.position)
          or not is_hidden(ground, spot_point, photo.position) {
        counts[spot] += 1
      }
    }
  }
}

// The photograph has been counted for each spot before `end` that it shows, and for no others.
spec fn is_added_before(
  end: Int,
  now: [Int],
  before: [Int],
  photo: Photo,
  camera: Camera,
  ground: Ground,
) -> Bool {
  now.size == spot_count and before.size == spot_count and every spot in 0..spot_count {
    now[spot]
      == before[spot] + if spot < end and appears(spot, photo, camera, ground) { 1 } else { 0 }
  }
}

proof fn within_lowest_reach(camera: Camera, photo: Photo, target: Position) {
  sides = camera.sides(photo.heading)
  center = photo.position
  claim if camera.frames(photo, target) {
    (target.point.x - center.point.x).abs() <= camera.reach(sides.0, center.altitude)
      and (target.point.y - center.point.y).abs() <= camera.reach(sides.1, center.altitude)
  }
}

// The range of the columns or rows, out of `count`, that are within `reach` meters of `center`.
fn spots_within(center: Int, reach: Int, count: Int) -> (Int, Int) {
  (max(center - reach, 0) / spot_spacing, min((center + reach) / spot_spacing + 1, count))
}

// The harm to rule out is a hill that's called covered, and turns out to be missing from the
// photographs. Ground that's as high as a camera, or higher, is never counted as seen by it.
pub proof fn summits_are_not_seen_from_below(
  spot: Spot,
  photos: [Photo],
  camera: Camera,
  ground: Ground,
) {
  require every photo in photos { photo.position.altitude <= ground.heights[spot] }
  claim appearances(spot, photos, camera, ground) == 0
}
