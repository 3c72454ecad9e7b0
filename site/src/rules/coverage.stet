// Counting the photographs that each spot appears in, and finding the squares that are held whole.
import ./camera { Camera, Photo, appears_in }
import ./geometry { Point, Position }
import ./ground { Ground, Spot, columns, point_of, rows, spot_count, spot_spacing }
import ./sight { is_ever_buried, is_hidden, is_steep, steep_lines_are_open }
import ./square_proof { frames_between_corners }
import ./surface { Place }

// The rule itself: a spot is judged where it really is, at its own ground height.
pub spec fn appearances(spot: Spot, photos: [Photo], camera: Camera, ground: Ground) -> Int {
  photos.count(photo => appears(spot, photo, camera, ground))
}

spec fn appears(spot: Spot, photo: Photo, camera: Camera, ground: Ground) -> Bool {
  claim result
    == (camera.frames(photo, ground.position_of(spot))
      and not is_ever_buried(ground, point_of(spot), photo.position))

  appears_in(photo, point_of(spot), camera, ground)
}

// A spot's square has the spot at its northwest corner. One photograph has to show all its corners.
pub spec fn is_held_whole(spot: Spot, photos: [Photo], camera: Camera, ground: Ground) -> Bool {
  any photo in photos { holds_square(spot, photo, camera, ground) }
}

spec fn holds_square(spot: Spot, photo: Photo, camera: Camera, ground: Ground) -> Bool {
  spot % columns < columns - 1
    and spot + columns + 1 < spot_count
    and appears(spot, photo, camera, ground)
    and appears(spot + 1, photo, camera, ground)
    and appears(spot + columns, photo, camera, ground)
    and appears(spot + columns + 1, photo, camera, ground)
}

// For each spot, how many photographs it appears in, and whether any of them holds its square.
pub data Coverage { counts: List<Int>, is_whole: List<Bool> }

pub fn Coverage.of(photos: [Photo], camera: Camera, ground: Ground) -> Coverage {
  claim result.counts.size == spot_count and result.is_whole.size == spot_count
  claim every spot in 0..spot_count {
    result.counts[spot] == appearances(spot, photos, camera, ground)
  }

  claim every spot in 0..spot_count {
    result.is_whole[spot] == is_held_whole(spot, photos, camera, ground)
  }

  var counts = List.filled(spot_count, 0), is_whole = List.filled(spot_count, false)
  var latest = List.filled(spot_count, -1)
  for number, photo in photos {
    add_photo(edit counts, edit is_whole, edit latest, number, photo, camera, ground)
  }

  Coverage { counts, is_whole }
}

// `latest` has the number of the last photograph to show each spot, so that the four squares which
// share a corner needn't each follow its line of sight.
fn add_photo(
  edit counts: List<Int>,
  edit is_whole: List<Bool>,
  edit latest: List<Int>,
  number: Int,
  photo: Photo,
  camera: Camera,
  ground: Ground,
) {
  require counts.size == spot_count and is_whole.size == spot_count and latest.size == spot_count
  proved require every spot in 0..spot_count { latest[spot] < number }
  claim is_added_before(spot_count, counts, old counts, photo, camera, ground)
  claim is_held_before(spot_count, is_whole, old is_whole, photo, camera, ground)
  claim is_noted_before(spot_count, latest, number, photo, camera, ground)

  // Only the spots that the photograph would reach on the lowest possible ground need to be tried.
  (east_side, south_side) = camera.sides(photo.heading)
  Position { point, altitude } = photo.position
  (first_column, end_column) = spots_within(point.x, camera.reach(east_side, altitude), columns)
  (first_row, end_row) = spots_within(point.y, camera.reach(south_side, altitude), rows)
  prove every spot in 0..spot_count {
    if appears(spot, photo, camera, ground) {
      first_column <= spot % columns < end_column and first_row <= spot / columns < end_row
    }
  } by {
    within_lowest_reach(camera, photo, ground.position_of(spot))
  }

  for row in first_row..end_row {
    // The rows above this one are done.
    invariant is_added_before(row * columns, counts, old counts, photo, camera, ground)
    invariant is_held_before(row * columns, is_whole, old is_whole, photo, camera, ground)
    invariant is_noted_before(row * columns, latest, number, photo, camera, ground)

    for column in first_column..end_column {
      // Spots are visited in the order of their numbers, so all the earlier ones are done.
      invariant is_added_before(row * columns + column, counts, old counts, photo, camera, ground)
      invariant is_held_before(
        row * columns + column,
        is_whole,
        old is_whole,
        photo,
        camera,
        ground,
      )
      invariant is_noted_before(row * columns + column, latest, number, photo, camera, ground)

      spot = row * columns + column

      // This is `point_of(spot)` without its divisions, which can take most of the time here.
      spot_point = Point { x: column * spot_spacing, y: row * spot_spacing }
      target = Position { point: spot_point, altitude: ground.heights[spot] }
      if not camera.frames(photo, target) { continue }
      proof steep_lines_are_open(ground, spot, photo.position)
      if is_steep(ground, target, photo.position)
          or not is_hidden(ground, spot_point, photo.position) {
        counts[spot] += 1
        latest[spot] = number

        // This spot is the last corner to be visited of the square to its northwest.
        square = spot - columns - 1
        if row > 0 and column > 0 and not is_whole[square] {
          is_whole[square] = latest[square] == number
            and latest[square + 1] == number
            and latest[square + columns] == number
        }
      }
    }
  }
}

// The photograph has been counted for each spot before `end` that it shows, and for no others.
spec fn is_added_before(
  end: Int,
  now: [Int],
  before: [Int],
  photo: Photo,
  camera: Camera,
  ground: Ground,
) -> Bool {
  now.size == spot_count and before.size == spot_count and every spot in 0..spot_count {
    now[spot]
      == before[spot] + if spot < end and appears(spot, photo, camera, ground) { 1 } else { 0 }
  }
}

// The same for each square that it holds, and whose corners are all before `end`.
spec fn is_held_before(
  end: Int,
  now: [Bool],
  before: [Bool],
  photo: Photo,
  camera: Camera,
  ground: Ground,
) -> Bool {
  now.size == spot_count and before.size == spot_count and every spot in 0..spot_count {
    now[spot]
      == (before[spot] or (spot + columns + 1 < end and holds_square(spot, photo, camera, ground)))
  }
}

// Each spot before `end` that it shows has its number, and the others have earlier ones.
spec fn is_noted_before(
  end: Int,
  latest: [Int],
  number: Int,
  photo: Photo,
  camera: Camera,
  ground: Ground,
) -> Bool {
  latest.size == spot_count and every spot in 0..spot_count {
    if spot < end and appears(spot, photo, camera, ground) {
      latest[spot] == number
    } else {
      latest[spot] < number
    }
  }
}

proof fn within_lowest_reach(camera: Camera, photo: Photo, target: Position) {
  sides = camera.sides(photo.heading)
  center = photo.position
  claim if camera.frames(photo, target) {
    (target.point.x - center.point.x).abs() <= camera.reach(sides.0, center.altitude)
      and (target.point.y - center.point.y).abs() <= camera.reach(sides.1, center.altitude)
  }
}

// The range of the columns or rows, out of `count`, that are within `reach` meters of `center`.
fn spots_within(center: Int, reach: Int, count: Int) -> (Int, Int) {
  (max(center - reach, 0) / spot_spacing, min((center + reach) / spot_spacing + 1, count))
}

// The harm to rule out is a hill that's called covered, and turns out to be missing from the
// photographs. Ground that's as high as a camera, or higher, is never counted as seen by it.
pub proof fn summits_are_not_seen_from_below(
  spot: Spot,
  photos: [Photo],
  camera: Camera,
  ground: Ground,
) {
  require every photo in photos { photo.position.altitude <= ground.heights[spot] }
  claim appearances(spot, photos, camera, ground) == 0
}

// There's no hole in a square that's held whole.
pub proof fn whole_squares_have_no_holes(
  spot: Spot,
  place: Place,
  photos: [Photo],
  camera: Camera,
  ground: Ground,
) {
  require is_held_whole(spot, photos, camera, ground) and place.is_in_square(spot)
  claim any photo in photos { camera.frames_place(photo, place, ground) }

  prove every photo in photos {
    if holds_square(spot, photo, camera, ground) { camera.frames_place(photo, place, ground) }
  } by {
    if holds_square(spot, photo, camera, ground) {
      frames_between_corners(camera, photo, ground, spot, place)
    }
  }
}
