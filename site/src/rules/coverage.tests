import ./fixtures { eastward, place, plain_camera }
import ./ground { spot_nearest }

fn count_at(counts: [Int], x: Int, y: Int) -> Int { counts[spot_nearest(Point { x, y })] }

test "one photograph of flat ground holds 11 by 15 spots" {
  counts = Coverage.of([eastward], plain_camera, Ground.flat(0)).counts
  expect counts.sum() == 11 * 15
}

test "one photograph of a plateau that's halfway up holds only 5 by 7 spots" {
  counts = Coverage.of([eastward], plain_camera, Ground.flat(500)).counts
  expect counts.sum() == 5 * 7
}

test "a spot is judged at its own height, and not at the height under the camera" {
  ground = Ground.shaped(point => if point == Point { x: 540, y: 500 } { 300 } else { 0 })
  counts = Coverage.of([eastward, eastward], plain_camera, ground).counts
  expect count_at(counts, 540, 500) == 0
  expect count_at(counts, 540, 520) == 2
}

test "a spot that's in the frame but behind a ridge isn't counted" {
  ridge = Ground.shaped(point => if point.x == 530 { 300 } else { 0 })
  counts = Coverage.of([eastward], plain_camera, ridge).counts
  expect count_at(counts, 540, 500) == 0
  expect count_at(counts, 460, 500) == 1
}

test "a photograph at a corner doesn't spill onto the other side of the site" {
  corner = Photo { position: place(1600, 0, 100), heading: :east_west }
  expect Coverage.of([corner], plain_camera, Ground.flat(0)).counts.sum() == 6 * 8
}

fn whole_squares(photos: [Photo], ground: Ground) -> List<Point> {
  is_whole = Coverage.of(photos, plain_camera, ground).is_whole
  List
    .filled_by(spot_count, spot => spot)
    .filter(spot => is_whole[spot])
    .map(spot => point_of(spot))
}

test "one photograph of flat ground holds 10 by 14 squares, each southeast of its spot" {
  whole = whole_squares([eastward], Ground.flat(0))
  expect whole.size == 10 * 14
  expect whole.first() == Point { x: 450, y: 430 } and whole.last() == Point { x: 540, y: 560 }
}

test "a square isn't held by two photographs that each show half its corners" {
  next = Photo { ..eastward, position: place(610, 500, 100) }
  expect Coverage.of([eastward, next], plain_camera, Ground.flat(0)).counts.sum() == 22 * 15
  expect not whole_squares([eastward, next], Ground.flat(0)).any(point => point.x == 550)
}

test "one corner that's too high for the frame loses all four of its squares" {
  ground = Ground.shaped(point => if point == Point { x: 530, y: 500 } { 450 } else { 0 })
  whole = whole_squares([eastward], ground)
  expect not whole.has(Point { x: each(520, 530), y: each(490, 500) })
  expect whole.has(Point { x: 510, y: 500 })
}

test "a square isn't held if a corner is in the frame but behind a ridge" {
  ridge = Ground.shaped(point => if point.x == 530 { 300 } else { 0 })
  whole = whole_squares([eastward], ridge)
  expect whole.has(Point { x: 520, y: 500 }) and not whole.has(Point { x: 530, y: 500 })
}

test "squares reach the site's edges, and don't wrap round them" {
  wide = Camera { ..plain_camera, focal_length: 1 }
  photo = Photo { position: place(800, 500, 200), heading: :east_west }
  expect Coverage.of([photo], wide, Ground.flat(0)).is_whole.count(it => it) == 160 * 100
}
