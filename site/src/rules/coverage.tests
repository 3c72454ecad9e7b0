import ./fixtures { place, plain_camera }
import ./ground { spot_nearest }

const eastward = Photo { position: place(500, 500, 100), heading: :east_west }

fn count_at(counts: [Int], x: Int, y: Int) -> Int { counts[spot_nearest(Point { x, y })] }

test "one photograph of flat ground holds 11 by 15 spots" {
  counts = count_appearances([eastward], plain_camera, Ground.flat(0))
  expect counts.sum() == 11 * 15
}

test "on a plateau halfway up, it holds only 5 by 7" {
  counts = count_appearances([eastward], plain_camera, Ground.flat(500))
  expect counts.sum() == 5 * 7
}

test "a spot is judged at its own height, and not at the height under the camera" {
  ground = Ground.shaped(point => if point == Point { x: 540, y: 500 } { 300 } else { 0 })
  counts = count_appearances([eastward, eastward], plain_camera, ground)
  expect count_at(counts, 540, 500) == 0
  expect count_at(counts, 540, 520) == 2
}

test "a spot that's in the frame but behind a ridge isn't counted" {
  ridge = Ground.shaped(point => if point.x == 530 { 300 } else { 0 })
  counts = count_appearances([eastward], plain_camera, ridge)
  expect count_at(counts, 540, 500) == 0
  expect count_at(counts, 460, 500) == 1
}

test "a photograph at a corner doesn't spill onto the other side of the site" {
  corner = Photo { position: place(1600, 0, 100), heading: :east_west }
  expect count_appearances([corner], plain_camera, Ground.flat(0)).sum() == 6 * 8
}
