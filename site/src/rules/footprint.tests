import ./fixtures { eastward, field_plan, ramp_plan, place, plain_camera }
import ./layout { lay_out }

fn corners(outline: [Point]) -> List<(Int, Int)> {
  [0, 6, 12, 18].map(index => (Int(outline[index].x), Int(outline[index].y)))
}

test "a footprint on flat ground is a rectangle, which is smaller the higher the ground" {
  low = footprint(eastward, plain_camera, Ground.flat(0))
  expect corners(low) == [(450, 425), (550, 425), (550, 575), (450, 575)]
  high = footprint(eastward, plain_camera, Ground.flat(600))
  expect corners(high) == [(480, 470), (520, 470), (520, 530), (480, 530)]
}

test "only the side that's over high ground is drawn in" {
  step = Ground.shaped(point => if point.x > 500 { 600 } else { 0 })
  expect corners(footprint(eastward, plain_camera, step))
    == [(450, 425), (520, 470), (520, 530), (450, 575)]
}

test "a camera that's under the ground has no footprint" {
  expect footprint(eastward, plain_camera, Ground.flat(2000))
    .all(it => it == Point { x: 500, y: 500 })
}

test "tiles are every second photograph where they overlap by half" {
  tiles = tiling_photos(lay_out(field_plan())[0], plain_camera)
  expect tiles.map(it => Int(it.position.point.x))
    == [300, 400, 500, 600, 700, 300, 400, 500, 600, 700]
  expect tiles[5].position == place(300, 600, 110)
}

test "a following block's tiles are at their true heights" {
  tiles = tiling_photos(lay_out(ramp_plan())[0], ramp_plan().camera)
  expect tiles.map(it => it.position)
    == [place(300, 400, 100), place(420, 400, 110), place(540, 400, 170), place(660, 400, 200)]
}
