import ./fixtures { place, plain_camera }

// Its photographs are 100 m by 150 m, so they may be 25 m apart, and its passes 60 m.
const field = Block {
  id: 1,
  outline: Rectangle { west: 100, north: 200, east: 200, south: 320 },
  height: 100,
  forward_overlap: 75,
  side_overlap: 60,
}

fn grid_of(block: Block) -> Grid { block.grid(plain_camera) else panic("it has a grid") }

test "photographs are spaced by the overlap, from edge to edge" {
  expect grid_of(field) == Grid { along: [100, 125, 150, 175, 200], across: [200, 260, 320] }
}

test "where the spacing doesn't come out even, photographs are closer and not farther" {
  turned = Block { ..field, heading: :north_south }
  expect grid_of(turned) == Grid { along: [200, 224, 248, 272, 296, 320], across: [100, 150, 200] }
}

test "passes go back and forth, at the block's height above the launch point" {
  passes = field.passes(grid_of(field), 300, Ground.flat(0))
  expect passes.map(pass => pass.name()) == ["B1", "B2", "B3"]
  expect passes.map(pass => (pass.start(), pass.end())) == [
    (place(100, 200, 130), place(200, 200, 130)),
    (place(200, 260, 130), place(100, 260, 130)),
    (place(100, 320, 130), place(200, 320, 130)),
  ]
}

test "the overlap shrinks as the ground rises, and then turns into a gap" {
  across = grid_of(field).across
  overlaps = [1000, 800, 400, 300].map(drop => overlap_at(plain_camera, 15, across, drop))
  expect overlaps == [60, 50, 0, -34]
}

test "level with the launch point, the overlap is at least what was asked" (
  block: Block,
  camera: Camera,
) {
  grid = block.grid(camera) else return
  drop = block.height * 10
  expect overlap_at(camera, camera.sensor_height, grid.along, drop) >= block.forward_overlap
  expect overlap_at(camera, camera.sensor_width, grid.across, drop) >= block.side_overlap
}

test "a long lens close to the ground has no grid" {
  expect Block { ..field, height: 20 }.grid(Camera { ..plain_camera, focal_length: 100 }) is none
}

test "where photographs aren't evenly spaced, the overlap that's given is the widest gap's" {
  expect stations(0, 100, 40) == [0, 33, 66, 100]
  expect overlap_at(plain_camera, 10, [0, 33, 66, 100], 1000) == 66
}

test "a following block's photographs are in the same places, at its height above their ground" {
  // The ground rises 3 cm in each meter, so it's rounded down at 125 m and 175 m.
  slope = Ground.shaped(point => point.x * 3 / 10)
  following = Block { ..field, follows_ground: true }
  path = following.passes(grid_of(following), 300, slope)[1].path()
  expect path.map(it => it.point)
    == field.passes(grid_of(field), 300, slope)[1].path().map(it => it.point)
  expect path.map(it => Int(it.altitude)) == [1060, 1052, 1045, 1037, 1030]
}
