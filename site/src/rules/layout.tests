import ./fixtures { field_plan, plain_block }
import ./geometry { Point }

fn highest_with_peak_at(x: Int, y: Int, outline: Rectangle) -> Int {
  ground = Ground.shaped(point => if point == Point { x, y } { 700 } else { 100 })
  lay_out(Plan {
    ..field_plan(),
    ground,
    blocks: [Block { ..plain_block, outline }],
  })[0].highest_ground
}

test "a peak counts as a block's highest ground anywhere in it, up to its edges and corners" {
  expect highest_with_peak_at(each(300, 510, 700), each(400, 560, 700), plain_block.outline) == 700
}

test "a peak that's just outside counts only if its slope reaches into the block" {
  wider = Rectangle { west: 299, north: 399, east: 701, south: 701 }
  for (x, y) in [(290, 500), (710, 500), (500, 390), (500, 710)] {
    expect highest_with_peak_at(x, y, plain_block.outline) == 100
    expect highest_with_peak_at(x, y, wider) == 700
  }
}
