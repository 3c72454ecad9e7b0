import ./fixtures { field_plan, plain_block }
import ./geometry { Point }

fn with_peak_at(x: Int, y: Int, outline: Rectangle) -> Layout {
  ground = Ground.shaped(point => if point == Point { x, y } { 700 } else { 100 })
  lay_out(Plan { ..field_plan(), ground, blocks: [Block { ..plain_block, outline }] })[0]
}

fn highest_with_peak_at(x: Int, y: Int, outline: Rectangle) -> Int {
  with_peak_at(x, y, outline).highest_ground
}

test "a peak counts as a block's highest ground anywhere in it, up to its edges and corners" {
  expect highest_with_peak_at(each(300, 510, 700), each(400, 560, 700), plain_block.outline) == 700
}

test "a peak that's just outside counts only if its slope reaches into the block" {
  wider = Rectangle { west: 299, north: 399, east: 701, south: 701 }
  for (x, y) in [(290, 500), (710, 500), (500, 390), (500, 710)] {
    expect highest_with_peak_at(x, y, plain_block.outline) == 100
    expect highest_with_peak_at(x, y, wider) == 700
  }
}

test "a peak takes from the clearance if its slope comes within 20 m of any side" {
  wider = Rectangle { west: 299, north: 399, east: 701, south: 701 }
  for (x, y) in [(270, 500), (730, 500), (500, 370), (500, 730)] {
    expect with_peak_at(x, y, plain_block.outline).clearance == 1000
    expect with_peak_at(x, y, wider).clearance == 400
  }
}

// Its photographs are 5 m apart, and its passes 15 m.
fn block_of(id: Int, photos_a_pass: Int, passes: Int) -> Block {
  outline = Rectangle { west: 0, north: 0, east: (photos_a_pass - 1) * 5, south: (passes - 1) * 15 }
  Block { id, outline, height: 100, forward_overlap: 95, side_overlap: 90 }
}

fn photo_counts(blocks: List<Block>) -> List<Int> {
  lay_out(Plan { ..field_plan(), blocks }).map(layout => layout.photo_count())
}

test "a plan of exactly 10,000 photographs keeps its last block, and one of 10,001 doesn't" {
  expect photo_counts([block_of(0, 200, 50)]) == [10_000]
  expect photo_counts([block_of(0, 199, 50), block_of(1, 10, 5)]) == [9950, 50]
  expect photo_counts([block_of(0, 199, 50), block_of(1, 17, 3)]) == [9950, 0]
}

test "a block that's left out takes none of the room for those after it" {
  expect photo_counts([block_of(0, 199, 50), block_of(1, 17, 3), block_of(2, 10, 5)])
    == [9950, 0, 50]
}

test "a following pass can have a photograph at every meter across the site" {
  outline = Rectangle { west: 0, north: 0, east: 1600, south: 20 }
  block = Block { id: 0, outline, height: 30, forward_overlap: 95, follows_ground: true }
  plan = Plan { ..field_plan(), blocks: [block] }
  pass = lay_out(plan)[0].passes[0]
  expect pass.photos.size == 1601 and plan.conditions().pass_time(pass) == 3200
}
