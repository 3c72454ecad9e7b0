import ./boundary { Boundary }
import ./examples
import ./fixtures { field_plan, ramp_plan, plain_block, plateau_plan }
import ./plan { Marker }
import ./problems { problems_of }
import ./rectangle { Rectangle }

fn mended(plan: Plan) -> Plan { with_more_overlap(plan) else panic("it can be mended") }

test "more overlap covers a plateau, and nothing else about the plan changes" {
  plan = mended(plateau_plan())
  expect Survey.of(plan).gaps.is_empty()
  expect Plan { ..plan, blocks: [plain_block] } == plateau_plan()
  expect Block { ..plan.blocks[0], forward_overlap: 50, side_overlap: 33 } == plain_block
}

test "a following block is mended by its overlap alone, even if it's no higher than a hill in it" {
  plan = Plan { ..ramp_plan(), required_photos: 12 }
  expect not Survey.of(plan).gaps.is_empty()
  denser = mended(plan)
  expect Survey.of(denser).gaps.is_empty() and Plan { ..denser, blocks: plan.blocks } == plan
  expect Block { ..denser.blocks[0], forward_overlap: 70, side_overlap: 60 } == plan.blocks[0]
}

test "a block that has no gaps is left alone" {
  outline = Rectangle { west: 0, north: 0, east: 100, south: 100 }
  far = Block { ..plain_block, id: 1, outline }
  expect mended(Plan { ..plateau_plan(), blocks: [plain_block, far] }).blocks[1] == far
}

test "overlap is no help where nothing is missed, or where no block reaches" {
  expect with_more_overlap(field_plan()) is none
  boundary = Boundary.through([(1000, 100), (1200, 100), (1200, 300)])
  expect with_more_overlap(Plan { ..field_plan(), boundary }) is none
}

test "the example valley has gaps, and is ready once they're closed" {
  expect not Survey.of(examples.valley()).gaps.is_empty()
  plan = mended(examples.valley())
  expect problems_of(plan, Survey.of(plan)) == []
}

test "a marker that's missed is reason enough, even just outside the block" {
  // It's 20 m past the ends of the passes, and in line with one, so only that one's last photograph
  // shows it.
  marker = Marker { number: 1, point: Point { x: 720, y: 500 } }
  plan = Plan { ..field_plan(), markers: [marker] }
  expect Survey.of(plan).gaps.is_empty() and Survey.of(plan).sightings[0].photo_count == 1
  expect Survey.of(mended(plan)).sightings[0].photo_count >= 2
}

test "closing one block's gaps never crowds another out of the plan" {
  set_time_limit(2m)

  // This one has 9,960 photographs, which leaves room for 40.
  outline = Rectangle { west: 900, north: 0, east: 1148, south: 117 }
  crowded = Block { id: 1, outline, height: 20, forward_overlap: 95, side_overlap: 90 }
  full = Plan { ..plateau_plan(), blocks: [plain_block, crowded] }
  expect Survey.of(full).photos.size == 36 + 9960
  plan = with_more_overlap(full) else full
  expect Survey.of(plan).layouts.all(layout => layout.grid is not none)
}

test "closing gaps never trades a block that's flown for one that was left out" {
  set_time_limit(2m)
  outline = Rectangle { west: 900, north: 0, east: 1148, south: 117 }
  crowded = Block { id: 1, outline, height: 20, forward_overlap: 95, side_overlap: 90 }
  waiting = Block { ..plain_block, id: 2 }
  full = Plan { ..plateau_plan(), blocks: [plain_block, crowded, waiting] }
  expect Survey.of(full).layouts.map(layout => layout.photo_count()) == [36, 9960, 0]
  plan = with_more_overlap(full) else full
  expect Survey.of(plan).layouts[1].photo_count() == 9960
}
