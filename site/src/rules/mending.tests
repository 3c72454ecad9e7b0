import ./boundary { Boundary }
import ./examples
import ./fixtures { field_plan, plain_block, plateau_plan }
import ./problems { problems_of }
import ./rectangle { Rectangle }

fn mended(plan: Plan) -> Plan { with_more_overlap(plan) else panic("it can be mended") }

test "more overlap covers a plateau, and nothing else about the plan changes" {
  plan = mended(plateau_plan())
  expect Survey.of(plan).gaps.is_empty()
  expect Plan { ..plan, blocks: [plain_block] } == plateau_plan()
  expect Block { ..plan.blocks[0], forward_overlap: 50, side_overlap: 33 } == plain_block
}

test "a block that has no gaps is left alone" {
  outline = Rectangle { west: 0, north: 0, east: 100, south: 100 }
  far = Block { ..plain_block, id: 1, outline }
  expect mended(Plan { ..plateau_plan(), blocks: [plain_block, far] }).blocks[1] == far
}

test "overlap is no help where nothing is missed, or where no block reaches" {
  expect with_more_overlap(field_plan()) is none
  boundary = Boundary.through([(1000, 100), (1200, 100), (1200, 300)])
  expect with_more_overlap(Plan { ..field_plan(), boundary }) is none
}

test "the example valley has gaps, and is ready once they're closed" {
  expect not Survey.of(examples.valley()).gaps.is_empty()
  plan = mended(examples.valley())
  expect problems_of(plan, Survey.of(plan)) == []
}
