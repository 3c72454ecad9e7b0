// Laying out every block of a plan, and measuring how the ground under each one treats it.
import ./block { Block, Grid, Pass, overlap_at }
import ./geometry { Altitude }
import ./ground { Height }
import ./plan { Plan }

// The page counts every photograph again at each change, and more than this would make it crawl.
pub const max_photos = 10_000

// A block has no grid, and so no passes, if it would take the plan past `max_photos`.
pub data Layout {
  block: Block,
  grid: Grid?,
  passes: List<Pass>,
  altitude: Altitude,
  highest_ground: Height,
}

pub fn lay_out(plan: Plan) -> List<Layout> {
  claim result.map(layout => layout.block) == plan.blocks

  launch_height = plan.launch_position().altitude
  var layouts = List<Layout>(), room = max_photos
  for block in plan.blocks {
    var grid = block.grid(plan.camera)
    if grid is some(wanted) and wanted.photo_count() > room { grid = none }
    room -= grid?.photo_count() else 0
    layouts.push(Layout {
      block,
      passes: grid.map(it => block.passes(it, launch_height)) else [],
      grid,
      altitude: block.altitude(launch_height),
      highest_ground: highest_under(block, plan),
    })
  }

  layouts
}

fn highest_under(block: Block, plan: Plan) -> Height {
  outline = block.outline
  plan.ground.highest_in_box(outline.point_at(:northwest), outline.point_at(:southeast))
}

// The decimeters between the drone and the highest ground in its block.
pub fn Layout.clearance(self) -> Int { @altitude - @highest_ground }

pub fn Layout.photo_count(self) -> Int { @passes.sum(pass => pass.photos.size) }

// The forward and side overlaps that are left over the block's highest ground, in percent.
pub fn Layout.least_overlaps(self, plan: Plan) -> (Int, Int)? {
  Grid { along, across } = try @grid
  if @clearance() <= 0 { return none }
  (
    overlap_at(plan.camera, plan.camera.sensor_height, along, @clearance()),
    overlap_at(plan.camera, plan.camera.sensor_width, across, @clearance()),
  )
}
