// Laying out every block of a plan, and measuring how the ground under each one treats it.
import ./block { Block, Grid, Pass, is_pass_of, overlap_at }
import ./drone { is_safe_leg, is_safe_pass, safe_clearance }
import ./geometry { Altitude, Point, decimeters_per_meter }
import ./ground { Ground, Height, Spot, point_of }
import ./plan { Plan }
import ./rectangle { Rectangle }
import ./surface { Place, Share, along, is_clear_around, is_line_clear, is_no_higher }

// The page counts every photograph again at each change, and more than this would make it crawl.
pub const max_photos = 10_000

// A block has no grid, and so no passes, if it would take the plan past `max_photos`.
pub data Layout {
  block: Block,
  grid: Grid?,
  passes: List<Pass>,
  altitude: Altitude,
  highest_ground: Height,
  // This takes in the ground beside the block too.
  highest_nearby: Height,
}

// The block is at its height above the launch point, and no ground in it is above `highest_ground`.
// Nor is any within 20 m of it above `highest_nearby`, which is a real spot's height from close by.
pub spec fn is_measured(layout: Layout, plan: Plan) -> Bool {
  layout.altitude == plan.ground.height_at(plan.launch) + layout.block.height * decimeters_per_meter
    and is_ground_under(layout.block.outline, plan.ground, layout.highest_ground)
    and is_clear_all_round(layout.block.outline, plan.ground, layout.highest_nearby)
    and is_found_beside(layout.block.outline, plan.ground, layout.highest_nearby)
}

spec fn is_ground_under(outline: Rectangle, ground: Ground, altitude: Int) -> Bool {
  every place: Place {
    if is_inside(place, outline) { is_no_higher(ground, place, altitude) }
  }
}

spec fn is_clear_all_round(outline: Rectangle, ground: Ground, altitude: Int) -> Bool {
  every place: Place {
    if is_inside(place, outline) { is_clear_around(ground, place, altitude) }
  }
}

spec fn is_found_beside(outline: Rectangle, ground: Ground, altitude: Int) -> Bool {
  any spot: Spot {
    ground.heights[spot] == altitude and outline.is_near(point_of(spot), 29)
  }
}

spec fn is_inside(place: Place, outline: Rectangle) -> Bool {
  outline.west * place.scale <= place.x <= outline.east * place.scale
    and outline.north * place.scale <= place.y <= outline.south * place.scale
}

// There's a pass for each line of the block's grid.
pub spec fn is_mown(layout: Layout) -> Bool {
  grid = layout.grid else return layout.passes.is_empty()
  grid.spans(layout.block)
    and layout.passes.size == grid.across.size
    and every line, pass in layout.passes {
      is_pass_of(pass, layout.block, grid, line, layout.altitude)
    }
}

spec fn photos_in(layouts: [Layout]) -> Int { layouts.sum(layout => photos_on(layout.grid)) }

spec fn photos_on(grid: Grid?) -> Int {
  if grid is some(it) { it.along.size * it.across.size } else { 0 }
}

spec fn grid_within(block: Block, plan: Plan, room: Int) -> Grid? {
  wanted = block.grid(plan.camera)
  if photos_on(wanted) <= room { wanted } else { none }
}

pub fn lay_out(plan: Plan) -> List<Layout> {
  claim result.map(layout => layout.block) == plan.blocks
  claim every layout in result { is_measured(layout, plan) and is_mown(layout) }

  // A block is left out only if it has no grid, or would take the plan past the limit.
  claim photos_in(result) <= max_photos
  claim every i, layout in result {
    layout.grid == grid_within(layout.block, plan, max_photos - photos_in(result[..i]))
  }

  launch_height = plan.launch_position().altitude
  var layouts = List<Layout>(), room = max_photos
  for block in plan.blocks {
    invariant room == max_photos - photos_in(layouts) and room >= 0

    var grid = block.grid(plan.camera)
    if grid is some(wanted) and wanted.photo_count() > room { grid = none }
    room -= grid?.photo_count() else 0
    layouts.push(Layout {
      block,
      passes: grid.map(it => block.passes(it, launch_height)) else [],
      grid,
      altitude: block.altitude(launch_height),
      highest_ground: highest_under(block, plan),
      highest_nearby: highest_near(block, plan),
    })
  }

  layouts
}

fn highest_under(block: Block, plan: Plan) -> Height {
  claim is_ground_under(block.outline, plan.ground, result)

  outline = block.outline
  plan.ground.highest_in_box(outline.point_at(:northwest), outline.point_at(:southeast))
}

fn highest_near(block: Block, plan: Plan) -> Height {
  claim is_clear_all_round(block.outline, plan.ground, result)
  claim is_found_beside(block.outline, plan.ground, result)

  outline = block.outline
  plan.ground.highest_around(outline.point_at(:northwest), outline.point_at(:southeast))
}

// The decimeters between the drone and the highest ground in its block or beside it.
pub fn Layout.clearance(self) -> Int { @altitude - @highest_nearby }

// A block that's said to have its clearance has it all the way along each of its passes.
pub proof fn has_safe_passes(layout: Layout, plan: Plan) {
  require is_measured(layout, plan) and is_mown(layout) and layout.clearance() >= safe_clearance
  claim every pass in layout.passes { is_safe_pass(pass, plan.ground) } by {
    prove every i in 1..pass.photos.size {
      is_safe_leg(pass.photos[i - 1].position, pass.photos[i].position, plan.ground)
    } by {
      (from, to) = (pass.photos[i - 1].position, pass.photos[i].position)
      is_clear_inside(
        layout.block.outline,
        from.point,
        to.point,
        plan.ground,
        layout.highest_nearby,
        layout.altitude - safe_clearance,
      )
    }
  }
}

proof fn is_clear_inside(
  outline: Rectangle,
  from: Point,
  to: Point,
  ground: Ground,
  highest: Int,
  altitude: Int,
) {
  require is_clear_all_round(outline, ground, highest) and highest <= altitude
  require outline.is_near(from, 0) and outline.is_near(to, 0)
  claim is_line_clear(ground, from, to, altitude)

  prove every share: Share { is_clear_around(ground, along(from, to, share), altitude) } by {
    prove outline.west * share.whole <= share.of(from.x, to.x) <= outline.east * share.whole
    prove outline.north * share.whole <= share.of(from.y, to.y) <= outline.south * share.whole
  }
}

pub fn Layout.photo_count(self) -> Int { @passes.sum(pass => pass.photos.size) }

// The forward and side overlaps that are left over the block's own highest ground, in percent.
pub fn Layout.least_overlaps(self, plan: Plan) -> (Int, Int)? {
  grid = try @grid
  drop = @altitude - @highest_ground
  if drop <= 0 { return none }
  (
    overlap_at(plan.camera, plan.camera.sensor_height, grid.along, drop),
    overlap_at(plan.camera, plan.camera.sensor_width, grid.across, drop),
  )
}
