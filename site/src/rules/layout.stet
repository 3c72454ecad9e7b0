// Laying out every block of a plan, and measuring how the ground under each one treats it.
import ./block { Block, Grid, Pass, is_pass_of, overlap_at }
import ./drone { is_safe_leg, is_safe_pass, safe_clearance }
import ./geometry { Point, decimeters_per_meter }
import ./ground { Ground, Height, Spot, point_of }
import ./legs { leg_clearance, path_height, runs_along_grid }
import ./plan { Plan }
import ./rectangle { Rectangle }
import ./surface {
  Place, Share, along, is_clear_around, is_leg_clear, is_line_clear, is_no_higher, is_path_under,
}

// The page counts every photograph again at each change, and more than this would make it crawl.
pub const max_photos = 10_000

// A block has no grid, and so no passes, if it would take the plan past `max_photos`.
pub data Layout {
  block: Block,
  grid: Grid?,
  passes: List<Pass>,
  highest_ground: Height,
  // The least decimeters between the drone and the ground under it or beside it.
  clearance: Int,
  // The most meters between the drone and the ground straight below it, if the block is flown.
  greatest_height: Int?,
}

// No ground in the block is above `highest_ground`, and its clearance isn't overstated.
pub spec fn is_measured(layout: Layout, plan: Plan) -> Bool {
  is_ground_under(layout.block.outline, plan.ground, layout.highest_ground)
    and has_clearance(layout.block, layout.passes, plan, layout.clearance)
    and is_greatest_height(layout.greatest_height, layout.passes, plan.ground)
}

// No pass is ever higher than this above the ground. And one of them gets within a meter of it.
spec fn is_greatest_height(height: Int?, passes: [Pass], ground: Ground) -> Bool {
  meters = height else return passes.is_empty()
  (every pass in passes { is_path_under(ground, pass.path(), meters) })
    and any pass in passes { not is_path_under(ground, pass.path(), meters - 1) }
}

// A following block has it all along its passes. A level one has it above all ground in it or
// within 20 m, and it's measured from a real spot's height from close by.
spec fn has_clearance(block: Block, passes: [Pass], plan: Plan, clearance: Int) -> Bool {
  if block.follows_ground {
    return every pass in passes { is_pass_clear(pass, plan.ground, clearance) }
  }

  highest = plan.ground.height_at(plan.launch) + block.height * decimeters_per_meter - clearance
  is_clear_all_round(block.outline, plan.ground, highest)
    and is_found_beside(block.outline, plan.ground, highest)
}

spec fn is_pass_clear(pass: Pass, ground: Ground, clearance: Int) -> Bool {
  every i in 1..pass.photos.size {
    is_leg_clear(ground, pass.photos[i - 1].position, pass.photos[i].position, clearance)
  }
}

spec fn is_ground_under(outline: Rectangle, ground: Ground, altitude: Int) -> Bool {
  every place: Place {
    if is_inside(place, outline) { is_no_higher(ground, place, altitude) }
  }
}

spec fn is_clear_all_round(outline: Rectangle, ground: Ground, altitude: Int) -> Bool {
  every place: Place {
    if is_inside(place, outline) { is_clear_around(ground, place, altitude) }
  }
}

spec fn is_found_beside(outline: Rectangle, ground: Ground, altitude: Int) -> Bool {
  any spot: Spot {
    ground.heights[spot] == altitude and outline.is_near(point_of(spot), 29)
  }
}

spec fn is_inside(place: Place, outline: Rectangle) -> Bool {
  outline.west * place.scale <= place.x <= outline.east * place.scale
    and outline.north * place.scale <= place.y <= outline.south * place.scale
}

// There's a pass for each line of the block's grid.
pub spec fn is_mown(layout: Layout, plan: Plan) -> Bool {
  grid = layout.grid else return layout.passes.is_empty()
  grid.spans(layout.block)
    and layout.passes.size == grid.across.size
    and every line, pass in layout.passes {
      is_pass_of(pass, layout.block, grid, line, plan.ground.height_at(plan.launch), plan.ground)
    }
}

spec fn photos_in(layouts: [Layout]) -> Int { layouts.sum(layout => photos_on(layout.grid)) }

spec fn photos_on(grid: Grid?) -> Int {
  if grid is some(it) { it.along.size * it.across.size } else { 0 }
}

spec fn grid_within(block: Block, plan: Plan, room: Int) -> Grid? {
  wanted = block.grid(plan.camera)
  if photos_on(wanted) <= room { wanted } else { none }
}

pub fn lay_out(plan: Plan) -> List<Layout> {
  claim result.map(layout => layout.block) == plan.blocks
  claim every layout in result { is_measured(layout, plan) and is_mown(layout, plan) }

  // A block is left out only if it has no grid, or would take the plan past the limit.
  claim photos_in(result) <= max_photos
  claim every i, layout in result {
    layout.grid == grid_within(layout.block, plan, max_photos - photos_in(result[..i]))
  }

  launch_height = plan.launch_position().altitude
  var layouts = List<Layout>(), room = max_photos
  for block in plan.blocks {
    invariant room == max_photos - photos_in(layouts) and room >= 0

    var grid = block.grid(plan.camera)
    if grid is some(wanted) and wanted.photo_count() > room { grid = none }
    room -= grid?.photo_count() else 0
    passes = grid.map(it => block.passes(it, launch_height, plan.ground)) else []
    layouts.push(Layout {
      block,
      grid,
      highest_ground: highest_under(block, plan),
      clearance: clearance_of(block, passes, plan),
      greatest_height: greatest_height_of(passes, plan.ground),
      passes,
    })
  }

  layouts
}

fn highest_under(block: Block, plan: Plan) -> Height {
  claim is_ground_under(block.outline, plan.ground, result)

  outline = block.outline
  plan.ground.highest_in_box(outline.point_at(:northwest), outline.point_at(:southeast))
}

fn highest_near(block: Block, plan: Plan) -> Height {
  claim is_clear_all_round(block.outline, plan.ground, result)
  claim is_found_beside(block.outline, plan.ground, result)

  outline = block.outline
  plan.ground.highest_around(outline.point_at(:northwest), outline.point_at(:southeast))
}

fn clearance_of(block: Block, passes: [Pass], plan: Plan) -> Int {
  claim has_clearance(block, passes, plan, result)

  if not block.follows_ground {
    return block.altitude(plan.launch_position().altitude) - highest_near(block, plan)
  }

  // No photograph is higher above the ground than this.
  var least = block.height * decimeters_per_meter
  for pass in passes { least = min(least, pass_clearance(pass, plan.ground)) }
  least
}

fn greatest_height_of(passes: [Pass], ground: Ground) -> Int? {
  proved require every pass in passes { runs_along_grid(pass.path()) }
  claim is_greatest_height(result, passes, ground)

  passes.map(pass => path_height(pass.path(), ground)).max()
}

fn pass_clearance(pass: Pass, ground: Ground) -> Int {
  claim is_pass_clear(pass, ground, result)

  photos = pass.photos
  var least = leg_clearance(photos[0].position, photos[1].position, ground)
  for i in 2..photos.size {
    least = min(least, leg_clearance(photos[i - 1].position, photos[i].position, ground))
  }

  least
}

// A block that's said to have its clearance has it all the way along each of its passes.
pub proof fn has_safe_passes(layout: Layout, plan: Plan) {
  require is_measured(layout, plan) and is_mown(layout, plan) and layout.clearance >= safe_clearance
  claim every pass in layout.passes { is_safe_pass(pass, plan.ground) } by {
    prove every i in 1..pass.photos.size {
      is_safe_leg(pass.photos[i - 1].position, pass.photos[i].position, plan.ground)
    } by {
      (from, to) = (pass.photos[i - 1].position, pass.photos[i].position)
      is_clear_inside(
        layout.block.outline,
        from.point,
        to.point,
        plan.ground,
        from.altitude - layout.clearance,
        from.altitude - safe_clearance,
      )
    }
  }
}

// No pass starts on the ground at the launch point.
pub proof fn passes_start_in_the_air(plan: Plan) {
  claim every it in lay_out(plan) {
    every pass in it.passes { pass.start() != plan.launch_position() }
  }
}

proof fn is_clear_inside(
  outline: Rectangle,
  from: Point,
  to: Point,
  ground: Ground,
  highest: Int,
  altitude: Int,
) {
  require is_clear_all_round(outline, ground, highest) and highest <= altitude
  require outline.is_near(from, 0) and outline.is_near(to, 0)
  claim is_line_clear(ground, from, to, altitude)

  prove every share: Share { is_clear_around(ground, along(from, to, share), altitude) } by {
    prove outline.west * share.whole <= share.of(from.x, to.x) <= outline.east * share.whole
    prove outline.north * share.whole <= share.of(from.y, to.y) <= outline.south * share.whole
  }
}

pub fn Layout.photo_count(self) -> Int { @passes.sum(pass => pass.photos.size) }

// The forward and side overlaps that are left over a level block's own highest ground, in percent.
pub fn Layout.least_overlaps(self, plan: Plan) -> (Int, Int)? {
  if @block.follows_ground { return none }
  grid = try @grid
  drop = @block.altitude(plan.launch_position().altitude) - @highest_ground
  if drop <= 0 { return none }
  (
    overlap_at(plan.camera, plan.camera.sensor_height, grid.along, drop),
    overlap_at(plan.camera, plan.camera.sensor_width, grid.across, drop),
  )
}
