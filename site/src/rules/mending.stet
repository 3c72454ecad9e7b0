// Closing gaps by raising the overlap of the blocks that have them.
import ./block { Block }
import ./geometry { Point }
import ./ground { point_of }
import ./layout { Layout, lay_out }
import ./plan { Plan }
import ./survey { Survey }

// Past this, each step costs far more photographs than it's worth.
const most_overlap = 92
const step = 2

// A block is asked to cover what's this many meters beyond its edge.
const margin = 30

// The first plan that misses as little as more overlap can make it, or none if that doesn't help.
// Heights are left alone, since the law may limit them.
pub fn with_more_overlap(plan: Plan) -> Plan? {
  // Every block that was flown still is.
  claim if result is some(mended) { is_none_dropped(lay_out(plan), lay_out(mended)) }

  var trial = copy plan, survey = Survey.of(plan), best: Plan? = none
  var fewest = missed_points(plan, survey).size
  first_layouts = copy survey.layouts
  while raise_overlaps(edit trial, survey) {
    invariant if best is some(mended) { is_none_dropped(lay_out(plan), lay_out(mended)) }

    survey = Survey.of(trial)
    if not is_none_dropped(first_layouts, survey.layouts) { break }
    missed = missed_points(trial, survey).size
    if missed < fewest { (best, fewest) = (copy trial, missed) }
  }

  best
}

fn is_none_dropped(before: [Layout], after: [Layout]) -> Bool {
  claim result == every i, it in before { it.grid is none or after.get(i)?.grid is not none }

  for i, layout in before {
    if layout.grid is not none and after.get(i)?.grid is none { return false }
  }

  true
}

// The spots that aren't covered, and the markers that are in too few photographs.
fn missed_points(plan: Plan, survey: Survey) -> List<Point> {
  markers = survey.sightings.filter(it => it.photo_count < plan.required_photos)
  survey.gaps.map(point_of) + markers.map(it => it.marker.point)
}

// Takes a step in each block that misses something. Returns false if no block could take one.
fn raise_overlaps(edit plan: Plan, survey: Survey) -> Bool {
  missed = missed_points(plan, survey)
  blocks = survey.layouts.map(layout => {
    is_wanting = missed.any(point => layout.block.outline.is_near(point, margin))
    if is_wanting { one_step_denser(layout, plan) } else { layout.block }
  })

  if blocks == plan.blocks { return false }
  plan.blocks = blocks
  true
}

// Forward overlap costs only photographs, while side overlap costs passes. So forward stays ahead.
fn one_step_denser(layout: Layout, plan: Plan) -> Block {
  block = layout.block

  // A block that follows the ground has about the overlaps that it asks for, hill or no hill.
  (forward, side) = if block.follows_ground and layout.grid is not none {
    (Int(block.forward_overlap), Int(block.side_overlap))
  } else {
    layout.least_overlaps(plan) else return block
  }

  can_go_forward = block.forward_overlap + step <= most_overlap
  can_go_sideways = block.side_overlap + step <= most_overlap
  if can_go_forward and (forward < side + 25 or not can_go_sideways) {
    return Block { ..block, forward_overlap: block.forward_overlap + step }
  }

  if can_go_sideways { Block { ..block, side_overlap: block.side_overlap + step } } else { block }
}
