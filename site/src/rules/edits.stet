// Adding, moving and removing the things that stand on the map.
import ./block { Block, BlockId, max_blocks }
import ./camera { Heading }
import ./plan { Marker, MarkerNumber, Plan, max_markers }
import ./rectangle { Rectangle }

// Something that can be selected.
pub type Part = block(BlockId) | marker(MarkerNumber) | corner(Int) | launch

pub fn has(plan: Plan, part: Part) -> Bool {
  match part {
    :block(id) => plan.block(id) is not none
    :marker(number) => plan.marker(number) is not none
    :corner(index) => index < plan.boundary.corners.size
    :launch => true
  }
}

pub fn move(edit plan: Plan, part: Part, east: Int, south: Int) {
  match part {
    :block(id) =>
      change_block(edit plan, id, block => block.outline = block.outline.moved(east, south))
    :marker(number) => plan.markers = plan.markers.map(it => if it.number == number {
      Marker { number, point: it.point.moved(east, south) }
    } else {
      it
    })
    :corner(index) => plan.boundary.move_corner(index, east, south)
    :launch => plan.launch = plan.launch.moved(east, south)
  }
}

// A plan keeps its launch point, and the area's last three corners.
pub fn remove(edit plan: Plan, part: Part) {
  match part {
    :block(id) => plan.blocks.retain(block => block.id != id)
    :marker(number) => plan.markers.retain(marker => marker.number != number)
    :corner(index) => _ = plan.boundary.remove_corner(index)
    :launch => {}
  }
}

pub fn change_block(edit plan: Plan, id: BlockId, make_change: fn(edit Block)) {
  index = plan.blocks.find_where(block => block.id == id) else return
  var block = plan.blocks[index]
  make_change(edit block)
  plan.blocks[index] = block
}

// The first letter that no block has, if there's one left.
pub fn free_block_id(plan: Plan) -> BlockId? {
  for id in 0..max_blocks {
    if plan.block(id) is none { return id }
  }

  none
}

// A new block is level, with the last one's other settings. Its passes run the long way, which
// takes fewer turns.
pub fn add_block(edit plan: Plan, id: BlockId, outline: Rectangle) {
  heading: Heading = if outline.width() >= outline.depth() { :east_west } else { :north_south }
  model = plan.blocks.last() else Block { id, outline }
  plan.blocks.push(Block { ..model, id, outline, heading, follows_ground: false })
}

// The lowest number that no marker has, if there's one left.
pub fn free_marker_number(plan: Plan) -> MarkerNumber? {
  for number in 1..=max_markers {
    if plan.marker(number) is none { return number }
  }

  none
}
