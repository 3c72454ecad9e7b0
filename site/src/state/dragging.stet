// What the pointer does on the map. A drag changes a draft of the plan, which is kept when the
// pointer is let go, and dropped if anything interrupts it.
import browser
import widgets/toasts
import ../rules/block { BlockId, max_blocks }
import ../rules/edits { Part }
import ../rules/geometry { Point, site_depth, site_width }
import ../rules/rectangle { Grip, Rectangle, least_side }
import ./editor
import ./pinching
import ./sketching
import ./workspace

// A press that moves by fewer pixels than this is a click, and moves nothing.
const click_slack = 4.0

pub type Handle =
  | part(Part)
  | grip(BlockId, Grip)
  | new_block(BlockId)
  | new_marker
  | new_corner(side: Int)
  | brush

data Drag { handle: Handle, press: PointerEvent, has_moved: Bool = false }

// Where the pointer is, while it's over the map, or where the keys have put it.
pub var pointer: Point? = none
var drag: Drag? = none
var aimed_at: Handle? = none

pub live is_under_way = @drag is not none

// A shape calls this when it's pressed, just before that press bubbles up to the map.
pub fn aim(handle: Handle) { @aimed_at = handle }

pub fn point_to(point: Point?) { @pointer = point }

fn point_under(event: PointerEvent) -> Point {
  x = (event.x * F64(site_width) / event.width).round().to_int_clamped(0, site_width)
  y = (event.y * F64(site_depth) / event.height).round().to_int_clamped(0, site_depth)
  Point { x, y }
}

// A press that has nothing to drag is left to the frame round the map, which pans.
pub fn press(event: PointerEvent) {
  aimed = @aimed_at.take()
  @pointer = point_under(event)
  if event.button != 0 or pinching.is_under_way { return }

  // A mouse, a pen or a finger calls off what another of them was doing.
  if @drag is some(earlier) and earlier.press.id != event.id {
    cancel()
    return event.stop_propagation()
  }

  handle = handle_for(aimed) else return
  event.stop_propagation()
  @drag = Drag { handle, press: event }
  point = point_under(event)
  if handle is :new_corner(_) {
    follow(handle, point, point)
  } else {
    editor.preview(_ => {})
  }

  if handle is :brush { sketching.begin_stroke(point) }
}

fn handle_for(aimed: Handle?) -> Handle? {
  match workspace.tool {
    :pan => none
    :ground => :brush
    :marker => :new_marker
    :move => {
      if aimed is some(:part(part)) { workspace.select(part) }
      if aimed is none { workspace.select(none) }
      aimed
    }
    :block => {
      id = edits.free_block_id(editor.plan) else {
        toasts.show("A plan can have up to {max_blocks} blocks.", kind: :warning)
        return none
      }

      :new_block(id)
    }
  }
}

// A mouse's press enters what was typed in a field, but a finger's or a pen's doesn't. It's done as
// they arrive, since the press itself may take the field away before its change is heard.
pub fn arrive(event: PointerEvent) {
  if (event.touch or event.pen) and not pinching.is_under_way {
    document.query_selector("input:focus")?.blur()
  }
}

// A finger leaves as soon as it's lifted, but what it touched is still of interest.
pub fn leave(event: PointerEvent) {
  if not event.touch { @pointer = none }
}

pub fn move(event: PointerEvent) {
  @pointer = point_under(event)
  Drag { handle, press, has_moved } = @drag else return
  if event.id != press.id or not editor.has_draft { return }
  if handle is :brush { return sketching.continue_stroke(point_under(event)) }
  if not has_moved and (event.x - press.x).hypot(event.y - press.y) < click_slack { return }
  @drag = Drag { handle, press, has_moved: true }
  follow(handle, point_under(press), point_under(event))
}

fn follow(handle: Handle, from: Point, to: Point) {
  editor.preview(plan => match handle {
    :part(part) => edits.move(edit plan, part, to.x - from.x, to.y - from.y)
    :grip(id, grip) =>
      edits.change_block(edit plan, id, block => block.outline = block.outline.stretched(grip, to))
    :new_block(id) => if Rectangle.between(from, to) is some(outline) {
      edits.add_block(edit plan, id, outline)
    }
    :new_corner(side) => if plan.boundary.split_side(side) {
      plan.boundary.move_corner(side + 1, to.x - from.x, to.y - from.y)
    }
    :new_marker | :brush => {}
  })
}

pub fn release(event: PointerEvent) {
  Drag { handle, press, .. } = @drag else return
  if event.id != press.id { return }
  @drag = none
  sketching.end_stroke()
  if not editor.has_draft { return }
  editor.keep_draft()
  match handle {
    :new_block(id) => finish_block(id)
    :new_marker => workspace.add_marker(point_under(event))
    :new_corner(side) => workspace.select(:corner(side + 1))
    else => {}
  }
}

fn finish_block(id: BlockId) {
  if editor.plan.block(id) is none {
    return toasts.show("Drag out a block that's at least {least_side} m each way.")
  }

  workspace.pick_up(:move)
  workspace.select(:block(id))
}

pub fn cancel() {
  @drag = none
  sketching.end_stroke()
  editor.drop_draft()
}

// A button that's let go in another window may never be reported.
task cancel_on_leaving {
  loop {
    await Window.wait_for(["blur"])
    cancel()
  }
}
