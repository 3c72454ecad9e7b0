// What the keys do on the map, so that none of it needs a pointer.
import widgets/toasts
import ../rules/boundary { most_corners }
import ../rules/edits { Part }
import ../rules/geometry { Point, site_depth, site_width }
import ./dragging
import ./editor
import ./sketching
import ./workspace

// Where the keys left the brush. It waits there while the person changes a setting.
var brush_place = Point { x: site_width / 2, y: site_depth / 2 }

// An arrow key goes 10 m, or 1 m with Shift. The step is east and south.
fn step_of(event: KeyEvent) -> (Int, Int)? {
  step = if event.shift { 1 } else { 10 }
  match event.key {
    "ArrowLeft" => (-step, 0)
    "ArrowRight" => (step, 0)
    "ArrowUp" => (0, -step)
    "ArrowDown" => (0, step)
    else => none
  }
}

// Otherwise the frame round the map would pan too, or the page would scroll.
fn keep_for_map(event: KeyEvent) {
  event.prevent_default()
  event.stop_propagation()
}

pub fn nudge(event: KeyEvent, part: Part) {
  (east, south) = step_of(event) else return
  keep_for_map(event)

  // Delete lets go of the selection, but can leave the focus where it was.
  if workspace.selected != part { workspace.select(part) }
  editor.change(plan => edits.move(edit plan, part, east, south), is_repeat: event.repeat)
}

pub fn add_corner_after(index: Int) {
  if editor.plan.boundary.corners.size == most_corners {
    return toasts.show("The area can have up to {most_corners} corners.", kind: :warning)
  }

  editor.change(plan => _ = plan.boundary.split_side(index))
  Window.focus("corner-{index + 1}")
}

// With the Ground tool, the map itself takes the focus, and the keys stand in for the pointer.
pub fn show_brush() { dragging.point_to(dragging.pointer else @brush_place) }

pub fn steer_brush(event: KeyEvent) {
  if not event.target_is_self or workspace.tool != :ground or editor.has_draft { return }
  (brush, point) = (sketching.brush, dragging.pointer else @brush_place)
  if event.key == "Enter" or event.key == " " {
    @brush_place = point
    editor.change(plan => plan.ground = brush.dab(plan.ground, point), is_repeat: event.repeat)
  } else {
    (east, south) = step_of(event) else return
    @brush_place = point.moved(east, south)
  }

  keep_for_map(event)
  dragging.point_to(@brush_place)
}
