// What the keys do on the map, so that none of it needs a pointer.
import widgets/toasts
import ../rules/boundary { most_corners }
import ../rules/edits { Part }
import ./editor
import ./workspace

// An arrow key goes 10 m, or 1 m with Shift. The step is east and south.
fn step_of(event: KeyEvent) -> (Int, Int)? {
  step = if event.shift { 1 } else { 10 }
  match event.key {
    "ArrowLeft" => (-step, 0)
    "ArrowRight" => (step, 0)
    "ArrowUp" => (0, -step)
    "ArrowDown" => (0, step)
    else => none
  }
}

// Otherwise the frame round the map would pan too, or the page would scroll.
fn keep_for_map(event: KeyEvent) {
  event.prevent_default()
  event.stop_propagation()
}

pub fn nudge(event: KeyEvent, part: Part) {
  (east, south) = step_of(event) else return
  keep_for_map(event)

  // Delete lets go of the selection, but can leave the focus where it was.
  if workspace.selected != part { workspace.select(part) }
  editor.change(plan => edits.move(edit plan, part, east, south), is_repeat: event.repeat)
}

pub fn add_corner_after(index: Int) {
  if editor.plan.boundary.corners.size == most_corners {
    return toasts.show("The area can have up to {most_corners} corners.", kind: :warning)
  }

  editor.change(plan => _ = plan.boundary.split_side(index))
  Window.focus("corner-{index + 1}")
}
