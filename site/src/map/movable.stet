import ../rules/edits { Part }
import ../state/dragging
import ../state/keys
import ../state/workspace

// Something on the map that can be selected, dragged, and moved with the arrow keys.
pub view Movable(part: Part, label: Str, children: view(), ...g) {
  <g
    class="movable"
    class.selected={workspace.selected == part}
    role="button"
    tabindex={if workspace.tool == :move { "0" } else { "-1" }}
    aria-label={label}
    on.focus={workspace.select(part)}
    on.pointerdown={dragging.aim(:part(part))}
    on.keydown={keys.nudge(event, part)}
    ...
  >
    children()
  </g>
}
