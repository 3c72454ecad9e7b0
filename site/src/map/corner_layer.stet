// The handles that reshape the boundary.
import ../rules/boundary { most_corners }
import ../state/dragging
import ../state/editor
import ../state/keys
import ../state/workspace
import ./movable { Movable }

pub view Corners() {
  boundary = editor.plan.boundary

  if workspace.selected is some(:corner(_)) and boundary.corners.size < most_corners {
    for side in 0..boundary.corners.size {
      middle = boundary.middle_of_side(side)
      <g
        class="new-corner"
        transform="translate({middle.x} {middle.y})"
        on.pointerdown={dragging.aim(:new_corner(side))}
      >
        <g class="pin"><circle r="13"/><path d="M-6 0H6M0 -6V6"/></g>
      </g>
    }
  }
  for index, corner in boundary.corners key index {
    <Movable
      part={:corner(index)}
      label="Corner {index + 1} of the area"
      id="corner-{index}"
      class="corner"
      transform="translate({corner.x} {corner.y})"
      on.keydown.enter={if not event.repeat { keys.add_corner_after(index) }}
    >
      <g class="pin">
        <circle class="reach" r="18"/><circle class="halo" r="15"/><circle class="dot" r="7"/>
      </g>
    </Movable>
  }
}
