// The brush that shapes the ground, and the boundary of the area to map.
import icons { Icon }
import ../rules/boundary { least_corners }
import ../rules/brush { Brush, Effect }
import ../state/editor
import ../state/sketching
import ../state/workspace
import ../words
import ./field { Field }
import ./point_fields { PointFields }

pub view GroundPanel() {
  <BrushSettings/>
  <BoundarySettings/>
}

view BrushSettings() {
  live brush = sketching.brush
  live lowest = editor.ground.heights.min() else 0

  fn use_brush(changed: Brush) {
    sketching.set_brush(changed)
    workspace.pick_up(:ground)
  }

  <h2>"Sketch the heights"</h2>
  <div class="segmented" role="group" aria-label="Brush">
    for effect in Effect.all {
      <button
        aria-pressed={workspace.tool == :ground and @brush.effect == effect}
        on.click={use_brush(Brush { ..@brush, effect })}
      >
        {effect.label}
      </button>
    }
  </div>
  <div class="fields">
    <label>
      "Brush, {2 * @brush.radius} m wide"
      <input
        type="range"
        aria-label="Brush size"
        min="30"
        max="400"
        step="10"
        value={@brush.radius}
        on.input={use_brush(Brush { ..@brush, radius: value })}
      />
    </label>
    if @brush.effect == :level {
      <Field
        setting={:level}
        value={@brush.level}
        on.change={sketching.set_brush(Brush { ..@brush, level: value })}
      />
    }
  </div>
  <p class="note" id="ground-note">
    "The ground runs from {words.meters(@lowest)} to {words.meters(editor.ground.highest)}. "
    "Contours are 10 m apart, and anything below 3 m is drawn as water. "
    "To copy a real map, count heights from its lowest point, and paint each contour with Set height."
  </p>
}

view BoundarySettings() {
  corners = editor.plan.boundary.corners

  <header class="row">
    <h2>"The area to map"</h2>
    if workspace.selected is some(:corner(_)) {
      <button
        class="ghost small end"
        disabled={corners.size == least_corners}
        on.click={workspace.remove_selected()}
      >
        <Icon name={icons.trash_2}/>"Remove corner"
      </button>
    }
  </header>
  if workspace.selected is some(:corner(index)) {
    <PointFields key={index} part={:corner(index)} point={corners[index]}/>
  }
  <p class="note">
    "Only the ground inside the dashed line has to be covered. With the Move tool, drag its corners, "
    "or click one and then drag a + to add another."
  </p>
}
