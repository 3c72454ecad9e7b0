// The brush that shapes the ground.
import ../rules/brush { Brush, Effect }
import ../state/editor
import ../state/sketching
import ../state/workspace
import ../words
import ./field { Field }

pub view GroundPanel() {
  <BrushSettings/>
}

view BrushSettings() {
  live brush = sketching.brush
  live heights = editor.ground.heights.value

  fn use_brush(changed: Brush) {
    sketching.set_brush(changed)
    workspace.pick_up(:ground)
  }

  <h2>"Sketch the heights"</h2>
  <div class="segmented" role="group" aria-label="Brush">
    for effect in Effect.all {
      <button
        aria-pressed={workspace.tool == :ground and @brush.effect == effect}
        on.click={use_brush(Brush { ..@brush, effect })}
      >
        {effect.label}
      </button>
    }
  </div>
  <div class="fields">
    <label>
      "Brush, {2 * @brush.radius} m wide"
      <input
        type="range"
        aria-label="Brush size"
        min="30"
        max="400"
        step="10"
        value={@brush.radius}
        on.input={use_brush(Brush { ..@brush, radius: value })}
      />
    </label>
    if @brush.effect == :level {
      <Field
        label="Height to paint"
        unit="m"
        value={@brush.level}
        on.change={sketching.set_brush(Brush { ..@brush, level: value })}
      />
    }
  </div>
  <p class="note" id="ground-note">
    "The ground runs from {words.meters(@heights.min() else 0)} to {words.meters(@heights.max() else 0)}. "
    "Contours are 10 m apart, and anything below 3 m is drawn as water. "
    "To copy a real map, use Set height, from its lowest contour up."
  </p>
}
