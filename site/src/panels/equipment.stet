// The camera's measurements, and what the drone can do.
import ../rules/examples { Preset }
import ../state/editor
import ../words
import ./field { Field }

pub view Equipment() {
  <CameraFields/>
  <DroneFields/>
}

view CameraFields() {
  live camera = editor.plan.camera
  live preset = Preset.all.first_where(it => it.camera(@camera.seconds_per_photo) == @camera)

  fn choose(chosen: Preset?) {
    if chosen is some(known) {
      editor.change(plan => plan.camera = known.camera(plan.camera.seconds_per_photo))
    }
  }

  <h2>"Camera"</h2>
  <div class="fields">
    <label>
      "Kind"
      <select value={@preset} on.change={choose(value)}>
        <option value="" disabled>"Custom"</option>
        for choice in Preset.all { <option value={choice.name}>{choice.label}</option> }
      </select>
    </label>
    <Field
      setting={:focal_length}
      value={@camera.focal_length}
      on.change={editor.change(plan => plan.camera.focal_length = value)}
    />
    <Field
      setting={:sensor_width}
      value={@camera.sensor_width}
      on.change={editor.change(plan => plan.camera.sensor_width = value)}
    />
    <Field
      setting={:sensor_height}
      value={@camera.sensor_height}
      on.change={editor.change(plan => plan.camera.sensor_height = value)}
    />
    <Field
      setting={:image_width}
      value={@camera.image_width}
      on.change={editor.change(plan => plan.camera.image_width = value)}
    />
    <Field
      setting={:seconds_per_photo}
      value={@camera.seconds_per_photo}
      on.change={editor.change(plan => plan.camera.seconds_per_photo = value)}
    />
  </div>
  <p class="note" id="camera-note">
    "From 100 m up, a photograph takes in {@camera.span(@camera.sensor_width, 100)} × {@camera.span(@camera.sensor_height, 100)} m, "
    "at {@camera.centimeters_per_pixel(1000).to_fixed(1)} cm a pixel. "
    "Use the lens's true focal length, and not its 35 mm equivalent."
  </p>
}

view DroneFields() {
  live drone = editor.plan.drone

  <h2>"Drone"</h2>
  <div class="fields">
    <Field
      setting={:speed}
      value={@drone.speed}
      on.change={editor.change(plan => plan.drone.speed = value)}
    />
    <Field
      setting={:vertical_speed}
      value={@drone.vertical_speed}
      on.change={editor.change(plan => plan.drone.vertical_speed = value)}
    />
    <Field
      setting={:battery_minutes}
      value={@drone.battery_minutes}
      on.change={editor.change(plan => plan.drone.battery_minutes = value)}
    />
    <Field
      setting={:reserve}
      value={@drone.reserve}
      on.change={editor.change(plan => plan.drone.reserve = value)}
    />
    <Field
      setting={:batteries}
      value={@drone.batteries}
      on.change={editor.change(plan => plan.drone.batteries = value)}
    />
  </div>
  <p class="note" id="drone-note">
    "A flight may take {words.minutes(@drone.usable_seconds())}, including getting there and coming home. "
    "That's in still air, so land with more on a windy day."
  </p>
}
