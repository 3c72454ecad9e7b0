// The fields for numbers, and what the page says of an entry that one refuses.
import fields
import notices { Notice, Notices }
import ../rules/block { FlyingHeight, Overlap }
import ../rules/brush { Level }
import ../rules/camera { Interval, Measurement, Pixels }
import ../rules/drone { BatteryCount, Ceiling, Minutes, Reserve, ReturnHeight, Speed }
import ../rules/geometry { East, South }
import ../rules/plan { RequiredPhotos }
import ../rules/rectangle { Edge, Rectangle, least_side }

const keep_apart = "Stay {least_side} m short of the opposite edge."

pub table Setting   | label: Str             | unit: Str | advice: Text {
  required_photos   | "Photographs required" | ""        | advice_for<RequiredPhotos>()
  flying_height     | "Height above launch"  | "m"       | advice_for<FlyingHeight>()
  following_height  | "Height above ground"  | "m"       | advice_for<FlyingHeight>()
  forward_overlap   | "Forward overlap"      | "%"       | advice_for<Overlap>()
  side_overlap      | "Side overlap"         | "%"       | advice_for<Overlap>()
  west_edge         | "West edge"            | "m"       | "{advice_for<East>()} {keep_apart}"
  east_edge         | "East edge"            | "m"       | "{advice_for<East>()} {keep_apart}"
  north_edge        | "North edge"           | "m"       | "{advice_for<South>()} {keep_apart}"
  south_edge        | "South edge"           | "m"       | "{advice_for<South>()} {keep_apart}"
  level             | "Height to paint"      | "m"       | advice_for<Level>()
  east              | "From the west edge"   | "m"       | advice_for<East>()
  south             | "From the north edge"  | "m"       | advice_for<South>()
  focal_length      | "Focal length"         | "mm"      | advice_for<Measurement>()
  sensor_width      | "Sensor width"         | "mm"      | advice_for<Measurement>()
  sensor_height     | "Sensor height"        | "mm"      | advice_for<Measurement>()
  image_width       | "Image width"          | "px"      | advice_for<Pixels>()
  seconds_per_photo | "Time per photograph"  | "s"       | advice_for<Interval>()
  speed             | "Speed"                | "m/s"     | advice_for<Speed>()
  vertical_speed    | "Climb and descent"    | "m/s"     | advice_for<Speed>()
  battery_minutes   | "A battery lasts"      | "min"     | advice_for<Minutes>()
  reserve           | "Land with"            | "%"       | advice_for<Reserve>()
  batteries         | "Batteries"            | ""        | advice_for<BatteryCount>()
  ceiling           | "Ceiling"              | "m"       | "{advice_for<Ceiling>()} Leave it empty for none."
  return_height     | "Return height"        | "m"       | "{advice_for<ReturnHeight>()} Leave it empty for none."
}

// No setting can be negative, so trying -1 brings out the message in its type's `where`.
fn advice_for<T: fields.Fields + Owned>() -> Text {
  field = fields.inspect<T>(Map.of([""], name => (name, "-1")))[0]
  range = field.problem else panic("it takes a negative number")
  match field.kind {
    :decimal(places) => "{range} Use up to {places} decimals."
    else => "{range} Use a whole number."
  }
}

// A labeled field for a number, with its unit. The number's type says what may be entered.
pub view Field(setting: Setting, ...input) {
  <label>
    {setting.label}
    <span class="input">
      <input inputmode="decimal" aria-label={setting.label} .../>
      <span aria-hidden="true">{setting.unit}</span>
    </span>
  </label>
}

table edge_setting(edge: Edge) -> Setting {
  :west  => :west_edge
  :east  => :east_edge
  :north => :north_edge
  :south => :south_edge
}

// An edge's limits depend on its block, so no type can refuse for it. Like Stet's own messages,
// each of these stays until it's dismissed, or its field takes an entry.
var edge_refusals = Map<Edge, Text>()

fn forget_refusal(edge: Edge) { @edge_refusals.retain((it, _) => it != edge) }

// Its value is a plain Int, so that a number that's off the site is given the block's limits too.
pub view EdgeField(edge: Edge, outline: Rectangle, on.change: Rectangle) {
  fn enter(meters: Int) {
    forget_refusal(edge)
    if outline.with_edge(edge, meters) is some(changed) { return on.change(changed) }
    (least, most) = outline.limits_of(edge)
    @edge_refusals[edge] = "Enter {least} to {most} meters. Use a whole number. {keep_apart}"
  }

  <Field
    setting={edge_setting(edge)}
    value={outline.place_of(edge)}
    on.keydown.enter={forget_refusal(edge)}
    on.change={enter(value)}
  />
}

// Outside a form, Stet says of a refused entry only that it isn't valid, after its field's label.
// This draws Stet's notices, with the field's advice in place of that, and the edges' above them.
pub view Refusals() {
  <div class="refusal-area">
    <Notices class="refusals">
      view show(notice) {
        <span>{reworded(notice)}</span> <notices.Buttons notice={notice}/>
      }
    </Notices>
    for edge, advice in @edge_refusals key edge {
      <div class="refusals">
        <p role="alert">
          <span>"{edge_setting(edge).label}: {advice}"</span>
          // If the press left a field, a new notice could move this button from under it.
          <button on.mousedown={event.prevent_default()} on.click={forget_refusal(edge)}>
            "Dismiss"
          </button>
        </p>
      </div>
    }
  </div>
}

fn reworded(notice: Notice) -> Text {
  if notice.kind != :invalid { return notice.text }
  setting =
    Setting.all.first_where(it => notice.text.starts_with("{it.label}:")) else return notice.text
  "{setting.label}: {setting.advice}"
}
