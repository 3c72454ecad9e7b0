// The fields for numbers, and what the page says of an entry that one refuses.
import fields
import notices { Notice, Notices }
import ../rules/block { FlyingHeight, Overlap }
import ../rules/brush { Level }
import ../rules/camera { Interval, Measurement, Pixels }
import ../rules/drone { BatteryCount, Ceiling, Minutes, Reserve, ReturnHeight, Speed }
import ../rules/geometry { East, South }
import ../rules/plan { RequiredPhotos }

pub table Setting   | label: Str             | unit: Str | advice: Text {
  required_photos   | "Photographs required" | ""        | advice_for<RequiredPhotos>()
  flying_height     | "Height above launch"  | "m"       | advice_for<FlyingHeight>()
  following_height  | "Height above ground"  | "m"       | advice_for<FlyingHeight>()
  forward_overlap   | "Forward overlap"      | "%"       | advice_for<Overlap>()
  side_overlap      | "Side overlap"         | "%"       | advice_for<Overlap>()
  west_edge         | "West edge"            | "m"       | advice_for<East>()
  east_edge         | "East edge"            | "m"       | advice_for<East>()
  north_edge        | "North edge"           | "m"       | advice_for<South>()
  south_edge        | "South edge"           | "m"       | advice_for<South>()
  level             | "Height to paint"      | "m"       | advice_for<Level>()
  east              | "From the west edge"   | "m"       | advice_for<East>()
  south             | "From the north edge"  | "m"       | advice_for<South>()
  focal_length      | "Focal length"         | "mm"      | advice_for<Measurement>()
  sensor_width      | "Sensor width"         | "mm"      | advice_for<Measurement>()
  sensor_height     | "Sensor height"        | "mm"      | advice_for<Measurement>()
  image_width       | "Image width"          | "px"      | advice_for<Pixels>()
  seconds_per_photo | "Time per photograph"  | "s"       | advice_for<Interval>()
  speed             | "Speed"                | "m/s"     | advice_for<Speed>()
  vertical_speed    | "Climb and descent"    | "m/s"     | advice_for<Speed>()
  battery_minutes   | "A battery lasts"      | "min"     | advice_for<Minutes>()
  reserve           | "Land with"            | "%"       | advice_for<Reserve>()
  batteries         | "Batteries"            | ""        | advice_for<BatteryCount>()
  ceiling           | "Ceiling"              | "m"       | "{advice_for<Ceiling>()} Leave it empty for none."
  return_height     | "Return height"        | "m"       | "{advice_for<ReturnHeight>()} Leave it empty for none."
}

// No setting can be negative, so trying -1 brings out the message in its type's `where`.
fn advice_for<T: fields.Fields + Owned>() -> Text {
  field = fields.inspect<T>(Map.of([""], name => (name, "-1")))[0]
  range = field.problem else panic("it takes a negative number")
  match field.kind {
    :decimal(places) => "{range} Use up to {places} decimals."
    else => "{range} Use a whole number."
  }
}

// A labeled field for a number, with its unit. The number's type says what may be entered.
pub view Field(setting: Setting, ...input) {
  <label>
    {setting.label}
    <span class="input">
      <input inputmode="decimal" aria-label={setting.label} .../>
      <span aria-hidden="true">{setting.unit}</span>
    </span>
  </label>
}

// Outside a form, Stet says of a refused entry only that it isn't valid, after its field's label.
// This draws Stet's notices, with the field's advice in place of that.
pub view Refusals() {
  <Notices class="refusals">
    view show(notice) {
      <span>{reworded(notice)}</span> <notices.Buttons notice={notice}/>
    }
  </Notices>
}

fn reworded(notice: Notice) -> Text {
  if notice.kind != :invalid { return notice.text }
  setting =
    Setting.all.first_where(it => notice.text.starts_with("{it.label}:")) else return notice.text
  "{setting.label}: {setting.advice}"
}
