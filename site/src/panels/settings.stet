// The numbers that can be entered, and the advice that each gives when it refuses an entry.
import fields
import ../rules/block { FlyingHeight, Overlap }
import ../rules/brush { Level }
import ../rules/camera { Interval, Measurement, Pixels }
import ../rules/drone { BatteryCount, Ceiling, Minutes, Reserve, ReturnHeight, Speed }
import ../rules/geometry { East, South }
import ../rules/plan { RequiredPhotos }
import ../rules/rectangle { Edge, least_side }

pub table Setting   | label: Str             | unit: Str | advice: Text {
  required_photos   | "Photographs required" | ""        | advice_for<RequiredPhotos>()
  flying_height     | "Height above launch"  | "m"       | advice_for<FlyingHeight>()
  following_height  | "Height above ground"  | "m"       | advice_for<FlyingHeight>()
  forward_overlap   | "Forward overlap"      | "%"       | advice_for<Overlap>()
  side_overlap      | "Side overlap"         | "%"       | advice_for<Overlap>()
  level             | "Height to paint"      | "m"       | advice_for<Level>()
  east              | "From the west edge"   | "m"       | advice_for<East>()
  south             | "From the north edge"  | "m"       | advice_for<South>()
  focal_length      | "Focal length"         | "mm"      | advice_for<Measurement>()
  sensor_width      | "Sensor width"         | "mm"      | advice_for<Measurement>()
  sensor_height     | "Sensor height"        | "mm"      | advice_for<Measurement>()
  image_width       | "Image width"          | "px"      | advice_for<Pixels>()
  seconds_per_photo | "Time per photograph"  | "s"       | advice_for<Interval>()
  speed             | "Speed"                | "m/s"     | advice_for<Speed>()
  vertical_speed    | "Climb and descent"    | "m/s"     | advice_for<Speed>()
  battery_minutes   | "A battery lasts"      | "min"     | advice_for<Minutes>()
  reserve           | "Land with"            | "%"       | advice_for<Reserve>()
  batteries         | "Batteries"            | ""        | advice_for<BatteryCount>()
  ceiling           | "Ceiling"              | "m"       | "{advice_for<Ceiling>()} Leave it empty for none."
  return_height     | "Return height"        | "m"       | "{advice_for<ReturnHeight>()} Leave it empty for none."
}

// No setting can be negative, so trying -1 brings out the message in its type's `where`.
fn advice_for<T: fields.Fields + Owned>() -> Text {
  field = fields.inspect<T>(Map.of([""], name => (name, "-1")))[0]
  range = field.problem else panic("it takes a negative number")
  match field.kind {
    :decimal(places) => "{range} Use up to {places} decimals."
    else => "{range} Use a whole number."
  }
}

// A block's edges aren't in that table, since their limits depend on the block.
pub fn edge_advice(least: Int, most: Int) -> Text {
  "Enter {least} to {most} meters. Use a whole number. Stay {least_side} m short of the opposite edge."
}

// With only a label to go by, an edge is given the whole site's range.
pub fn advice_under(label: Str) -> Text? {
  if Edge.all.first_where(it => it.label == label) is some(edge) {
    return edge_advice(0, edge.farthest)
  }

  Setting.all.first_where(it => it.label == label)?.advice
}
