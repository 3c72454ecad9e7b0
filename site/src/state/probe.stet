// The place that's being looked into: the spot under the pointer, or else the selected marker, or
// else the spot that's seen least.
import ../drawing/slice { Slice }
import ../rules/camera { Heading }
import ../rules/geometry { Point }
import ../rules/ground { Spot, point_of, spot_nearest }
import ../rules/survey { photos_showing }
import ./dragging
import ./editor
import ./workspace

// A marker or the launch point isn't judged as a spot, even if it's on one.
pub data Probe { name: Text, point: Point, spot: Spot? = none }

// Of several spots that are seen equally seldom, the highest best shows why.
live weakest =
  editor.survey.area.min_by(spot => (editor.survey.counts[spot], -editor.ground.heights[spot]))

var cut_heading = Heading.east_west

pub live probe = find_probe()
pub live position = editor.ground.position_at(@probe.point)
pub live photos = photos_showing(@probe.point, editor.survey.photos, editor.plan)

pub live has_split_square =
  @probe.spot is some(spot) and editor.survey.split_squares(editor.plan).has(spot)

pub live is_seen_enough = @photos.size >= editor.plan.required_photos and not @has_split_square
pub live cut = Slice { through: @probe.point, heading: @cut_heading }

pub fn turn_cut(heading: Heading) { @cut_heading = heading }

fn find_probe() -> Probe {
  if dragging.pointer is some(point) {
    nearest = spot_nearest(point)
    return Probe { name: "This spot", point: point_of(nearest), spot: nearest }
  }

  if workspace.selected is some(:marker(number)) and editor.plan.marker(number) is some(marker) {
    return Probe { name: "Marker {number}", point: marker.point }
  }

  spot = @weakest else return Probe { name: "The launch point", point: editor.plan.launch }
  Probe { name: "The least seen spot", point: point_of(spot), spot }
}
