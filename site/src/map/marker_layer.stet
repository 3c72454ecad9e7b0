// The markers, drawn as the checkered targets that are laid on the ground.
import ../rules/geometry { Point, site_width }
import ../state/editor
import ./movable { Movable }

pub view Markers() {
  for sighting in editor.survey.sightings key sighting.marker.number {
    (number, point) = (sighting.marker.number, sighting.marker.point)
    <Movable
      part={:marker(number)}
      label="Marker {number}"
      class="marker"
      class.short={sighting.photo_count < editor.plan.required_photos}
      transform="translate({point.x} {point.y})"
    >
      <g class="pin">
        <circle class="reach" r="24"/>
        <circle class="halo" r="22"/>
        <rect x="-11" y="-11" width="22" height="22"/>
        <path d="M-11 -11H0V11H11V0H-11Z"/>
        <text x={number_x(point)} y={number_y(point)}>"{number}"</text>
      </g>
    </Movable>
  }
}

// A number goes above its marker, unless the map's edge would cut it off there.
fn number_y(point: Point) -> Int {
  if point.y < 80 { 28 } else { -26 }
}

fn number_x(point: Point) -> Int {
  if point.x < 30 { return 18 }
  if point.x > site_width - 30 { -18 } else { 0 }
}
