// How often each marker is seen.
import fields
import icons { Icon }
import extra/data_table
import ../rules/geometry { Point, site_depth, site_width }
import ../rules/plan { MarkerNumber }
import ../state/editor
import ../state/workspace
import ../words
import ./point_fields { PointFields }

data Row { number: MarkerNumber, name: Text, height: Int, photos: Int }
Row is fields.Fields

pub view Markers() {
  live rows = editor.survey.sightings.sorted_by(it => it.marker.number).map(it => Row {
    number: it.marker.number,
    name: "Marker {it.marker.number}",
    height: editor.ground.height_at(it.marker.point),
    photos: it.photo_count,
  })

  live columns = [
    data_table.column("name", "Marker", sortable: false, width: 110),
    data_table.column("height", "Ground", width: 100, numeric: true),
    data_table.column("photos", "Photographs", width: 140, numeric: true),
  ]
  live table = data_table.table(@rows, row => "{row.number}", @columns, is_paged: false)

  <p class="note">
    "Markers are targets that you lay on the ground, which tie the photographs to real places."
  </p>
  <data_table.Table table={@table} label="Markers" empty="There are no markers yet." cards={false}>
    view cell(row, field) {
      match field {
        "name" => <button
          class="link"
          aria-pressed={workspace.selected == :marker(row.number)}
          on.click={workspace.select(:marker(row.number))}
        >
          {row.name}
        </button>
        "height" => "{words.meters(row.height)}"
        else => {
          if row.photos < editor.plan.required_photos {
            <span class="badge danger">"Too few"</span> " "
          }
          "{row.photos}"
        }
      }
    }
  </data_table.Table>
  <SelectedMarker/>
  <button on.click={workspace.add_marker(Point { x: site_width / 2, y: site_depth / 2 })}>
    <Icon name={icons.plus}/>"Add a marker in the middle"
  </button>
}

view SelectedMarker() {
  :marker(number) = workspace.selected else return
  marker = editor.plan.marker(number) else return

  <header class="row">
    <h2>"Marker {number}"</h2>
    <button class="ghost small end" on.click={workspace.remove_selected()}>
      <Icon name={icons.trash_2}/>"Remove marker"
    </button>
  </header>
  <PointFields key={number} part={:marker(number)} point={marker.point}/>
}
