import ../rules/edits { Part }
import ../rules/geometry { Point }
import ../state/editor
import ./field { Field }

// Where a point is, for typing in. It's measured from the map's top left corner.
pub view PointFields(part: Part, point: Point) {
  fn move_by(east: Int, south: Int) {
    editor.change(plan => edits.move(edit plan, part, east, south))
  }

  <div class="fields">
    <Field setting={:east} value={point.x} on.change={move_by(value - point.x, 0)}/>
    <Field setting={:south} value={point.y} on.change={move_by(0, value - point.y)}/>
  </div>
}
