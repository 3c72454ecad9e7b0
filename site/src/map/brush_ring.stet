import ../state/dragging
import ../state/sketching
import ../state/workspace

// The reach of the brush, round the pointer.
pub view BrushRing() {
  if workspace.tool == :ground and dragging.pointer is some(point) {
    <circle class="brush-ring" cx={point.x} cy={point.y} r={sketching.brush.radius}/>
  }
}
