// The launch point, and the route of each flight from there and back.
import ../drawing/paths
import ../state/editor
import ../state/workspace
import ./movable { Movable }

pub view Launch() {
  point = editor.plan.launch

  <Movable
    part={:launch}
    label="Launch point"
    class="launch"
    transform="translate({point.x} {point.y})"
  >
    <g class="pin"><circle class="halo" r="27"/><circle class="pad" r="19"/><text>"H"</text></g>
  </Movable>
}

pub view Routes() {
  launch = editor.plan.launch

  for index, flight in editor.survey.flights key index {
    turns = flight.passes.flat_map(pass => [pass.start().point, pass.end().point])
    <g
      class="route flight-{index % 6}"
      class.dimmed={workspace.flight is some(chosen) and chosen != index}
    >
      <path class="transit" d={paths.line([turns[turns.size - 1], launch, turns[0]])}/>
      <path class="casing" d={paths.line(turns)}/>
      <path class="work" d={paths.line(turns)}/>
      <g transform="translate({turns[0].x} {turns[0].y})">
        <g class="pin"><circle r="16"/><text>"{index + 1}"</text></g>
      </g>
    </g>
  }
}
