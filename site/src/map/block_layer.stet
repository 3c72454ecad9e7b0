// The flight blocks, with their passes and a dot for each photograph.
import ../drawing/paths
import ../rules/block { letter }
import ../rules/layout { Layout }
import ../rules/rectangle { Grip }
import ../state/dragging
import ../state/editor
import ../state/workspace
import ./movable { Movable }

pub view Blocks() {
  // Small blocks go on top, so that one that's inside another can still be picked up.
  live stacked =
    editor.survey.layouts.sorted_by(it => -it.block.outline.width() * it.block.outline.depth())

  for layout in @stacked key layout.block.id { <BlockShape layout={layout}/> }
}

view BlockShape(layout: Layout) {
  (id, outline) = (layout.block.id, layout.block.outline)
  points = layout.passes.flat_map(pass => pass.photos.map(photo => photo.position.point))

  <Movable part={:block(id)} label="Block {letter(id)}" class="block">
    <rect x={outline.west} y={outline.north} width={outline.width()} height={outline.depth()}/>
    <path class="passes" d={paths.line(points)}/>
    <path class="photos" d={paths.dots(points)}/>
    <g transform="translate({outline.west} {outline.north})">
      <g class="pin">
        <rect x="12" y="12" width="34" height="34" rx="7"/>
        <text x="29" y="29">{letter(id)}</text>
      </g>
    </g>
  </Movable>
}

pub view Grips() {
  :block(id) = workspace.selected else return
  block = editor.plan.block(id) else return

  for grip in Grip.all {
    point = block.outline.point_at(grip)
    <g
      class="grip"
      data-grip={grip}
      transform="translate({point.x} {point.y})"
      on.pointerdown={dragging.aim(:grip(id, grip))}
    >
      <rect class="pin" x="-8" y="-8" width="16" height="16" rx="3"/>
      <circle class="pin reach" r="20"/>
    </g>
  }
}
