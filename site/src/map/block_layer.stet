// The flight blocks, with their passes and a dot for each photograph.
import ../drawing/paths
import ../rules/block { letter }
import ../rules/layout { Layout }
import ../state/editor

pub view Blocks() {
  for layout in editor.survey.layouts key layout.block.id { <BlockShape layout={layout}/> }
}

view BlockShape(layout: Layout) {
  outline = layout.block.outline
  points = layout.passes.flat_map(pass => pass.photos.map(photo => photo.position.point))

  <g class="block" data-block={letter(layout.block.id)}>
    <rect x={outline.west} y={outline.north} width={outline.width()} height={outline.depth()}/>
    <path class="passes" d={paths.line(points)}/>
    <path class="photos" d={paths.dots(points)}/>
    <g transform="translate({outline.west} {outline.north})">
      <g class="pin">
        <rect x="12" y="12" width="34" height="34" rx="7"/>
        <text x="29" y="29">{letter(layout.block.id)}</text>
      </g>
    </g>
  </g>
}
