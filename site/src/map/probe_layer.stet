// The place that's being looked into, and the photographs that it appears in.
import ../drawing/paths
import ../rules/footprint { footprint, level_footprint }
import ../rules/geometry { Position }
import ../state/editor
import ../state/probe

pub view Probe() {
  point = probe.probe.point

  <g class="probe">
    <path
      class="cut"
      d={paths.line([probe.cut.point_at(0), probe.cut.point_at(probe.cut.length())])}
    />
    <NearestFootprint/>
    <path
      class="sight-lines"
      d={probe.photos.map(photo => paths.line([point, photo.position.point])).join("")}
    />
    <path class="seen-from" d={paths.dots(probe.photos.map(photo => photo.position.point))}/>
    <g transform="translate({point.x} {point.y})"><circle class="pin" r="6"/></g>
  </g>
}

// The dashed outline is what it would take in if the ground were level, at the block's height below
// it.
view NearestFootprint() {
  live nearest =
    editor.survey.photos.min_by(photo => photo.position.point.squared_distance(probe.probe.point))

  photo = @nearest else return
  plan = editor.plan
  is_following = editor.survey.layouts.any(
    it => it.block.follows_ground and it.passes.any(pass => pass.photos.has(photo))
  )
  base = if is_following { photo.position.point } else { plan.launch }
  level = Position { ..plan.ground.position_at(base), point: probe.probe.point }
  drop = photo.position.altitude - level.altitude

  if plan.camera.frames(photo, level) {
    <path class="level-footprint" d={paths.polygon(level_footprint(photo, plan.camera, drop))}/>
    <path class="footprint" d={paths.polygon(footprint(photo, plan.camera, plan.ground))}/>
  }
}
