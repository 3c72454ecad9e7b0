// The map, with its layers from the ground up.
import ../rules/geometry { site_depth, site_width }
import ../state/dragging
import ../state/keys
import ../state/workspace
import ./block_layer
import ./brush_ring { BrushRing }
import ./corner_layer
import ./coverage_layer
import ./flight_layer
import ./legend
import ./map_frame { MapFrame }
import ./marker_layer
import ./playback_layer
import ./probe_layer
import ./terrain

pub view SiteMap() {
  // Chromium would let the <svg> take the focus with any tool, if these handlers were on it.
  <MapFrame
    role="group"
    aria-label="The site"
    tabindex={if workspace.tool == :ground { some("0") } else { none }}
    on.focus={keys.show_brush()}
    on.blur={dragging.point_to(none)}
    on.keydown={keys.steer_brush(event)}
  >
    view overlay() {
      <legend.Legend/>
      if workspace.tool != :move {
        <p class="tool-hint" role="status">{workspace.tool.hint}</p>
      }
    }
    <terrain.Relief/>
    <svg
      id="map"
      viewBox="0 0 {site_width} {site_depth}"
      data-tool={workspace.tool}
      on.pointerenter={dragging.arrive(event)}
      on.pointerdown={dragging.press(event)}
      on.pointermove={dragging.move(event)}
      on.pointerup={dragging.release(event)}
      on.pointerleave={dragging.leave(event)}
      on.pointercancel={dragging.cancel()}
    >
      <terrain.Contours/>
      if workspace.layer == :counts { <coverage_layer.Counts/> }
      <coverage_layer.Area/>
      <coverage_layer.Gaps/>
      if workspace.layer == :footprints { <coverage_layer.Footprints/> }
      <playback_layer.Shots/>
      <legend.ScaleBar/>
      <block_layer.Blocks/>
      if workspace.tab == :flights { <flight_layer.Routes/> } else { <probe_layer.Probe/> }
      <corner_layer.Corners/>
      <block_layer.Grips/>
      <marker_layer.Markers/>
      <flight_layer.Launch/>
      <playback_layer.FlyingDrone/>
      <BrushRing/>
    </svg>
  </MapFrame>
}
