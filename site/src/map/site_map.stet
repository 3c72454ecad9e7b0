// The map, with its layers from the ground up.
import extra/zoomable { Zoom, Zoomable }
import ../rules/geometry { site_depth, site_width }
import ./terrain

pub view SiteMap() {
  var zoom = Zoom.new()

  <Zoomable label="Map" zoom={edit @zoom} wheel_zooms={true} most={6.0}>
    <div class="sheet" style.--zoom={@zoom.scale}>
      <terrain.Relief/>
      <svg id="map" viewBox="0 0 {site_width} {site_depth}">
        <terrain.Contours/>
      </svg>
    </div>
  </Zoomable>
}
