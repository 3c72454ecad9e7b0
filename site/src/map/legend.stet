// What the map's colors mean, and how large it is.
import ../rules/geometry { site_depth }
import ../state/editor
import ../state/workspace
import ./coverage_layer { count_bands }

pub view Legend() {
  required = editor.plan.required_photos

  <ul class="legend" aria-label="Legend">
    <li>
      <i class="swatch gap"></i>
      <span>
        "Not covered"
        <span class="wide-only">
          ": in fewer than {required.with_noun("photograph")}, or not whole in any"
        </span>
      </span>
    </li>
    match workspace.layer {
      :gaps => if workspace.tab != :flights {
        <li><i class="swatch nearest"></i>"The nearest photograph"</li>
        <li class="wide-only"><i class="swatch level"></i>"The same, on level ground"</li>
      }
      :counts => for band in 1..=count_bands {
        <li><i class="swatch band-{band}"></i>"{band * required}+"</li>
      }
      :footprints => <li><i class="swatch footprint"></i>"Every few photographs' footprints"</li>
    }
  </ul>
}

pub view ScaleBar() {
  <g class="scale-bar" transform="translate(30 {site_depth - 28})">
    <path d="M0 -9V0H200V-9M100 0V-6"/>
    <text x="100" y="-22">"200 m"</text>
  </g>
}
