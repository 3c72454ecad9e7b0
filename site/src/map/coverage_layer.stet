// The area that has to be mapped, and how well the photographs cover it.
import ../drawing/contours
import ../drawing/paths
import ../rules/footprint { footprint, tiling_photos }
import ../rules/geometry { site_depth, site_width }
import ../rules/ground { spot_count }
import ../state/editor

// Counts are shaded at each multiple of the required number, up to this one.
pub const count_bands = 4

pub view Counts() {
  <g class="counts">
    for band in 1..=count_bands {
      <path
        class="band-{band}"
        d={contours.region(editor.survey.counts, band * editor.plan.required_photos)}
      />
    }
  </g>
}

pub view Footprints() {
  live tiles = editor.survey.layouts.flat_map(layout => tiling_photos(layout, editor.plan.camera))

  for index, photo in @tiles key index {
    <path class="tile" d={paths.polygon(footprint(photo, editor.plan.camera, editor.ground))}/>
  }
}

pub view Gaps() {
  live outline = {
    var is_gap = List.filled(spot_count, 0)
    for spot in editor.survey.gaps { is_gap[spot] = 1 }
    contours.region(is_gap, 1)
  }

  // The stripes tell a gap from a hill for someone who can't see red.
  <pattern
    id="stripes"
    width="10"
    height="10"
    patternUnits="userSpaceOnUse"
    patternTransform="rotate(45)"
  >
    <rect class="gap-wash" width="10" height="10"/>
    <rect class="gap-stripe" width="3.5" height="10"/>
  </pattern>
  <path class="gaps" d={@outline}/>
}

// The land outside the boundary is faded.
pub view Area() {
  live edge = paths.polygon(editor.plan.boundary.corners)

  <path class="outside" d="M0 0H{site_width}V{site_depth}H0Z{@edge}"/>
  <path class="boundary" d={@edge}/>
}
