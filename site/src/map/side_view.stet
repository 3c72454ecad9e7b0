// The land and the cameras from the side, which shows why the overlap shrinks on a hill.
import ../drawing/slice { Slice }
import ../rules/ground { spot_spacing }
import ../rules/layout { Layout }
import ../state/editor
import ../state/probe
import ../words

pub view SideView() {
  <section class="side-view" aria-label="Side view">
    <header>
      <p id="readout">
        "{probe.probe.name}, at a height of {words.meters(probe.position.altitude)}, is in "
        <strong class.danger={not probe.is_seen_enough}>
          {words.photographs(probe.photos.size)}
        </strong>
        "."
        if probe.has_split_square {
          <span class="reason">
            " It's still a gap, as no one photograph holds the whole {spot_spacing} m square to its southeast."
          </span>
        }
      </p>
      <label>
        <span class="muted">"Side view"</span>
        <select
          aria-label="Side view's direction"
          value={probe.cut.heading}
          on.change={probe.turn_cut(value)}
        >
          <option value="east_west">"West to east"</option>
          <option value="north_south">"North to south"</option>
        </select>
      </label>
    </header>
    <Drawing cut={probe.cut}/>
  </section>
}

view Drawing(cut: Slice) {
  live highest =
    max(editor.ground.highest, editor.survey.layouts.map(it => top_of(it)).max() else 1000)
  live top = @highest * 11 / 10 + 20
  live cameras = editor.survey.layouts.flat_map(layout => cut.nearest_row(layout))

  x = cut.along(cut.through)

  <svg
    viewBox="0 {-@top} {cut.length()} {@top * 11 / 10}"
    preserveAspectRatio="none"
    role="img"
    aria-label="The ground's profile, under the nearest cameras' fields of view"
  >
    for index, photo in @cameras key index {
      <path
        class="cone"
        class.sees={probe.photos.has(photo)}
        d={cut.cone(photo, editor.plan.camera)}
      />
    }
    <path class="profile" d={cut.profile(editor.ground)}/>
    <path class="missed" d={cut.gaps(editor.ground, editor.survey.gaps)}/>
    <path class="cameras" d={cut.dots(@cameras)}/>
    <path class="plumb-line" d="M{x} {-@top}V{-probe.position.altitude}"/>
    <path class="probe-dot" d="M{x} {-probe.position.altitude}h0.01"/>
  </svg>
}

// None of a block's cameras is higher than this.
fn top_of(layout: Layout) -> Int {
  launch_height = editor.plan.launch_position().altitude
  layout.block.altitude(
    if layout.block.follows_ground { layout.highest_ground } else { launch_height }
  )
}
