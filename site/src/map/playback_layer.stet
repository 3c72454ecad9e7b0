// The drone on its flight, and the footprints of the photographs that it has taken so far.
import ../drawing/paths
import ../rules/footprint { footprint }
import ../state/editor
import ../state/playback

pub view Shots() {
  live photos = playback.flight?.passes.flat_map(pass => pass.photos) else []
  live outlines =
    @photos.map(photo => paths.polygon(footprint(photo, editor.plan.camera, editor.ground)))
  live taken = playback.timeline?.photos_taken(playback.seconds) else 0

  for index in 0..@taken {
    <path class="shot" class.latest={index == @taken - 1} d={@outlines[index]}/>
  }
}

pub view FlyingDrone() {
  (x, y) = playback.timeline?.place_at(playback.seconds) else return

  if playback.seconds > 0.0 {
    <g class="drone" transform="translate({x.to_fixed(1)} {y.to_fixed(1)})">
      <g class="pin">
        <path d="M-11 -11L11 11M-11 11L11 -11"/>
        for (east, south) in [(-12, -12), (12, -12), (12, 12), (-12, 12)] key (east, south) {
          <circle cx={east} cy={south} r="8"/>
        }
      </g>
    </g>
  }
}
