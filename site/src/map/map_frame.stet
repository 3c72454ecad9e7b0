// The frame round the map, which zooms and pans it.
import browser
import extra/gestures { Motion }
import extra/zoomable { Zoom, Zoomable }
import extra/zoomable/zoom { Extent }
import ../state/dragging
import ../state/pinching

const most_zoom = 6.0

// `children` are on the sheet, which takes any other attributes. `overlay` doesn't zoom.
pub view MapFrame(children: view(), overlay: view(), ...div) {
  var shown = Zoom.new()
  var sheet: HTMLElement? = none

  // Zoomable follows the fingers that reach it. But a drag keeps its finger to itself, so a pinch
  // that calls off a drag is kept from Zoomable altogether, and is followed here.
  var is_taken_over = false

  // These hear every finger, before anything that it touches does.
  fn watch_fingers(frame: HTMLElement) {
    document.on_pointerdown(it => land(it), capture: true)
    document.on_pointermove(it => move(it, frame), capture: true)
    document.on_pointerup(it => pinching.lift(finger_of(it) else return), capture: true)
    document.on_pointercancel(it => pinching.lift(finger_of(it) else return), capture: true)
  }

  fn land(event: browser.PointerEvent) {
    pinching.land(finger_of(event) else return, event.is_primary)
    @is_taken_over = pinching.is_under_way and (@is_taken_over or dragging.is_under_way)
    if pinching.is_under_way { dragging.cancel() }
    if @is_taken_over { event.stop_propagation() }
  }

  fn move(event: browser.PointerEvent, frame: HTMLElement) {
    motion = pinching.move(finger_of(event) else return) else return
    if @is_taken_over and @sheet is some(sheet) { follow(edit @shown, motion, frame, sheet) }
  }

  <div class="map-frame" on.mount={watch_fingers(element)}>
    <Zoomable label="Map" zoom={edit @shown} fills={true} wheel_zooms={true} most={most_zoom}>
      <div class="sheet" style.--zoom={@shown.scale} on.mount={@sheet = element} ...>
        children()
      </div>
    </Zoomable>
    overlay()
  </div>
}

// Its place is measured from the window's corner.
fn finger_of(event: browser.PointerEvent) -> PointerEvent? {
  if event.pointer_type != "touch" { return none }
  PointerEvent { id: event.pointer_id, x: event.client_x, y: event.client_y, touch: true }
}

fn follow(edit shown: Zoom, motion: Motion, frame: HTMLElement, sheet: HTMLElement) {
  corner = frame.get_bounding_client_rect()
  across = Extent.new(F64(frame.offset_width), F64(sheet.offset_width))
  down = Extent.new(F64(frame.offset_height), F64(sheet.offset_height))
  in_frame = Motion { ..motion, x: motion.x - corner.x, y: motion.y - corner.y }
  shown.follow(in_frame, across, down, most_zoom)
}
