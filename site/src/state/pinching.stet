// Two or more fingers at once. From when the second lands until all are lifted, the plan is held as
// it is, and they only zoom and pan the map.
import browser
import extra/gestures { Pointers }
import extra/zoomable/zoom { Extent, Zoom }
import ./dragging
import ./editor

pub const most_zoom = 6.0

var fingers = Pointers.new()

// The frame round the map follows a pinch by itself, unless a drag kept the first finger from it.
var began_as_drag = false

// These hear every finger, on the map or beside it, before anything that it touches does.
pub fn land(event: browser.PointerEvent) {
  finger = finger_of(event) else return
  if event.is_primary {
    forget_fingers()
  } else {
    if dragging.is_under_way { @began_as_drag = true }
    dragging.cancel()
    editor.hold(true)
  }

  @fingers.press(finger)
  if @began_as_drag { event.stop_propagation() }
}

pub fn move(event: browser.PointerEvent, edit zoom: Zoom) {
  motion = @fingers.move(finger_of(event) else return) else return
  if not @began_as_drag { return }
  (frame, sheet) = (document.element("div.map-frame"), document.element("div.sheet"))
  across = Extent.new(F64(frame.offset_width), F64(sheet.offset_width))
  down = Extent.new(F64(frame.offset_height), F64(sheet.offset_height))
  zoom.follow(motion, across, down, most_zoom)
}

pub fn lift(event: browser.PointerEvent) {
  @fingers.lift(finger_of(event) else return)
  if @fingers.count() == 0 { forget_fingers() }
}

fn forget_fingers() {
  (@fingers, @began_as_drag) = (Pointers.new(), false)
  editor.hold(false)
}

// Its place is measured from the frame's corner.
fn finger_of(event: browser.PointerEvent) -> PointerEvent? {
  if event.pointer_type != "touch" { return none }
  frame = document.element("div.map-frame").get_bounding_client_rect()
  PointerEvent {
    id: event.pointer_id,
    x: event.client_x - frame.x,
    y: event.client_y - frame.y,
    touch: true,
  }
}
