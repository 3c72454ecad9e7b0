// The fingers that are on the screen, on the map or beside it. Two or more make a pinch, which
// lasts from when the second lands until all are lifted. Nothing changes the plan during one.
import extra/gestures { Motion, Pointers }

var fingers = Pointers.new()
pub var is_under_way = false

// A first finger starts afresh, in case the browser never reported that an earlier one was lifted.
pub fn land(finger: PointerEvent, is_first: Bool) {
  if is_first { @fingers = Pointers.new() }
  @fingers.press(finger)
  @is_under_way = not is_first
}

pub fn move(finger: PointerEvent) -> Motion? { @fingers.move(finger) }

pub fn lift(finger: PointerEvent) {
  @fingers.lift(finger)
  if @fingers.count() == 0 { @is_under_way = false }
}
