// The brush, and the stroke that it's making.
import ../rules/brush { Brush }
import ../rules/geometry { Point }
import ./editor

pub var brush = Brush {}

// Where the stroke last touched the ground, for as long as it goes on.
var last_dab: Point? = none

pub fn set_brush(brush: Brush) { @brush = brush }

pub fn begin_stroke(point: Point) { dab(point) }

pub fn continue_stroke(pointer: Point) {
  last = @last_dab else return
  for point in @brush.dabs_toward(last, pointer) { dab(point) }
}

pub fn end_stroke() { @last_dab = none }

fn dab(point: Point) {
  @last_dab = point
  in_hand = @brush
  editor.revise_draft(plan => plan.ground = in_hand.dab(plan.ground, point))
}

// A brush that's held still goes on working, like a spray can.
task keep_dabbing {
  run while editor.has_draft and @last_dab is not none
  restart on @last_dab

  await sleep(300ms)
  loop {
    dab(@last_dab else return)
    await sleep(100ms)
  }
}
