// The plan that's open, and what follows from it. It's kept in the browser, and each change to it
// can be undone.
import storage
import extra/undo
import ../rules/examples
import ../rules/plan { Plan }
import ../rules/survey { Survey }

var history = undo.History<Plan>.new(max_steps: 200)

// Undoing past another tab's change would erase that tab's work.
live saved = storage.slot("plan", examples.valley(), on.outside_change: @history.clear())

pub live plan = @saved.value
pub live ground = @plan.ground
pub live survey = Survey.of(@plan)
pub live is_saved_plan_unreadable = @saved.is_unreadable
pub live can_undo = @history.can_undo()
pub live can_redo = @history.can_redo()

pub fn change(make_change: fn(edit Plan)) {
  var next = copy @saved.value
  make_change(edit next)
  replace_plan(next)
}

pub fn replace_plan(next: Plan) {
  if next == @saved.value { return }
  @history.record(@saved.value)
  @saved.set(next)
}

pub fn step_back() {
  var restored = copy @saved.value
  if @history.undo(edit restored) { @saved.set(restored) }
}

pub fn step_forward() {
  var restored = copy @saved.value
  if @history.redo(edit restored) { @saved.set(restored) }
}
