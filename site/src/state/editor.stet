// The plan that's open, and what follows from it. It's kept in the browser, and each change to it
// can be undone.
import storage
import extra/undo
import widgets/toasts
import ../rules/examples
import ../rules/plan { Plan }
import ../rules/survey { Survey }
import ./pinching

var history = undo.History<Plan>.new(max_steps: 200)

// The plan as a drag would leave it. It's shown, but isn't saved until the drag ends.
var draft: Plan? = none

// Earlier versions kept the plan in the ordinary area, from which a crash can take a minute's work.
// What they left there is used until the first change.
live earlier = storage.slot("plan", examples.valley())

live saved =
  storage.slot("plan", @earlier.value, area: :unsent, on.outside_change: accept_outside_change())

pub live plan = @draft else @saved.value
pub live has_draft = @draft is not none
pub live ground = @plan.ground
pub live survey = Survey.of(@plan)

pub live is_saved_plan_unreadable =
  @saved.is_unreadable or (@saved.found is none and @earlier.is_unreadable)

pub live can_undo = @history.can_undo()
pub live can_redo = @history.can_redo()

// Finishing a drag, or undoing a step, would now erase the other tab's work.
fn accept_outside_change() {
  @history.clear()
  @draft = none
}

// A tab that's frozen, or in the back/forward cache, doesn't hear what the others save.
task catch_up_on_waking {
  loop {
    await Window.wait_for(["focus", "pageshow"])
    @saved.read_again()
  }
}

// Every change comes through here. `step` updates the history, and gives any plan to save.
// Returns false during a pinch, or if another tab has saved a plan that this one hasn't shown.
fn commit(step: fn() -> Plan?) -> ignorable Bool {
  @draft = none
  if pinching.is_under_way { return false }
  next = step() else return true
  shown = copy @saved.value
  @saved.read_again()
  if @saved.value != shown {
    accept_outside_change()
    toasts.show("Another tab has changed the plan, so that wasn't done. Try again.", kind: :warning)
    return false
  }

  @saved.set(next)
  true
}

// The repeats of a held key are undone together with its first press.
pub fn change(make_change: fn(edit Plan), is_repeat: Bool = false) {
  var next = copy @saved.value
  make_change(edit next)
  replace_plan(next, is_repeat: is_repeat)
}

// Returns false if the change isn't allowed just now.
pub fn replace_plan(next: Plan, is_repeat: Bool = false) -> ignorable Bool {
  commit(() => {
    if next == @saved.value { return none }
    if not (is_repeat and @history.can_undo()) { @history.record(@saved.value) }
    next
  })
}

// In the middle of a drag, it takes back just that drag.
pub fn step_back() {
  if @has_draft { return drop_draft() }
  var restored = copy @saved.value
  commit(() => if @history.undo(edit restored) { restored } else { none })
}

pub fn step_forward() {
  var restored = copy @saved.value
  commit(() => if @history.redo(edit restored) { restored } else { none })
}

// Shows the saved plan with a change, in place of any earlier draft.
pub fn preview(make_change: fn(edit Plan)) {
  var next = copy @saved.value
  make_change(edit next)
  @draft = next
}

// Adds to the draft, as each dab of a brush does.
pub fn revise_draft(make_change: fn(edit Plan)) {
  var next = copy @draft else return
  make_change(edit next)
  @draft = next
}

pub fn keep_draft() {
  if @draft is some(draft) { replace_plan(copy draft) }
}

pub fn drop_draft() { @draft = none }
