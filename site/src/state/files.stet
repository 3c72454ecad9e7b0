// Starting over, and taking a plan into or out of the browser.
import browser
import json
import widgets/toasts
import ../rules/plan { Plan }
import ../rules/problems { dangers_of, problems_of }
import ../rules/waypoints
import ../sentences
import ./editor
import ./workspace

// A plan's file is about 70 KB, so one that's far larger is something else.
const largest_file = 2_000_000

pub fn start_from(plan: Plan, name: Str) {
  if plan == editor.plan { return toasts.show("That plan is open already.") }
  if not editor.replace_plan(plan) { return }
  workspace.select(none)
  toasts.show("Opened {name}. Undo brings back the plan before it.")
}

pub action open(file: File) {
  queue if running

  text = if Files.size(file) <= largest_file { await Files.read_text(file) } else { none }
  if json.try_decode<Plan>(text else "") is some(plan) {
    start_from(plan, Files.name(file))
  } else {
    toasts.show("{Files.name(file)} isn't a plan that this page saved.", kind: :error)
  }
}

pub fn download_plan() {
  Files.download(File([json.encode(editor.plan)], "survey-plan.json"))
}

pub fn download_waypoints() {
  sheet = waypoints.as_csv(editor.plan, editor.survey) else {
    why = sentences.why_no_waypoints(dangers_of(editor.plan, editor.survey))
    return toasts.show(why, kind: :error, duration: 10s)
  }

  Files.download(File([sheet], "waypoints.csv"))
  if not problems_of(editor.plan, editor.survey).is_empty() {
    toasts.show("These waypoints are for a plan that isn't ready to fly.", kind: :warning)
  }
}
