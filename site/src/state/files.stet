// Starting over, and taking a plan into or out of the browser.
import browser
import json
import widgets/toasts
import ../rules/block { letter }
import ../rules/plan { Plan }
import ../rules/problems { ceiling_problems, problems_of }
import ../rules/waypoints
import ../words
import ./editor
import ./workspace

// A plan's file is about 70 KB, so one that's far larger is something else.
const largest_file = 2_000_000

pub fn start_from(plan: Plan, name: Str) {
  if plan == editor.plan { return toasts.show("That plan is open already.") }
  if not editor.replace_plan(plan) { return }
  workspace.select(none)
  toasts.show("Opened {name}. Undo brings back the plan before it.")
}

pub action open(file: File) {
  queue if running

  text = if Files.size(file) <= largest_file { await Files.read_text(file) } else { none }
  if json.try_decode<Plan>(text else "") is some(plan) {
    start_from(plan, Files.name(file))
  } else {
    toasts.show("{Files.name(file)} isn't a plan that this page saved.", kind: :error)
  }
}

pub fn download_plan() {
  Files.download(File([json.encode(editor.plan)], "survey-plan.json"))
}

pub fn download_waypoints() {
  sheet = waypoints.as_csv(editor.plan, editor.survey)
    else return toasts.show(why_no_waypoints(), kind: :error, duration: 10s)

  Files.download(File([sheet], "waypoints.csv"))
  if not problems_of(editor.plan, editor.survey).is_empty() {
    toasts.show("These waypoints are for a plan that isn't ready to fly.", kind: :warning)
  }
}

fn why_no_waypoints() -> Text {
  blocks = waypoints.low_blocks(editor.survey).map(id => letter(id))
  flights = waypoints.long_flights(editor.plan, editor.survey)
  low = match blocks {
    [] => ""
    [block] => " Block {block} has too little clearance."
    else => " Blocks {words.listed(blocks)} have too little clearance."
  }

  long = match flights {
    [] => ""
    [flight] => " Flight {flight} is too long for a battery."
    else => " Flights {words.number_ranges(flights)} are too long for a battery."
  }

  high = ceiling_problems(editor.plan, editor.survey).map(problem => match problem {
    :too_high(id, meters) => " {words.block_too_high(id, meters)}"
    :flights_too_high(numbers, meters) => " {words.flights_too_high(numbers, meters)}"
    else => panic("it isn't about the ceiling")
  })

  "No waypoints were downloaded.{low}{high.join("")}{long}"
}
