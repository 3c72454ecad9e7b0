// Whether the plan is ready to fly, and if it isn't, why not.
import icons { Icon }
import widgets/toasts
import ../rules/block { letter }
import ../rules/drone { safe_clearance }
import ../rules/ground { spot_spacing }
import ../rules/layout { max_photos }
import ../rules/mending { with_more_overlap }
import ../rules/problems { Problem, problems_of }
import ../state/editor
import ../words

pub view Verdict() {
  live found = problems_of(editor.plan, editor.survey)

  <ul class="verdict" aria-label="Is the plan ready?">
    for index, problem in @found key index {
      <li><Icon name={icons.triangle_alert}/><span>{describe(problem)}</span></li>
    }
    if @found.is_empty() {
      <li class="ready">
        <Icon name={icons.circle_check}/>
        <span>"Ready. Every spot and marker is seen enough, and every flight fits a battery."</span>
      </li>
    }
    if @found.any(
      problem => problem is :too_few_photos(_) | :split_squares(_) | :markers_missed(_)
    ) {
      <li>
        <button class="primary small" disabled={close_gaps.running} on.click={close_gaps()}>
          <Icon name={icons.wand_sparkles}/>"Raise the overlap to close the gaps"
        </button>
      </li>
    }
  </ul>
}

action close_gaps() {
  skip if running

  // The search can take a moment, so the button is first drawn as busy.
  await sleep(30ms)
  before = editor.survey.photos.size
  mended = with_more_overlap(editor.plan) else return toasts.show(
    "No better overlap was found. Stretch a block over the gaps, or fly it higher.",
    kind: :warning,
  )

  if not editor.replace_plan(mended) { return }
  added = editor.survey.photos.size - before
  toasts.show("The overlap is higher where it was short. That adds {words.photographs(added)}.")
}

fn describe(problem: Problem) -> Text {
  match problem {
    :no_area => "The area has nothing in it. Drag its corners apart."
    :no_blocks => "There's nothing to fly yet. Draw a block over the area."
    :left_out(id) => "Block {letter(id)} isn't flown, as it needs too many photographs. A plan can have {max_photos.with_commas()}, at least a meter apart."
    :too_low(id, clearance) if clearance <= 0 => "Block {letter(id)} is no higher than the ground in or beside it, and could crash. Fly it higher."
    :too_low(id, clearance) => "Block {letter(id)} clears the ground in or beside it by only {words.meters(clearance)}. Allow {words.meters(safe_clearance)}."
    :too_high(id, meters) => words.block_too_high(id, meters)
    :flights_too_high(numbers, meters) => words.flights_too_high(numbers, meters)
    :raised_returns(numbers, meters) => "{words.flights(numbers)} will come home above the return height to clear the ground, at up to {meters} m above the launch point."
    :dipping_returns(numbers) => "{words.flights(numbers)} won't keep to the return height, and will dip to stay under the ceiling."
    :too_few_photos(spots) => "{words.area(spots)} is in too few photographs."
    :split_squares(spots) =>
      "{words.area(spots)} is in {spot_spacing} m squares that no one photograph holds whole."
    :markers_missed([number]) => "Marker {number} is in too few photographs."
    :markers_missed(numbers) =>
      "Markers {words.listed(numbers.map(it => "{it}"))} are in too few photographs."
    :flights_too_long(count) => "{count.with_noun("pass is", "passes are")} too much for a battery. Launch closer, or shorten the block."
    :too_few_batteries(needed) =>
      "The flights need {needed} batteries, and you have {editor.plan.drone.batteries}."
  }
}
