// Whether the plan is ready to fly, and if it isn't, why not.
import icons { Icon }
import widgets/toasts
import ../rules/mending { with_more_overlap }
import ../rules/problems { problems_of }
import ../sentences
import ../state/editor
import ../words

pub view Verdict() {
  live found = problems_of(editor.plan, editor.survey)

  <ul class="verdict" aria-label="Is the plan ready?">
    for index, problem in @found key index {
      <li><Icon name={icons.triangle_alert}/><span>{sentences.describe(problem)}</span></li>
    }
    if @found.is_empty() {
      <li class="ready">
        <Icon name={icons.circle_check}/>
        <span>"Ready. Every spot and marker is seen enough, and every flight fits a battery."</span>
      </li>
    }
    if @found.any(
      problem => problem is :too_few_photos(_) | :split_squares(_) | :markers_missed(_)
    ) {
      <li>
        <button class="primary small" disabled={close_gaps.running} on.click={close_gaps()}>
          <Icon name={icons.wand_sparkles}/>"Raise the overlap to close the gaps"
        </button>
      </li>
    }
  </ul>
}

action close_gaps() {
  skip if running

  // The search can take a moment, so the button is first drawn as busy.
  await sleep(30ms)
  before = editor.survey.photos.size
  mended = with_more_overlap(editor.plan) else return toasts.show(
    "No better overlap was found. Stretch a block over the gaps, or fly it higher.",
    kind: :warning,
  )

  if not editor.replace_plan(mended) { return }
  added = editor.survey.photos.size - before
  toasts.show("The overlap is higher where it was short. That adds {words.photographs(added)}.")
}
