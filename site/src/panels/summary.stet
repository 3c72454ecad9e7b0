// The plan at a glance.
import ../state/editor
import ../words
import ./settings { Setting }

pub view Summary() {
  survey = editor.survey
  covered = survey.covered_per_mille()

  <section class="summary" aria-label="Summary">
    <p class="headline">
      <strong>{words.percent(covered)}</strong>
      " of {words.area(survey.area.size)} covered"
    </p>
    <div class="meter"><div style.width="{F64(covered) / 10.0}%"></div></div>
    <label class="requirement">
      "Each spot has to be in"
      <input
        inputmode="numeric"
        aria-label={Setting.required_photos.label}
        value={editor.plan.required_photos}
        on.change={editor.change(plan => plan.required_photos = value)}
      />
      "or more photographs."
    </label>
    <p class="totals muted">
      <span>{words.photographs(survey.photos.size)}</span>
      <span>{survey.flights.size.with_noun("flight")}</span>
      <span>"{words.minutes(survey.flights.sum(flight => flight.seconds()))} in the air"</span>
    </p>
  </section>
}
