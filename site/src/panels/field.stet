// The fields for numbers.
import ../rules/rectangle { Edge, Rectangle }
import ./refusals
import ./settings { Setting, edge_advice }

// The number's type says what may be entered.
pub view Field(setting: Setting, ...input) {
  <NumberField label={setting.label} unit={setting.unit} .../>
}

// Its value is a plain Int, so that a number that's off the site is given the block's limits too.
pub view EdgeField(edge: Edge, outline: Rectangle, on.change: Rectangle) {
  fn enter(meters: Int) {
    changed = outline.with_edge(edge, meters) else {
      (least, most) = outline.limits_of(edge)
      return refusals.refuse(edge.label, edge_advice(least, most))
    }

    refusals.withdraw(edge.label)
    on.change(changed)
  }

  <NumberField
    label={edge.label}
    unit="m"
    value={outline.place_of(edge)}
    on.keydown.enter={refusals.withdraw(edge.label)}
    on.change={enter(value)}
  />
}

view NumberField(label: Str, unit: Str, ...input) {
  <label>
    {label}
    <span class="input">
      <input inputmode="decimal" aria-label={label} .../>
      <span aria-hidden="true">{unit}</span>
    </span>
  </label>
}
