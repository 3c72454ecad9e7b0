// A labeled field for a number, with its unit. The number's type says what may be entered.
pub view Field(label: Str, unit: Str, ...input) {
  <label>
    {label}
    <span class="input">
      <input inputmode="decimal" aria-label={label} .../>
      <span aria-hidden="true">{unit}</span>
    </span>
  </label>
}
