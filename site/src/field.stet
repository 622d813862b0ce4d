import widgets/toasts
import ./rules/field_numbers { Whole }
import ./rules/gas { Tenths }
import ./words

// A field for a number from `low` to `high`, which has to be whole unless `step` is under 1.
// Anything else is turned down with a reason, so a field never shows what the plan doesn't use.
pub view NumberField(
  label: Str,
  unit: Str,
  number: Tenths,
  low: Whole,
  high: Whole,
  step: Tenths = 1,
  on.change: Tenths,
  ...input,
) {
  live shown = words.tenths(number.units)
  live is_whole = step >= 1

  fn submit(text: Str) {
    if Tenths.read(text.trim()) is some(entered) and is_allowed(entered) {
      on.change(entered)
    } else {
      kind = if @is_whole { "a whole number" } else { "a number, to one decimal place," }
      toasts.show(
        "“{label}” takes {kind} from {low} to {high}, so it's still {@shown}.",
        kind: :error,
        duration: 8s,
      )
    }
  }

  fn is_allowed(entered: Tenths) -> Bool {
    low * 10 <= entered.units <= high * 10 and (entered.units % 10 == 0 or not @is_whole)
  }

  <label class="field">
    <span class="name">{label}</span>
    <span class="input">
      <input
        type="number"
        min={low}
        max={high}
        step={words.tenths(step.units)}
        value={@shown}
        on.change={submit(value)}
        ...
      />
      <span class="unit" aria-hidden="true">{unit}</span>
    </span>
  </label>
}
