// A field for a length, in whichever unit is chosen.
import widgets/toasts
import ../rules/geometry { Span }
import ../rules/units { InchDecimals }
import ../state

// It sends only lengths that are within `limits`. For anything else it says why, and goes back to
// the length that it had.
pub view LengthField(
  label: Str,
  full_label: Str,
  length: Int,
  limits: Span,
  inch_decimals: InchDecimals = 2,
  on.change: Int,
) {
  fn enter(text: Str) {
    if state.unit.read(text) is some(entered) and limits.from <= entered <= limits.to {
      on.change(entered)
    } else {
      range = state.unit.show_range(limits.from, limits.to)
      toasts.show("{full_label} has to be from {range}, so “{text}” wasn't used.", kind: :error)
    }
  }

  fn nudge(text: Str, steps: Int) {
    on.change(
      state.unit.stepped(state.unit.read(text) else length, steps).clamp(limits.from, limits.to)
    )
  }

  <label>
    {label}
    <span class="input">
      <input
        aria-label={full_label}
        inputmode={if state.unit == :inches { "text" } else { "decimal" }}
        autocomplete="off"
        value={state.unit.entry(length, inch_decimals)}
        on.change={enter(value)}
        on.keydown.up.prevent={nudge(value, 1)}
        on.keydown.down.prevent={nudge(value, -1)}
      />
      <span>{state.unit.symbol}</span>
    </span>
  </label>
}
