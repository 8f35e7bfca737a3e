// A field for how many there are of something.
import widgets/toasts

// It sends only whole numbers from 1 to `most`. For anything else it says why, and goes back to the
// count that it had.
pub view CountField(label: Str, count: Int, most: Int, on.change: Int) {
  fn enter(text: Str) {
    if text.trim().to_int() is some(entered) and 1 <= entered <= most {
      on.change(entered)
    } else {
      toasts.show("There can be from 1 to {most}, so “{text}” wasn't used.", kind: :error)
    }
  }

  <input type="number" aria-label={label} value="{count}" on.change={enter(value)}/>
}
