// Keeps a click that's made straight from a field on its control. The press takes what was typed,
// and that can shift the page, so that the release lands on something else.
import browser

const controls = "button, input, select, label, [data-floor-box]"

// How many pixels a pointer that's held still may drift.
const drift_pixels = 6.0

// `place` is where the control was, if an entry has been taken since the press.
data Press { control: HTMLElement, began: MouseEvent, place: DOMRect? = none }

var press: Press? = none

// These listen on the way down, so that a control is measured before a field's handler moves it.
pub fn watch(app: HTMLElement) {
  app.on_pointerdown(event => @press = press_at(event), capture: true)
  app.on_change(_ => measure(), capture: true)
  app.on_click(event => redirect_if_missed(event), capture: true)
}

fn press_at(began: MouseEvent) -> Press? {
  Press { control: try began.target_element?.closest(controls)?.as<HTMLElement>(), began }
}

fn measure() {
  if edit @press is some(held) { held.place = held.control.get_bounding_client_rect() }
}

fn redirect_if_missed(event: MouseEvent) {
  held = @press.take() else return
  if held.control.contains(event.target_element) or held.is_given_up_at(event) { return }
  event.prevent_default()
  event.stop_propagation()
  if held.control.is_connected { click(held.control) }
}

// To let go away from where the control was is to back out of the click. A thing in the drawer has
// no `place`, since Stet takes the entry even before that press, but it's dragged if it moves far.
fn Press.is_given_up_at(self, release: MouseEvent) -> Bool {
  (x, y) = (release.client_x, release.client_y)
  if @place is some(box) and box.left <= x <= box.right and box.top <= y <= box.bottom {
    return false
  }

  max((x - @began.client_x).abs(), (y - @began.client_y).abs()) > drift_pixels
}

// The browser ignores this if the control is disabled.
action click(control: HTMLElement) {
  overlap if running

  await control.click()
}
