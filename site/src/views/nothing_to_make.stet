// Stands in for the templates and the instructions, while there are none.
import ../state

pub view NothingToMake() {
  <div class="empty">
    <h2>"Nothing to make yet"</h2>
    if state.plan.fits() {
      <p>"Dividers go between compartments, so the drawer needs at least two."</p>
    } else {
      <p>"The templates are held back until everything fits in the drawer."</p>
    }
    <button on.click={state.go_to(:arrange)}>"Back to arranging"</button>
  </div>
}
