import widgets/dialog
import widgets/shortcuts
import ../commands

pub view Help(on.close) {
  <dialog.Dialog aria-label="How it works" on.close={on.close()}>
    <div class="stack">
      <h2>"How it works"</h2>
      <p>
        <b>"Measure "</b>
        "the inside of the drawer, add your things, and choose each one to correct its size. You can type 12 3/8 or 40 cm."
      </p>
      <p>
        <b>"Drag "</b>
        "a thing to the middle of a compartment to share it, or to an edge, a divider or a wall to give it one of its own. To move a whole group, drag its floor. On a touch screen, hold it for a moment first."
      </p>
      <p>
        <b>"Print "</b>
        "the templates, stick them to your board and cut along the lines. Then lower the strips in, one letter after another."
      </p>
      <shortcuts.Sheet commands={commands.all}/>
      <button class="primary" on.click={on.close()}>"Close"</button>
    </div>
  </dialog.Dialog>
}
