import icons { Icon }
import widgets/toasts
import widgets/tooltips
import ./carrying
import ./state
import ./views/arrange_step { ArrangeStep }

view Page() {
  <div class="app" on.keydown.escape={carrying.give_up()}>
    <header class="top-bar">
      <h1><Icon name={icons.layout_dashboard}/><span>"Drawer Divider Maker"</span></h1>
      <div class="tools">
        <button
          class="ghost icon"
          aria-label="Undo"
          data-tip="Undo"
          disabled={not state.can_undo}
          on.click={state.step_back()}
        >
          <Icon name={icons.undo_2}/>
        </button>
        <button
          class="ghost icon"
          aria-label="Redo"
          data-tip="Redo"
          disabled={not state.can_redo}
          on.click={state.step_forward()}
        >
          <Icon name={icons.redo_2}/>
        </button>
      </div>
    </header>
    <main><ArrangeStep/></main>
    <toasts.ToastList/>
    <tooltips.Tooltips/>
  </div>
}
