import icons { Icon }
import widgets/tabs
import widgets/toasts
import widgets/tooltips
import ./carrying
import ./state { Step }
import ./views/arrange_step { ArrangeStep }
import ./views/assemble_step { AssembleStep }
import ./views/cut_step { CutStep }

view Page() {
  <div class="app" on.keydown.escape={carrying.give_up()}>
    <header class="top-bar">
      <h1><Icon name={icons.layout_dashboard}/><span>"Drawer Divider Maker"</span></h1>
      <tabs.Tabs
        id="steps"
        aria-label="Steps"
        items={Step.all}
        selected={state.step}
        on.select={state.go_to(value)}
      >
        view label(step) {
          <span class="step-number" aria-hidden="true">"{Int(step) + 1}"</span>{step.label}
        }
      </tabs.Tabs>
      <div class="tools">
        <button
          class="ghost icon"
          aria-label="Undo"
          data-tip="Undo"
          disabled={not state.can_undo}
          on.click={state.undo_change()}
        >
          <Icon name={icons.undo_2}/>
        </button>
        <button
          class="ghost icon"
          aria-label="Redo"
          data-tip="Redo"
          disabled={not state.can_redo}
          on.click={state.redo_change()}
        >
          <Icon name={icons.redo_2}/>
        </button>
      </div>
    </header>
    <main>
      <tabs.Panel id="steps">
        match state.step {
          :arrange => <ArrangeStep/>
          :cut => <CutStep/>
          :assemble => <AssembleStep/>
        }
      </tabs.Panel>
    </main>
    <toasts.ToastList/>
    <tooltips.Tooltips/>
  </div>
}
