// Plans compartments round the things in a drawer, and makes templates for the dividers.
import browser
import widgets/dialog
import widgets/shortcuts
import widgets/tabs
import widgets/toasts
import widgets/tooltips
import ./clicking
import ./commands
import ./state
import ./views/arrange_step { ArrangeStep }
import ./views/assemble_step { AssembleStep }
import ./views/cut_step { CutStep }
import ./views/help { Help }
import ./views/top_bar { TopBar }

view Page() {
  var listener = shortcuts.Listener()

  <div
    class="app"
    on.mount={clicking.watch(element)}
    on.keydown={if @listener.press(event, commands.all) is some(pressed) { commands.run(pressed) }}
  >
    <TopBar on.help={commands.set_help(true)}/>
    <main>
      <tabs.Panel id="steps">
        match state.step {
          :arrange => <ArrangeStep/>
          :cut => <CutStep/>
          :assemble => <AssembleStep/>
        }
      </tabs.Panel>
    </main>
    if commands.shows_help { <Help on.close={commands.set_help(false)}/> }
    <dialog.ConfirmDialog/>
    <toasts.ToastList/>
    <tooltips.Tooltips/>
  </div>
}
