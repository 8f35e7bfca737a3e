// The steps, and what applies to the whole drawer.
import browser
import icons { Icon }
import uploads
import widgets/dialog
import widgets/menus
import widgets/tabs
import widgets/toasts
import ../arranging
import ../rules/catalog { Example, holds_her_work }
import ../rules/design { Design }
import ../rules/saving
import ../state { Step }

pub view TopBar(on.help) {
  <header class="top-bar">
    <h1><Icon name={icons.layout_dashboard}/><span>"Drawer Divider Maker"</span></h1>
    <tabs.Tabs
      id="steps"
      aria-label="Steps"
      items={Step.all}
      selected={state.step}
      on.select={state.go_to(value)}
    >
      view label(step) {
        <span class="step-number" aria-hidden="true">"{Int(step) + 1}"</span>
        {step.label}
      }
    </tabs.Tabs>
    <div class="tools">
      <NewDrawerMenu/>
      <uploads.FileButton
        class="ghost icon"
        aria-label="Open a file"
        data-tip="Open a file"
        accept=".json"
        multiple={false}
        on.files={for file in value { open_file(file) }}
      >
        <Icon name={icons.folder_open}/>
      </uploads.FileButton>
      <Tool
        label="Save as a file"
        on.click={Files.download(File([saving.write(state.design)], "drawer.json"))}
      >
        <Icon name={icons.save}/>
      </Tool>
      <Tool label="Undo" disabled={not state.can_undo} on.click={state.undo_change()}>
        <Icon name={icons.undo_2}/>
      </Tool>
      <Tool label="Redo" disabled={not state.can_redo} on.click={state.redo_change()}>
        <Icon name={icons.redo_2}/>
      </Tool>
      <Tool label="Help" on.click={on.help()}><Icon name={icons.circle_question_mark}/></Tool>
    </div>
  </header>
}

view Tool(label: Str, children: view(), ...button) {
  <button class="ghost icon" aria-label={label} data-tip={label} ...>children()</button>
}

view NewDrawerMenu() {
  <menus.Menu aria-label="New drawer">
    view label() { <Icon name={icons.plus}/>"New" }
    <menus.MenuItem on.click={start_new(none)}>"Empty drawer"</menus.MenuItem>
    for example in Example.all {
      <menus.MenuItem on.click={start_new(example)}>{example.label}</menus.MenuItem>
    }
  </menus.Menu>
}

// With no example, the drawer is emptied and keeps its measurements.
action start_new(example: Example?) {
  skip if running

  if not await may_replace() { return }
  start_from(match example {
    some(chosen) => Design { ..chosen.design(), unit: state.unit }
    none => Design { ..state.design, layout: none }
  })
}

fn may_replace() -> Bool {
  if not holds_her_work(state.design) { return true }
  await dialog.confirm(
    "Replace your drawer?",
    detail: "This browser keeps only one. Undo can bring yours back until the page is reloaded. To keep it for good, cancel and save it as a file.",
    accept: "Replace",
    decline: "Cancel",
    is_destructive: true,
  )
}

fn start_from(take design: Design) {
  if design != state.design { toasts.show("Undo brings back the drawer that you had.") }
  state.replace_with(design)
  arranging.select(none)
  state.go_to(:arrange)
}

action open_file(file: File) {
  queue if running

  if await Files.read_text(file) is some(text) and saving.read(text) is some(design) {
    if await may_replace() { start_from(design) }
  } else {
    toasts.show("That file isn't a drawer that was saved from this page.", kind: :error)
  }
}
