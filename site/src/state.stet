// The design that's open, which is saved in the browser, and what follows from it.
import storage
import ./rules/boards { board_layout_for }
import ./rules/catalog { Example }
import ./rules/design { Design }
import ./rules/history { History }
import ./rules/plan { plan_for }
import ./rules/saving
import ./rules/templates { templates_for }

pub table Step | label: Str {
  arrange      | "Arrange"
  cut          | "Cut"
  assemble     | "Assemble"
}

pub var step = Step.arrange

var history = History()

// Undoing past another tab's change would erase it.
live saved = storage.slot(
  "design",
  Example.kitchen.design(),
  from_text: saving.read,
  to_text: saving.write,
  on.outside_change: @history = History(),
)

pub live design = @saved.value
pub live is_unreadable = @saved.is_unreadable
pub live plan = plan_for(@design)
pub live templates = templates_for(@plan, @design.dividers.fit.play)
pub live board_layout = board_layout_for(@templates, @design.stock)
pub live unit = @design.unit
pub live can_undo = @history.can_undo()
pub live can_redo = @history.can_redo()

pub fn go_to(next: Step) { @step = next }

// Every change goes through here, as one step that can be undone.
pub fn adopt(take next: Design) {
  if next == @design { return }
  @history.record(@design)
  @saved.set(next)
}

// Opens another drawer. Undo can bring this one back, however many changes follow.
pub fn replace_with(take next: Design) {
  @history.keep(@design)
  adopt(next)
}

pub fn change(make_change: fn(edit Design)) {
  var next = copy @design
  make_change(edit next)
  adopt(next)
}

pub fn undo_change() {
  var earlier = copy @design
  if @history.undo(edit earlier) { @saved.set(earlier) }
}

pub fn redo_change() {
  var later = copy @design
  if @history.redo(edit later) { @saved.set(later) }
}
