// What the keys do. The same list is shown in the help.
import widgets/shortcuts { Command }
import ./arranging
import ./carrying
import ./state

pub type Action = undo | redo | turn | remove | let_go | help

pub const all: List<Command<Action>> = [
  Command { id: :undo, label: "Undo", keys: "mod+z" },
  Command { id: :redo, label: "Redo", keys: "mod+shift+z" },
  Command { id: :turn, label: "Turn the selected compartment", keys: "r" },
  Command { id: :remove, label: "Remove the selected compartment", keys: "delete" },
  Command { id: :let_go, label: "Give up a drag, or select nothing", keys: "escape" },
  Command { id: :help, label: "Show this help", keys: "?" },
]

pub var shows_help = false

pub fn set_help(is_shown: Bool) { @shows_help = is_shown }

pub fn run(pressed: Action) {
  // What a drag is aimed at would be out of date after any other change.
  if carrying.cargo is not none { return carrying.give_up() }

  selected = if state.step == :arrange { arranging.selected?.group.id } else { none }
  match pressed {
    :undo => state.undo_change()
    :redo => state.redo_change()
    :turn => arranging.turn(selected else return)
    :remove => arranging.remove_group(selected else return)
    :let_go => arranging.select(none)
    :help => @shows_help = true
  }
}
