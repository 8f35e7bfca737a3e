// Changes to what's in the drawer, and which compartment is being looked at.
import widgets/toasts
import ./rules/arrange
import ./rules/design { Design, most_compartments }
import ./rules/edits { Cargo, Target }
import ./rules/group { Group }
import ./rules/thing { Thing }
import ./state

const searches = 6

var selected_id: Int? = none

// This is none if the compartment has gone, as it may after an undo.
pub live selected = state.plan.compartments.first_where(it => it.group.id == @selected_id)

pub fn select(group_id: Int?) { @selected_id = group_id }

// Adopts a design that may have another compartment. Returns false if there are too many.
pub fn rearrange(take next: Design) -> ignorable Bool {
  if next.groups().size > most_compartments {
    toasts.show("A drawer can have up to {most_compartments} compartments.", kind: :error)
    return false
  }

  state.adopt(next)
  true
}

// Returns false if there's no room for another compartment.
pub fn add(fresh: Group) -> ignorable Bool {
  id = edits.next_id(state.design)
  if not rearrange(arrange.with_group_added(state.design, fresh)) { return false }
  select(id)
  true
}

// Whatever was moved stays selected, wherever it lands.
pub fn move(cargo: Cargo, target: Target) {
  (_, group) = edits.lifted(state.design, cargo) else return
  landed_in = if target is :into(host) { host } else { group.id }
  if rearrange(edits.moved(state.design, cargo, target)) { select(landed_in) }
}

pub fn swap(first_id: Int, second_id: Int) {
  state.adopt(edits.swapped(state.design, first_id, second_id))
}

pub fn change_group(id: Int, change: fn(edit Group)) {
  state.adopt(edits.with_group_changed(state.design, id, change))
}

pub fn change_thing(id: Int, change: fn(edit Thing)) {
  state.adopt(edits.with_thing_changed(state.design, id, change))
}

pub fn turn(id: Int) { change_group(id, group => group = group.turned()) }

pub fn remove_group(id: Int) { state.adopt(edits.without_group(state.design, id)) }

pub fn remove_thing(id: Int) { state.adopt(edits.without_thing(state.design, id)) }

// The page stays alive between searches, so she may change the design meanwhile.
pub action arrange_for_me() {
  skip if running

  before = copy state.design
  var found = List<Design>()
  for _ in 0..searches {
    await sleep(1ms)
    if arrange.is_out_of_date(before, state.design) { return }
    found.push(arrange.searched(before, Random.below(1_000_000)))
  }

  layout = arrange.chosen(before, found).layout
  state.change(it => it.layout = layout)
  if not state.plan.fits() {
    toasts.show(
      "No arrangement was found that fits. Try again, or take something out.",
      kind: :warning,
    )
  } else if layout == before.layout {
    toasts.show("No other arrangement was found.")
  }
}
