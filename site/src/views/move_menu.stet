// Moves a group or a thing without dragging, as someone who uses the keyboard has to.
import widgets/menus
import ../arranging
import ../rules/edits { Cargo }
import ../rules/geometry { Side }
import ../rules/group { Group }
import ../rules/layout { Spot }
import ../state

pub table beside_words(side: Side) -> Str {
  :left  => "Left of"
  :right => "Right of"
  :back  => "Behind"
  :front => "In front of"
}

// `home` is the group that the cargo is, or is in.
pub view MoveMenu(cargo: Cargo, home: Group, name: Str, is_icon: Bool = false, children: view()) {
  live others = state.design.groups().filter(group => group.id != home.id)
  live neighbors = if cargo is :thing(_) { state.design.groups() } else { @others }

  <menus.Menu
    aria-label={name}
    class.ghost={is_icon}
    class.icon={is_icon}
    disabled={@neighbors.is_empty()}
  >
    view label() { children() }
    <GroupChoice words="In with" groups={@others} on.pick={arranging.move(cargo, :into(value))}/>
    if cargo is :group(id) {
      <GroupChoice words="Swap with" groups={@others} on.pick={arranging.swap(id, value)}/>
    }
    for side in Side.all {
      <GroupChoice
        words={beside_words(side)}
        groups={@neighbors}
        on.pick={arranging.move(cargo, :beside(Spot { side, neighbors: [value] }))}
      />
    }
    for side in Side.all {
      <menus.MenuItem on.click={arranging.move(cargo, :beside(Spot { side }))}>
        "Along the {side.name}"
      </menus.MenuItem>
    }
  </menus.Menu>
}

view GroupChoice(words: Str, groups: List<Group>, on.pick: Int) {
  <menus.Submenu disabled={groups.is_empty()}>
    view label() { {words} }
    for group in groups {
      <menus.MenuItem on.click={on.pick(group.id)}>{group.title()}</menus.MenuItem>
    }
  </menus.Submenu>
}
