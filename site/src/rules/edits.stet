// The changes that someone can make to what's in the drawer. Each gives a new design, so a change
// can be tried out before it's made. One that names something that has gone changes nothing.
import ./design { Design }
import ./fitting { is_closer_to_fitting }
import ./group { Group }
import ./layout { Layout, Spot }
import ./thing { Thing }

// What's being put somewhere. A fresh group isn't in the drawer yet.
pub type Cargo = group(id: Int) | thing(id: Int) | fresh(Group)

pub type Target = into(group_id: Int) | beside(Spot)

// These are the lowest that are free, since saving.stet doesn't read ids that are too high.
fn unused_ids(design: Design, count: Int) -> List<Int> {
  taken = Set.of(design.ids())
  var ids = List<Int>(), id = 0
  while ids.size < count {
    id += 1
    if not taken.has(id) { ids.push(id) }
  }

  ids
}

// The id that the next new group gets.
pub fn next_id(design: Design) -> Int { unused_ids(design, 1)[0] }

pub fn find_group(design: Design, id: Int) -> Group? {
  design.groups().first_where(group => group.id == id)
}

pub fn holder_of(design: Design, thing_id: Int) -> Group? {
  design.groups().first_where(group => group.things.any(thing => thing.id == thing_id))
}

pub fn with_group_changed(design: Design, id: Int, change: fn(edit Group)) -> Design {
  var group = find_group(design, id) else return design
  change(edit group)
  with_group_replaced(design, group)
}

// Puts the group in the place of the one that has its id.
fn with_group_replaced(design: Design, group: Group) -> Design {
  Design { ..design, layout: design.layout.map(layout => layout.replacing(group.id, group)) }
}

pub fn with_thing_changed(design: Design, id: Int, change: fn(edit Thing)) -> Design {
  holder = holder_of(design, id) else return design
  with_group_changed(design, holder.id, group => {
    for edit thing in group.things {
      if thing.id == id { change(edit thing) }
    }
  })
}

pub fn without_group(design: Design, id: Int) -> Design {
  layout = design.layout else return design
  Design { ..design, layout: layout.without(id) }
}

// A compartment goes with its last thing.
pub fn without_thing(design: Design, id: Int) -> Design {
  holder = holder_of(design, id) else return design
  if holder.things.size == 1 { return without_group(design, holder.id) }
  with_group_changed(design, holder.id, group => group.things.retain(thing => thing.id != id))
}

pub fn swapped(design: Design, first_id: Int, second_id: Int) -> Design {
  first = find_group(design, first_id) else return design
  second = find_group(design, second_id) else return design
  Design { ..design, layout: design.layout.map(layout => layout.swapping(first, second)) }
}

pub fn moved(design: Design, cargo: Cargo, target: Target) -> Design {
  (rest, group) = lifted(design, cargo) else return design
  placed(rest, group, target) else design
}

// The design without the cargo, and the cargo as a group of its own.
pub fn lifted(design: Design, cargo: Cargo) -> (Design, Group)? {
  match cargo {
    :group(id) => (without_group(design, id), try find_group(design, id))
    :thing(id) => {
      holder = try holder_of(design, id)
      if holder.things.size == 1 { return lifted(design, :group(holder.id)) }
      things = holder.things.filter(thing => thing.id == id)
      (
        without_thing(design, id),
        Group { id: next_id(design), things, is_turned: holder.is_turned, rows: 1 },
      )
    }
    :fresh(group) => (copy design, numbered(design, group))
  }
}

// The group and its things, with ids that the design doesn't use yet.
pub fn numbered(design: Design, group: Group) -> Group {
  ids = unused_ids(design, 1 + group.things.size)
  things = List.filled_by(group.things.size, i => Thing { ..group.things[i], id: ids[1 + i] })
  Group { ..group, id: ids[0], things }
}

fn placed(design: Design, group: Group, target: Target) -> Design? {
  match target {
    :into(id) => placed_into(design, group, try find_group(design, id))
    :beside(spot) => turned_if_it_helps(try placed_beside(design, group, spot), group.id)
  }
}

fn placed_into(design: Design, group: Group, host: Group) -> Design {
  name = if host.name.is_blank() { group.name } else { host.name }
  if host.things.is_empty() {
    // The group takes the empty space over, and lies as it would in a compartment of its own.
    taken_over = Group { ..group, id: host.id, name, appetite: host.appetite }
    turned_if_it_helps(with_group_replaced(design, taken_over), host.id)
  } else {
    with_group_replaced(design, Group { ..host, name, things: host.things + group.things })
  }
}

fn placed_beside(design: Design, group: Group, spot: Spot) -> Design? {
  layout = design.layout else return Design { ..design, layout: Layout.group(group) }
  neighbors = spot.neighbors.filter(id => layout.has(id))
  if neighbors.is_empty() and not spot.neighbors.is_empty() { return none }
  Design { ..design, layout: layout.with_group(group, Spot { ..spot, neighbors }) }
}

// A rolling pin that's dropped along the front of the drawer is meant to lie across it.
fn turned_if_it_helps(take design: Design, id: Int) -> Design {
  turned = with_group_changed(design, id, group => group.is_turned = not group.is_turned)
  if is_closer_to_fitting(turned, design) { turned } else { design }
}
