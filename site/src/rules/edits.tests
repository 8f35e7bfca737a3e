import ./design { Drawer }
import ./fitting { shortfall_of }
import ./geometry { Side }
import ./samples { beside, box, random_design }

// Box 1 has the thing 101, and so on.
const row = Design { layout: beside(box(1, 30, 100), beside(box(2, 30, 100), box(3, 30, 420))) }

fn contents(design: Design) -> List<List<Int>> {
  design.groups().map(group => group.things.map(thing => thing.id))
}

test "a group that's dropped into another joins it" {
  expect contents(moved(row, :group(1), :into(3))) == [[102], [103, 101]]
}

test "a thing can leave its group for a compartment of its own" {
  joined = moved(row, :group(1), :into(3))
  expect contents(moved(joined, :thing(103), :beside(Spot { side: :left })))
    == [[103], [102], [101]]
}

test "dropping a group on itself, or on one that has gone, changes nothing" {
  expect moved(row, :group(1), :into(1)) == row
  expect moved(row, :thing(101), :into(9)) == row
  expect moved(row, :group(2), :beside(Spot { side: :back, neighbors: [2] })) == row
  expect moved(row, :group(9), :into(1)) == row
}

test "a group is turned if that's how it fits" {
  wide = Design { ..row, drawer: Drawer { width: 5000, depth: 4500 } }
  expect find_group(moved(wide, :group(3), :beside(Spot { side: :front })), 3)?.is_turned == true
  expect find_group(moved(wide, :group(3), :beside(Spot { side: :left })), 3)?.is_turned == false
}

test "a compartment goes with its last thing" {
  joined = moved(row, :group(1), :into(3))
  expect contents(without_thing(joined, 103)) == [[102], [101]]
  expect contents(without_thing(joined, 102)) == [[103, 101]]
}

test "a compartment keeps its rows when it's moved or joined, and a new one has one" {
  design = with_group_changed(row, 1, group => group.rows = 3)
  left = Target.beside(Spot { side: :left })
  expect holder_of(moved(design, each(Cargo.group(1), Cargo.thing(101)), left), 101)?.rows == 3
  expect holder_of(swapped(design, 1, 3), 101)?.rows == 3
  expect holder_of(moved(design, :group(1), :into(2)), 101)?.rows == 1
  joined = moved(design, :group(2), :into(1))
  expect holder_of(joined, 102)?.rows == 3
  parted = moved(joined, :thing(101), left)
  expect holder_of(parted, 101)?.rows == 1 and holder_of(parted, 102)?.rows == 3
}

test "two groups can change places" { expect contents(swapped(row, 1, 3)) == [[103], [102], [101]] }

data Move { is_whole_group: Bool, is_fresh: Bool, which: u8, to: u8, side: Side? }

test "no series of moves loses a thing, or uses an id twice" (moves: [Move]) {
  var design = row, count = 3
  for move in moves[..min(moves.size, 15)] {
    (groups, things) = (design.groups(), design.things())
    cargo: Cargo = if move.is_fresh {
      :fresh(groups[0])
    } else if move.is_whole_group {
      :group(groups[Int(move.which) % groups.size].id)
    } else {
      :thing(things[Int(move.which) % things.size].id)
    }

    if move.is_fresh and count > 20 { continue }
    if move.is_fresh { count += groups[0].things.size }
    host = groups[Int(move.to) % groups.size].id
    design = moved(
      design,
      cargo,
      if move.side is some(side) { :beside(Spot { side, neighbors: [host] }) } else { :into(host) },
    )

    expect design.things().size == count and things.all(thing => design.things().has(thing))
    ids = design.groups().map(group => group.id) + design.things().map(thing => thing.id)
    expect Set.of(ids).size == ids.size
  }
}

// There's one of each kind: labeled or not, with no things, one or two.
fn mixed_compartments() -> Design {
  var design = Design {}
  for i in 0..6 {
    things = List.filled(i % 3, Thing { name: "Thing", length: 500, width: 200, height: 100 })
    group = Group { id: 0, name: if i < 3 { "Label {i}" } else { "" }, things }
    design = moved(design, :fresh(group), :beside(Spot { side: :right }))
  }

  design
}

test "a label stays with its things, and gives way only to another label" (moves: [Move]) {
  var design = mixed_compartments()
  for move in moves[..min(moves.size, 15)] {
    groups = design.groups()
    (from, host) = (groups[Int(move.which) % groups.size], groups[Int(move.to) % groups.size])
    taken = if move.is_whole_group { none } else { from.things.first() }
    after = moved(
      design,
      if taken is some(thing) { :thing(thing.id) } else { :group(from.id) },
      if move.side is some(side) { :beside(Spot { side }) } else { :into(host.id) },
    )

    goes_whole = taken is none or from.things.size == 1
    gives_way = goes_whole and move.side is none and host != from and host.name != ""
    for group in groups.filter(it => it.name != "") {
      bearers = after.groups().filter(it => it.name == group.name)
      expect bearers.size == if group == from and gives_way { 0 } else { 1 }
      stayers = group.things.filter(thing => goes_whole or taken != thing)
      expect bearers.all(bearer => stayers.all(thing => bearer.things.has(thing)))
    }

    design = after
  }
}

// Many of these designs have no floor to spare, and about one compartment in six is empty.
test "whatever gets a compartment to itself keeps its rows, and turns only to fit better" (
  seed: u32,
  move: Move,
) {
  var design = random_design(seed)
  for group in design.groups() {
    design = with_group_changed(design, group.id, it => it.rows = 1 + it.id % 3)
  }

  groups = design.groups()
  (from, host) = (groups[Int(move.which) % groups.size], groups[Int(move.to) % groups.size])
  if from == host { return }
  taken = if move.is_fresh or move.is_whole_group { none } else { from.things.first() }
  cargo: Cargo = match taken {
    some(thing) => :thing(thing.id)
    none => if move.is_fresh { :fresh(from) } else { :group(from.id) }
  }

  leaves_others = taken is not none and from.things.size > 1
  own_id = if move.is_fresh or leaves_others { next_id(design) } else { from.id }
  for (target, id) in [
    (Target.into(host.id), host.id),
    (Target.beside(Spot { side: move.side else :front, neighbors: [host.id] }), own_id),
  ] {
    after = moved(design, cargo, target)
    landed = find_group(after, id) else panic("the cargo is somewhere")
    if id == host.id { expect landed.appetite == host.appetite }
    if id == host.id and not host.things.is_empty() {
      expect (landed.is_turned, landed.rows) == (host.is_turned, host.rows)
    } else {
      as_it_was = with_group_changed(after, id, it => it.is_turned = from.is_turned)
      swung = with_group_changed(after, id, it => it.is_turned = not from.is_turned)
      expect landed.rows == if leaves_others { 1 } else { from.rows }
      expect (landed.is_turned != from.is_turned)
        == (shortfall_of(swung).total() < shortfall_of(as_it_was).total())
    }

    expect groups.all(group => group == from or group == host or after.groups().has(group))
  }
}
