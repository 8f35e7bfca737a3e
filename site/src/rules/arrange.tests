import ./catalog { Example, Kind }
import ./design { DividerSettings, Drawer, drawer_sides, ease }
import ./samples { Addition, behind, beside, box, built_from, row_of_boxes }
import ./thing { Count, Thing }
import ./units { mm }

test "a thing that's too long to lie straight is added crosswise" {
  shallow = Design { drawer: Drawer { width: 5000, depth: 3000 } }
  design = with_group_added(with_group_added(shallow, Kind.forks.group()), Kind.rolling_pin.group())
  expect fits(design)
  expect edits.holder_of(design, 4)?.is_turned == true
}

// Each place of its own that the Move menu offers a compartment.
fn spots_in_menu(design: Design) -> List<Spot> {
  Side.all.flat_map(
    side => [Spot { side }] + design.groups().map(group => Spot { side, neighbors: [group.id] })
  )
}

// The drawer is made just large enough for one of those places, and has any room to spare one way.
test "if the Move menu has a place where a new compartment fits, it's put where it fits" (
  additions: [Addition],
  kind: Kind?,
  which: u8,
  is_turned: Bool,
  has_frame: Bool,
  spare: u8,
  spare_side: Side,
) {
  layout = built_from(additions)
  var design = Design { dividers: DividerSettings { has_frame }, layout }
  fresh = kind?.group() else Group { id: 0 }
  group = edits.numbered(design, fresh)
  spots = spots_in_menu(design)
  by_hand = layout.with_group(Group { ..group, is_turned }, spots[Int(which) % spots.size])
  sides = [Side.left, :back]
    .map(
      side => need(by_hand, design.spacing()).along(side.axis)
        + ease
        + 2 * design.frame_thickness()
        + if side.axis == spare_side.axis { Int(spare) * mm } else { 0 }
    )
    .map(length => length.clamp(drawer_sides.from, drawer_sides.to))
  design.drawer = Drawer { width: sides[0], depth: sides[1] }

  added = with_group_added(design, fresh)
  expect fits(added) or not fits(Design { ..design, layout: by_hand })

  // The others keep their order, turn and rows.
  expect edits.without_group(added, group.id) == design
  expect edits.find_group(added, group.id)?.things == group.things
}

test "a search fits six boxes into a drawer that's exactly large enough" {
  layout = row_of_boxes(6, 100, 150)
  design = Design { drawer: Drawer { width: 3070, depth: 3040 }, finger_room: 0, layout }
  expect not fits(design)
  expect any seed in 0..4 { fits(searched(design, seed)) }
}

type ThingSide = Int where 8 * mm <= it <= 55 * mm

test "things that are alike are found room for, in any drawer that takes them in a grid" (
  count: Count,
  across: Count,
  width: ThingSide,
  length: ThingSide,
  is_sideways: Bool,
) {
  // The drawer has 2 mm between them, 6 mm for fingers on each side, and the set's 1 mm of ease.
  sides = [(across, width), (count.ceil_div(across), length)].map(
    ((how_many, side)) => max(how_many * (side + 2 * mm) + 11 * mm, 50 * mm)
  )
  (wide, deep) = if is_sideways { (sides[1], sides[0]) } else { (sides[0], sides[1]) }
  things: List<Thing> = [Thing { id: 2, name: "Alike", length, width, height: mm, count }]
  design = Design {
    drawer: Drawer { width: wide, depth: deep },
    layout: Layout.group(Group { id: 1, things }),
  }

  found = chosen(design, List.filled_by(6, seed => searched(design, seed)))
  expect fits(found) and found.things() == things
}

// One row is 1 mm too wide and leaves half of the depth free, while two rows fill all of it.
test "rows that fit are found, even if a near miss is more compact" {
  things: List<Thing> = [
    Thing { id: 2, name: "Long", length: 2000, width: 300, height: 10, count: 3 },
  ]
  design = Design {
    drawer: Drawer { width: 1060, depth: 4150 },
    layout: Layout.group(Group { id: 1, things }),
  }

  expect shortfall_of(design).total() == 1 * mm
  expect searched(design, each(0..6)).groups().map(group => group.rows) == [2]
}

test "twelve jars get rows among other things too, and a stack's rows are left alone" {
  var design = Design {}
  for group in [
    Group { id: 0, things: [Thing { ..Kind.spice_jars.thing(), count: 12 }] },
    Group { ..Kind.forks.group(), rows: 5 },
    Kind.knives.group(),
    Kind.spatula.group(),
  ] {
    design = with_group_added(design, group)
  }

  found = searched(design, each(0..6))
  expect not fits(design) and fits(found)
  expect found.groups().first_where(group => group.title() == "Forks")?.rows == 5
}

test "a search keeps every group and its things" {
  design = each(Example.all).design()
  found = searched(design, 7)
  expect found.layout != design.layout
  expect found.things().sorted_by(thing => thing.id) == design.things().sorted_by(thing => thing.id)
  expect found.groups().map(group => group.title()).sorted()
    == design.groups().map(group => group.title()).sorted()
}

test "a set that holds together is chosen over a neater one with a strip that can slide" {
  (a, b, c, d) = (box(1, 50, 50), box(2, 50, 50), box(3, 50, 50), box(4, 150, 50))
  sliding = Design { layout: behind(d, beside(a, beside(b, c))) }
  crossed = Design {
    dividers: DividerSettings { thickness: 200 },
    layout: behind(beside(a, b), beside(c, d)),
  }

  expect rating(sliding).cost < rating(crossed).cost
  expect chosen(Design {}, [sliding, crossed]) == crossed
}

test "there's nothing to search for in an empty drawer" {
  expect searched(Design {}, 1) == Design {}
}
