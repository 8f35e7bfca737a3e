import ./arrange
import ./catalog { Example, Kind }
import ./design { DividerSettings }
import ./edits
import ./geometry { Side }
import ./group { Group }
import ./layout { Layout, Spot }
import ./samples { beside, box, row_of_boxes }
import ./stock { StockBoard }
import ./thing { Thing }

test "a design reads back as it was written" {
  design = each(
    Example.kitchen.design(),
    Example.desk.design(),
    Design {},
    Design { layout: row_of_boxes(most_compartments, 10, 10) },
  )
  expect read(write(design)) == design
}

test "a saved drawer keeps its own words for the dividers' settings and the boards" {
  text = [
    `{"unit":"millimeters","drawer":{"width":4000,"depth":4500,"height":700,"liner":20},`,
    `"board":{"thickness":60,"height":450,"fit":"loose","has_frame":true},"finger_room":60,`,
    `"stock":{"is_used":true,"length":9000,"width":800,"margin":30,"kerf":10}}`,
  ].join("")

  design = Design {
    drawer: Drawer { liner: 20 },
    dividers: DividerSettings { thickness: 60, height: 450, fit: :loose, has_frame: true },
    stock: StockBoard { is_used: true, length: 9000, width: 800, margin: 30, kerf: 10 },
  }

  expect read(text) == design and write(design) == text
}

type Edit = add(Kind) | drop_in(Kind) | drop_beside(Kind, Side) | take_out(Side) | remove

fn edited(design: Design, change: Edit) -> Design {
  host = design.groups().first()?.id else 0
  thing = design.things().first()?.id else 0
  match change {
    :add(kind) => arrange.with_group_added(design, kind.group())
    :drop_in(kind) => edits.moved(design, :fresh(kind.group()), :into(host))
    :drop_beside(kind, side) => edits.moved(design, :fresh(kind.group()), :beside(Spot { side }))
    :take_out(side) => edits.moved(design, :thing(thing), :beside(Spot { side }))
    :remove => edits.without_thing(design, thing)
  }
}

test "whatever is read can be edited, and still reads back" (
  group_id: u32,
  thing_id: u32,
  changes: [Edit],
) {
  things: List<Thing> = [Thing { ..Kind.forks.thing(), id: thing_id }]
  var design = read(write(Design { layout: Layout.group(Group { id: group_id, things }) })) else {
    expect group_id == thing_id
    return
  }

  for change in changes[..min(changes.size, 8)] {
    design = edited(design, change)
    expect read(write(design)) == design
  }
}

test "text that breaks the rules isn't read" {
  expect read("drawer") is none
  expect read(write(Design {}).replace("4000", "-1")) is none
  expect read(write(Design { layout: beside(box(1, 10, 10), box(1, 10, 10)) })) is none
  expect read(write(Design { layout: row_of_boxes(most_compartments + 1, 10, 10) })) is none
  expect read(
    write(Design { layout: box(0, 10, 10) }).replace(`"rows":1`, each(`"rows":0`, `"rows":25`))
  ) is none
  expect read(write(Design {}).replace(`"kerf":2`, each(`"kerf":-1`, `"kerf":51`))) is none
  expect read(write(Design {}).replace(`"liner":0`, each(`"liner":-1`, `"liner":101`))) is none
}
