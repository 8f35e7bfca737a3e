import ./catalog { Example }
import ./samples { beside, box }

fn row_of(count: Int) -> Design {
  var layout = box(0, 10, 10)
  for id in 1..count { layout = beside(layout, box(id, 10, 10)) }
  Design { layout }
}

test "a design reads back as it was written" {
  design =
    each(Example.kitchen.design(), Example.desk.design(), Design {}, row_of(most_compartments))
  expect read(write(design)) == design
}

test "text that breaks the rules isn't read" {
  expect read("drawer") is none
  expect read(write(Design {}).replace("4000", "-1")) is none
  expect read(write(Design { layout: beside(box(1, 10, 10), box(1, 10, 10)) })) is none
  expect read(write(row_of(most_compartments + 1))) is none
}
