import ./plan { plan_for }

test "every example fits its drawer, closes and locks together" {
  design = each(Example.all).design()
  plan = plan_for(design)
  expect plan.fits() and plan.too_tall.is_empty()
  expect plan.slotted_strips.all(slotted => not slotted.slots.is_empty())
    and plan.sliding().is_empty()
  ids = design.groups().map(group => group.id) + design.things().map(thing => thing.id)
  expect Set.of(ids).size == ids.size
}

test "cutlery nests, and pads of notes don't" {
  expect Kind.forks.thing().pile_height() == 48 * mm
  expect Kind.notes.thing().pile_height() == 30 * mm
  expect Kind.pens.thing().pile_count() == 4
}
