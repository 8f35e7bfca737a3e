import ./catalog { Example }
import ./plan { plan_for }
import ./samples { random_design }
import ./templates { templates_for }
import ./units { mm }

// Letters of no size at all would satisfy the claims. There's always room for 2 mm at the drawer's
// scale, since a compartment is at least 20 mm each way.
test "each letter is on its own strip and no other, and doesn't shrink away" (seed: u32) {
  plan = plan_for(random_design(seed))
  for i, label in labels_for(plan, templates_for(plan, 0)) {
    expect label.em >= 2 * mm
    for j, slotted in plan.slotted_strips {
      expect slotted.strip.area.has_point(label.middle.x, label.middle.y) == (i == j)
    }
  }
}

test "an ordinary drawer's letters are all at full size" {
  plan = plan_for(each(Example.all).design())
  expect labels_for(plan, templates_for(plan, 0)).map(label => label.em)
    == List.filled(plan.slotted_strips.size, full_em(plan))
}
