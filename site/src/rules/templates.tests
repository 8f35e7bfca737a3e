import ./design { Design, DividerSettings, Drawer }
import ./plan { plan_for }
import ./reading { encloses }
import ./samples { Addition, built_from, three_boxes }

test "a slot has its play, and one at the end takes the corner away" {
  expect templates_for(plan_for(three_boxes), 1).map(template => template.points()) == [
    "0,0 99.9,0 99.9,25 103.1,25 103.1,0 203,0 203,50 0,50",
    "0,0 103,0 103,25 99.9,25 99.9,50 0,50",
  ]
}

test "a plan that doesn't fit has no templates" {
  expect templates_for(plan_for(Design { ..three_boxes, drawer: Drawer { width: 1000 } }), 1)
    .is_empty()
}

test "at each joint, the outlines leave wood below in the earlier strip and above in the later" (
  additions: [Addition],
  has_frame: Bool,
) {
  roomy = Drawer { width: 15_000, depth: 15_000, height: 600 }
  plan = plan_for(Design {
    drawer: roomy,
    dividers: DividerSettings { has_frame },
    layout: built_from(additions),
  })

  expect plan.fits()
  outlines = templates_for(plan, 1).map(template => template.outline())
  for i, slotted in plan.slotted_strips {
    for j, other in plan.slotted_strips {
      if not slotted.strip.joins(other.strip) { continue }
      for at in [other.strip.edge().from, other.strip.edge().to - 1] {
        x = 2 * (at - slotted.strip.span().from) + 1
        expect [1, 499, 501, 999].map(y => encloses(outlines[i], x, y))
          == [i > j, i > j, i < j, i < j]
      }
    }
  }
}
