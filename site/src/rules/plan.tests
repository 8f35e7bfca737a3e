import ./alignment { bridge }
import ./design { DividerSettings, Drawer, Thickness }
import ./geometry { Side, Span }
import ./joints { joint_kind }
import ./samples { Addition, behind, beside, box, built_from, random_design }

const four =
  beside(behind(box(1, 50, 100), box(2, 50, 100)), behind(box(3, 90, 100), box(4, 90, 100)))

const grid = Design { drawer: Drawer { width: 3040, depth: 2640 }, finger_room: 50, layout: four }

fn joint_kinds(plan: Plan) -> List<Text> {
  plan.slotted_strips.flat_map(
    slotted => slotted.slots
      .filter(slot => slot.opens == :top)
      .map(slot => Text(joint_kind(slotted.strip, plan.slotted_strips[slot.partner].strip).name))
  )
}

test "four compartments need two strips that cross" {
  plan = plan_for(grid)
  expect plan.fits()
  expect plan.compartments.map(it => (it.area.x.length(), it.area.y.length()))
    == [(1300, 1300), (1300, 1300), (1700, 1300), (1700, 1300)]
  expect plan.slotted_strips.map(slotted => slotted.strip.length()) == [3030, 2630]
  expect joint_kinds(plan) == ["crossing"]
}

test "a frame adds four corners, and a tee for each end" {
  kinds = joint_kinds(plan_for(Design { ..grid, dividers: DividerSettings { has_frame: true } }))
  expect ["corner", "tee", "crossing"].map(kind => kinds.count(it => it == kind)) == [4, 4, 1]
}

test "a plan stops fitting when the drawer is a tenth of a millimeter too small" {
  expect plan_for(Design { ..grid, drawer: Drawer { width: 1640, depth: 2240 } }).fits()
  tight = plan_for(Design { ..grid, drawer: Drawer { width: 1639, depth: 2200 } })
  expect tight.shortfall == Shortfall { width: 1, depth: 40 }
}

test "a strip is butted if there's no room to move its slot clear of another" {
  layout = beside(behind(box(1, 50, 100), box(2, 50, 100)), behind(box(3, 50, 102), box(4, 50, 98)))
  plan = plan_for(Design { drawer: Drawer { depth: 2040 }, finger_room: 0, layout })
  expect plan.slotted_strips.map(slotted => slotted.slots.size) == [1, 1, 0]
  expect plan.to_glue().map(letter) == ["C"] and plan.loose().is_empty()
}

test "an empty drawer has nothing to cut" {
  plan = plan_for(Design { dividers: DividerSettings { has_frame: true } })
  expect plan.fits() and plan.slotted_strips.is_empty()
}

expect [0, 25, 26, 27].map(letter) == ["A", "Z", "AA", "AB"]
expect Set.of(List.filled_by(100, letter)).size == 100

// Small drawers are often full or overfull, which is when dividers crowd each other.
fn generated(additions: [Addition], thickness: Thickness, has_frame: Bool, side: u8) -> Design {
  drawer = Drawer { width: 500 + Int(side) * 20, depth: 500 + Int(side) * 15 }
  Design {
    drawer,
    dividers: DividerSettings { thickness, has_frame },
    layout: built_from(additions),
  }
}

fn expect_to_go_together(plan: Plan, dividers: DividerSettings) {
  for i, slotted in plan.slotted_strips {
    expect slotted.strip.edge().length() == dividers.thickness
    for other in plan.slotted_strips[..i] {
      expect other.strip.runs != slotted.strip.runs
        or not other.strip.area.overlaps(slotted.strip.area)
    }

    for j, slot in slotted.slots {
      expect slotted.strip.span().contains(slot.span)
      expect slotted.slots[..j].all(other => not other.span.grown(bridge).overlaps(slot.span))
    }
  }
}

fn expect_walls(plan: Plan, dividers: DividerSettings) {
  for compartment in plan.compartments {
    for facing in Side.all {
      span = compartment.area.span(facing.axis)
      at = if facing.is_first { span.from - 1 } else { span.to }
      sliver = compartment.area.with_span(facing.axis, Span { from: at, to: at + 1 })
      is_drawer_wall = not dividers.has_frame and not plan.bounds.contains(sliver)
      expect is_drawer_wall
        or plan.slotted_strips.any(slotted => slotted.strip.area.contains(sliver))
    }
  }
}

test "every set can be cut and put together, and walls in every compartment" (
  additions: [Addition],
  thickness: Thickness,
  has_frame: Bool,
  side: u8,
) {
  design = generated(additions, thickness, has_frame, side)
  plan = plan_for(design)
  expect_to_go_together(plan, design.dividers)
  expect_walls(plan, design.dividers)
}

test "so can a set for up to 40 compartments of mixed things" (seed: u32) {
  design = random_design(seed)
  plan = plan_for(design)
  expect_to_go_together(plan, design.dividers)
  expect_walls(plan, design.dividers)
}

// The tests on random designs would show little if these never came up.
test "random designs include full drawers that fit, and have crossings and glued ends" {
  plans = List.filled_by(120, seed => plan_for(random_design(u32(seed)))).filter(it => it.fits())
  full = plans.filter(plan => plan.compartments.size == 40)
  expect plans.size >= 100 and full.size >= 20
  expect full.any(plan => joint_kinds(plan).has("crossing"))
  expect full.any(plan => plan.slotted_strips.count(slotted => plan.is_butted(slotted)) >= 2)
}

test "strips are cut down to leave 3 mm under the top of the drawer" {
  heights = [669, 670, 671, 690].map(
    height => plan_for(Design {
      ..grid,
      drawer: Drawer { height: 700 },
      dividers: DividerSettings { height },
    }).strip_height
  )
  expect heights == [669, 670, 670, 670]
}
