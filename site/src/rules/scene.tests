import ./catalog { Example }
import ./plan { plan_for }

fn volume(area: Rect, height: Int) -> Int { area.x.length() * area.y.length() * height }

test "the blocks are each strip less its slots, and no two are in the same place" {
  plan = plan_for(each(Example.all).design())
  blocks = blocks_of(plan)
  for i, slotted in plan.slotted_strips {
    wood = volume(slotted.strip.area, plan.strip_height)
      - slotted.slots.sum(slot => volume(slotted.floor_under(slot), slot.depth))
    expect blocks
        .filter(block => block.strip == i)
        .sum(block => volume(block.area, block.z.length()))
      == wood
  }

  for i, block in blocks {
    expect blocks[..i].all(
      other => not (other.area.overlaps(block.area) and other.z.overlaps(block.z))
    )
  }
}

test "a block's top is above its foot, and its front is nearer than its back" {
  faces = faces_of(
    Rect { x: Span { from: 0, to: 100 }, y: Span { from: 0, to: 100 } },
    Span { from: 0, to: 100 },
  )
  expect faces.top == "0,-77 93,-53 56,7 -37,-17"
  expect faces.front == "-37,-17 56,7 56,84 -37,60"
}
