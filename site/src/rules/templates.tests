import ./design { Board, Design, Drawer }
import ./plan { plan_for }
import ./samples { Addition, behind, beside, box, built_from }

// A is 203 mm long, from back to front. B comes from the left wall, and ends in the middle of it.
const tee = Design {
  drawer: Drawer { width: 2040, depth: 2040 },
  layout: beside(behind(box(1, 50, 50), box(2, 50, 50)), box(3, 50, 50)),
}

test "a slot has its play, and one at the end takes the corner away" {
  expect templates_for(plan_for(tee), 1).map(template => template.points()) == [
    "0,0 99.9,0 99.9,25 103.1,25 103.1,0 203,0 203,50 0,50",
    "0,0 103,0 103,25 99.9,25 99.9,50 0,50",
  ]
}

test "a plan that doesn't fit has no templates" {
  expect templates_for(plan_for(Design { ..tee, drawer: Drawer { width: 1000 } }), 1).is_empty()
}

test "the file for a laser cutter is measured in millimeters" {
  svg = as_svg(templates_for(plan_for(tee), 0))
  expect svg.contains(`width="211mm" height="112mm" viewBox="0 0 211 112"`)
  expect svg.contains(`translate(4 58)`) and svg.contains(`"0,0 103,0 103,25 100,25 100,50 0,50"`)
}

// Whether a point is inside a polygon, by counting the edges to its left. Points are doubled, so
// that an odd one is never on an edge.
fn encloses(outline: [Point], x: Int, y: Int) -> Bool {
  var crossings = 0
  for i, a in outline {
    b = outline[(i + 1) % outline.size]
    if 2 * a.x < x and 2 * min(a.y, b.y) < y < 2 * max(a.y, b.y) { crossings += 1 }
  }

  crossings % 2 == 1
}

test "at each joint, the outlines leave wood below in the earlier strip and above in the later" (
  additions: [Addition],
  has_frame: Bool,
) {
  roomy = Drawer { width: 15_000, depth: 15_000, height: 600 }
  plan =
    plan_for(Design { drawer: roomy, board: Board { has_frame }, layout: built_from(additions) })
  expect plan.fits()
  outlines = templates_for(plan, 1).map(template => template.outline())
  for i, part in plan.parts {
    for j, other in plan.parts {
      if not part.strip.joins(other.strip) { continue }
      for at in [other.strip.edge().from, other.strip.edge().to - 1] {
        x = 2 * (at - part.strip.span().from) + 1
        expect [1, 499, 501, 999].map(y => encloses(outlines[i], x, y))
          == [i > j, i > j, i < j, i < j]
      }
    }
  }
}
