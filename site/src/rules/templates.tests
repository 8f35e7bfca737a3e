import ./design { Design, DividerSettings, Drawer }
import ./geometry { Extent, Rect }
import ./plan { plan_for }
import ./reading { between, corners, encloses, expect_outline, numbers, tenths }
import ./samples { Addition, built_from, random_design, three_boxes }

test "a slot has its play, and one at the end takes the corner away" {
  expect templates_for(plan_for(three_boxes), 1).map(template => template.points()) == [
    "0,0 99.9,0 99.9,25 103.1,25 103.1,0 203,0 203,50 0,50",
    "0,0 103,0 103,25 99.9,25 99.9,50 0,50",
  ]
}

test "a plan that doesn't fit has no templates" {
  expect templates_for(plan_for(Design { ..three_boxes, drawer: Drawer { width: 1000 } }), 1)
    .is_empty()
}

test "the file for a laser cutter is measured in millimeters" {
  svg = as_svg(templates_for(plan_for(three_boxes), 0))
  expect svg.contains(`width="211mm" height="112mm" viewBox="0 0 211 112"`)
  expect svg.contains(`translate(4 58)`) and svg.contains(`"0,0 103,0 103,25 100,25 100,50 0,50"`)
}

// A capital rises under 0.8 of its size, and the tail of a J or a Q drops under a quarter.
test "all of an engraved letter is on its strip, and only one under 10 mm has a smaller letter" {
  for height in 20..=1500 {
    svg = as_svg([Template { letter: "Q", runs: :x, length: 1000, height, notches: [] }])
    text = between(svg, "<text", ">")
    expect text.contains("font-size") == (height < 100)
    em = tenths(between(if height < 100 { text } else { svg }, `font-size="`, `"`))
    y = tenths(between(text, ` y="`, `"`))
    expect em * 4 / 5 < y < height - em / 4
    expect if height < 100 { 2 * em > height } else { em == 60 and y == height / 2 + 20 }
  }
}

test "at each joint, the outlines leave wood below in the earlier strip and above in the later" (
  additions: [Addition],
  has_frame: Bool,
) {
  roomy = Drawer { width: 15_000, depth: 15_000, height: 600 }
  plan = plan_for(Design {
    drawer: roomy,
    dividers: DividerSettings { has_frame },
    layout: built_from(additions),
  })

  expect plan.fits()
  outlines = templates_for(plan, 1).map(template => template.outline())
  for i, slotted in plan.slotted_strips {
    for j, other in plan.slotted_strips {
      if not slotted.strip.joins(other.strip) { continue }
      for at in [other.strip.edge().from, other.strip.edge().to - 1] {
        x = 2 * (at - slotted.strip.span().from) + 1
        expect [1, 499, 501, 999].map(y => encloses(outlines[i], x, y))
          == [i > j, i > j, i < j, i < j]
      }
    }
  }
}

// The longest file has 43 strips of 150 mm, and its margins.
test "every length that a drawing can have is written exactly" {
  for length in 0..=70_000 {
    expect in_mm(length)
      == if length % 10 == 0 { "{length / 10}" } else { "{length / 10}.{length % 10}" }
  }
}

test "the file has each strip's line to cut, at full size and clear of the others" (seed: u32) {
  design = random_design(seed)
  plan = plan_for(design)
  if not plan.fits() { return }
  svg = as_svg(templates_for(plan, design.dividers.fit.play))
  page = Extent {
    width: tenths(between(svg, ` width="`, `mm"`)),
    depth: tenths(between(svg, ` height="`, `mm"`)),
  }

  expect numbers(between(svg, `viewBox="`, `"`)) == [0, 0, page.width, page.depth]

  groups = svg.split_text("<g ").list()[1..]
  expect groups.size == plan.slotted_strips.size
  var taken = List<Rect>()
  for i, group in groups {
    points = between(group, `points="`, `"`)
    expect_outline(points, i, plan, design)

    [left, top] =
      numbers(between(group, `transform="`, `"`)) else panic("it's moved by two numbers")
    area = Rect.at(left, top, Extent {
      width: plan.slotted_strips[i].strip.length(),
      depth: plan.strip_height,
    })

    expect Rect.at(0, 0, page).contains(area.grown(mm))
      and taken.all(it => not it.overlaps(area.grown(mm)))
    taken.push(area)

    // The letter is engraved on the strip itself.
    expect between(group, `fill="blue">`, "<") == letter(i)
    (x, y) = (tenths(between(group, ` x="`, `"`)), tenths(between(group, ` y="`, `"`)))
    expect [0, y].all(down => encloses(corners(points), 2 * x + 1, 2 * down + 1))
  }
}
