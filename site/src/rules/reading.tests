// Reads drawings back, for the tests of what's downloaded and printed. It shares no code with what
// draws them.
import ./design { Design }
import ./geometry { Point, Span }
import ./plan { Plan }

// What follows the first `before` in some text, up to `after`.
pub fn between(text: Str, before: Str, after: Str) -> Text {
  (text.cut_text(before).1 else panic("there's no {before}")).cut_text(after).0
}

// The points of each polygon in an SVG file.
pub fn outlines_in(svg: Str) -> List<Text> {
  svg.split_text(`points="`).list()[1..].map(rest => Text(rest.cut('"').0))
}

// A number of millimeters such as "12.5", in tenths.
pub fn tenths(text: Str) -> Int {
  exact = 10.0 * (text.to_float() else panic("{text} isn't a number"))
  expect (exact - exact.round()).abs() < 0.000_001
  exact.round().to_int() else panic("{text} is too large")
}

// The numbers in text such as "0 0 12.5 4" or "translate(4 58)", in tenths.
pub fn numbers(text: Str) -> List<Int> {
  text
    .replace("translate(", "")
    .replace(")", "")
    .replace(",", " ")
    .words()
    .list()
    .map(word => tenths(word))
}

pub fn corners(points: Str) -> List<Point> {
  all = numbers(points)
  List.filled_by(all.size / 2, i => Point { x: all[2 * i], y: all[2 * i + 1] })
}

// Whether a point is inside a polygon, by counting the edges to its left. Points are doubled, so
// that an odd one is never on an edge.
pub fn encloses(outline: [Point], x: Int, y: Int) -> Bool {
  var crossings = 0
  for i, a in outline {
    b = outline[(i + 1) % outline.size]
    if 2 * a.x < x and 2 * min(a.y, b.y) < y < 2 * max(a.y, b.y) { crossings += 1 }
  }

  crossings % 2 == 1
}

// Expects an SVG polygon's points to be the line to cut for one strip. The shape is worked out from
// where the strips stand, and not from their slots.
pub fn expect_outline(points: Str, index: Int, plan: Plan, design: Design) {
  (outline, strip) = (corners(points), plan.slotted_strips[index].strip)
  (start, length) = (strip.span().from, strip.length())
  height = min(design.dividers.height, design.drawer.height - design.drawer.liner - 30)
  play = match design.dividers.fit {
    :exact => 0
    :easy => 1
    :loose => 2
  }

  // A later strip comes down into the top half, and an earlier one takes the rest.
  var holes = List<(Span, Span)>()
  for i, other in plan.slotted_strips {
    if i == index or not other.strip.area.overlaps(strip.area) { continue }
    along = other.strip.area.span(strip.runs).moved(-start).grown(play)
    holes.push(
      (
        along,
        if i > index {
          Span { from: 0, to: height / 2 }
        } else {
          Span { from: height / 2, to: height }
        },
      )
    )
  }

  // The line turns only at these places, so it's enough to look on each side of them.
  xs = [0, length] + holes.flat_map(hole => [hole.0.from, hole.0.to])
  ys = [0, height / 2, height]
  for i, corner in outline {
    next = outline[(i + 1) % outline.size]
    expect xs.has(corner.x) and ys.has(corner.y) and (corner.x == next.x) != (corner.y == next.y)
  }

  for x in xs.flat_map(it => [it - 1, it]) {
    for y in ys.flat_map(it => [it - 1, it]) {
      is_hole =
        holes.any(((along, down)) => along.from <= x < along.to and down.from <= y < down.to)
      expect encloses(outline, 2 * x + 1, 2 * y + 1)
        == (0 <= x < length and 0 <= y < height and not is_hole)
    }
  }
}
