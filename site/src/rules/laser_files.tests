import ./catalog { Example }
import ./design { Design, Drawer }
import ./geometry { Point, Rect }
import ./laser { kerf_faults }
import ./plan { letter, plan_for }
import ./reading { between, corners, encloses, expect_outline, numbers, outlines_in, tenths }
import ./samples { board_layout_of, random_design, three_boxes }
import ./stock { Kerf }
import ./templates { templates_for }

test "the single file is measured in millimeters" {
  svg = single_svg(templates_for(plan_for(three_boxes), 0))
  expect svg.contains(`width="211mm" height="112mm" viewBox="0 0 211 112"`)
  expect svg.contains(`translate(4 58)`) and svg.contains(`"0,0 103,0 103,25 100,25 100,50 0,50"`)
}

// A capital rises under 0.8 of its size, and the tail of a J or a Q drops under a quarter.
test "all of an engraved letter is on its strip, and only one under 10 mm has a smaller letter" {
  for height in 20..=1500 {
    svg = single_svg([Template { letter: "Q", runs: :x, length: 1000, height, notches: [] }])
    text = between(svg, "<text", ">")
    expect text.contains("font-size") == (height < 100)
    em = tenths(between(if height < 100 { text } else { svg }, `font-size="`, `"`))
    y = tenths(between(text, ` y="`, `"`))
    expect em * 4 / 5 < y < height - em / 4
    expect if height < 100 { 2 * em > height } else { em == 60 and y == height / 2 + 20 }
  }
}

test "the single file has each strip's line to cut, at full size and clear of the others" (
  seed: u32,
) {
  design = random_design(seed)
  plan = plan_for(design)
  if not plan.fits() { return }
  svg = single_svg(templates_for(plan, design.dividers.fit.play))
  page = Extent {
    width: tenths(between(svg, ` width="`, `mm"`)),
    depth: tenths(between(svg, ` height="`, `mm"`)),
  }

  expect numbers(between(svg, `viewBox="`, `"`)) == [0, 0, page.width, page.depth]

  groups = svg.split_text("<g ").list()[1..]
  expect groups.size == plan.slotted_strips.size
  var taken = List<Rect>()
  for i, group in groups {
    points = between(group, `points="`, `"`)
    expect_outline(points, i, plan, design)

    [left, top] =
      numbers(between(group, `transform="`, `"`)) else panic("it's moved by two numbers")
    area = Rect.at(left, top, Extent {
      width: plan.slotted_strips[i].strip.length(),
      depth: plan.strip_height,
    })

    expect Rect.at(0, 0, page).contains(area.grown(mm))
      and taken.all(it => not it.overlaps(area.grown(mm)))
    taken.push(area)

    // The letter is engraved on the strip itself.
    expect between(group, `fill="blue">`, "<") == letter(i)
    (x, y) = (tenths(between(group, ` x="`, `"`)), tenths(between(group, ` y="`, `"`)))
    expect [0, y].all(down => encloses(corners(points), 2 * x + 1, 2 * down + 1))
  }
}

fn first_file(example: Example, kerf: Kerf) -> Text {
  design = Design { ..example.design(), stock: StockBoard { is_used: true, kerf } }
  board_svg(board_layout_of(design).strips_on(0), design.stock)
}

test "the workshop's lines run half the kerf outside the wood" {
  svg = first_file(:workshop, 2)
  expect svg.contains(`width="600mm" height="300mm" viewBox="0 0 600 300"`)
  expect outlines_in(svg)[..2] == [
    "4.9,4.9 174,4.9 174,27.4 180,27.4 180,4.9 294,4.9 294,27.4 300,27.4 300,4.9 454.1,4.9 454.1,50.1 4.9,50.1",
    "4.9,51.1 404.1,51.1 404.1,96.3 164,96.3 164,73.8 158,73.8 158,96.3 4.9,96.3",
  ]

  expect outlines_in(first_file(:workshop, 1))[0]
    .starts_with("4.95,4.95 173.95,4.95 173.95,27.45 180.05,27.45 ")
}

test "a slot at a strip's end stays open there" {
  expect outlines_in(first_file(:kitchen, 2))[0]
    == "4.9,29.9 8,29.9 8,4.9 561,4.9 561,29.9 564.1,29.9 564.1,55.1 4.9,55.1"
}

test "strips of 2 mm are cut at that height, and each is engraved with its own letter" {
  kitchen = Example.kitchen.design()
  drawer = Drawer { ..kitchen.drawer, height: 150, liner: 100 }
  design = Design { ..kitchen, drawer, stock: StockBoard { is_used: true } }
  svg = board_svg(board_layout_of(design).strips_on(0), design.stock)
  expect outlines_in(svg)[0] == "4.9,5.9 8,5.9 8,4.9 561,4.9 561,5.9 564.1,5.9 564.1,7.1 4.9,7.1"
  expect svg.contains(`<text x="284.5" y="6.4" font-size="1.2" fill="blue">A</text>`)
}

test "every place on a board is written exactly" {
  for length in 0..=60_000 {
    decimals = (length % 20 * 5).zero_pad(2)
    written = if length % 20 == 0 { "" } else { ".{decimals.strip_suffix("0") else decimals}" }
    expect twentieths_in_mm(length) == "{length / 20}{written}"
  }
}

// A line's corners, in hundredths of a millimeter.
fn in_hundredths(points: Str) -> List<Point> {
  all = points.replace(",", " ").words().list().map(word => {
    (whole, decimals) = word.cut('.')
    "{whole}{(decimals else "").pad_end(2, fill: '0')}".to_int() else panic("{word} isn't a length")
  })

  List.filled_by(all.size / 2, i => Point { x: all[2 * i], y: all[2 * i + 1] })
}

// The corners of what's left inside a clockwise line, once each edge has lost `burn` to the beam.
fn burned(line: [Point], burn: Int) -> List<Point> {
  List.filled_by(line.size, i => {
    (before, after) = (line[(i + line.size - 1) % line.size], line[(i + 1) % line.size])
    Point {
      x: line[i].x - burn * (after.y - before.y).clamp(-1, 1),
      y: line[i].y + burn * (after.x - before.x).clamp(-1, 1),
    }
  })
}

test "what a laser leaves of the boards is every strip, once, just as the plan has it" (
  seed: u32,
  stock: StockBoard,
) {
  drawn = random_design(seed)
  kerf = stock.kerf % drawn.slot_width()
  margin = max(stock.margin, kerf.ceil_div(2))
  (length, width) = (16_000 + stock.length % 14_000, 2500 + stock.width % 5000)
  design = Design { ..drawn, stock: StockBoard { is_used: true, length, width, margin, kerf } }
  (plan, board_layout) = (plan_for(design), board_layout_of(design))
  if not plan.fits() { return }
  expect kerf_faults(design).is_empty()

  var found = List<Int>()
  for board in 0..board_layout.board_count {
    svg = board_svg(board_layout.strips_on(board), design.stock)
    expect [` width="`, ` height="`].map(name => tenths(between(svg, name, `mm"`)))
      == [length, width]
    expect numbers(between(svg, `viewBox="`, `"`)) == [0, 0, length, width]
    for group in svg.split_text("<g>").list()[1..] {
      expect group.contains(`fill="none" stroke="red"`)
      name = between(group, `fill="blue">`, "<")
      index = List.filled_by(plan.slotted_strips.size, letter).find(name)
        else panic("{name} isn't a strip")
      found.push(index)

      line = in_hundredths(between(group, `points="`, `"`))
      expect line.all(it => 0 <= it.x <= 10 * length and 0 <= it.y <= 10 * width)
      (x, y) = (board_layout.strips[index].x, board_layout.strips[index].y)
      left = burned(line, 5 * kerf)
        .map(it => "{F64(it.x - 10 * x) / 100.0},{F64(it.y - 10 * y) / 100.0}")
        .join(" ")
      expect_outline(left, index, plan, design)

      // The letter is engraved on the strip itself.
      (along, down) = (tenths(between(group, ` x="`, `"`)), tenths(between(group, ` y="`, `"`)))
      expect encloses(corners(left), 2 * (along - x) + 1, 2 * (down - y) + 1)
    }
  }

  expect found.sorted() == List.filled_by(plan.slotted_strips.size, i => i)
}
