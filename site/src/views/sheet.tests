import test_tabs { BrowserTab, css }
import ../pages { four_boxes, open_at }
import ../rules/design { Design, DividerSettings, Drawer, Fit }
import ../rules/geometry { Extent, Rect, Span }
import ../rules/plan { plan_for }
import ../rules/reading { expect_outline, numbers, outlines_in, tenths }
import ../rules/samples { random_design }

with test_tabs

// The letter that says which strip goes in a slot.
data Mark { letter: Text, x: Int, y: Int }

// One part of a template, as the page draws it. `window` and `joins` are measured along the strip.
data DrawnPart {
  letter: Text,
  caption: Text,
  points: Text,
  window: Span,
  joins: List<Int>,
  marks: List<Mark>,
}

fn read(tab: BrowserTab, selector: Str, name: Str) -> Text {
  tab.attribute(css(selector), name) else panic("{selector} has no {name}")
}

// Also expects each part to be at full size, on its sheet and clear of the others.
fn read_sheet(tab: BrowserTab, number: Int, height: Int) -> List<DrawnPart> {
  sheet = ".sheet:nth-child({number})"
  expect ["width", "height", "viewBox", "font-size"].map(name => read(tab, sheet, name))
    == ["256mm", "188mm", "0 0 256 188", "3.2"]

  var drawn = List<DrawnPart>(), taken = List<Rect>()
  for i in 0..tab.count(css("{sheet} .part")) {
    part = "{sheet} > g:nth-of-type({i + 3})"  // The first two are the rulers.
    frame = ["x", "y", "width", "height"].map(name => tenths(read(tab, "{part} > svg", name)))
    expect numbers(read(tab, "{part} > svg", "viewBox")) == [0, 0, frame[2], frame[3]]

    (place, shift) =
      (numbers(read(tab, part, "transform")), numbers(read(tab, "{part} > svg > g", "transform")))
    expect 0 < shift[1] and shift[1] + height < frame[3]
    area =
      Rect.at(place[0] + frame[0], place[1] + frame[1], Extent { width: frame[2], depth: frame[3] })
    expect Rect.at(0, 0, Extent { width: 2560, depth: 1880 }).contains(area)
      and taken.all(it => not it.overlaps(area))
    taken.push(area)

    joins = List.filled_by(tab.count(css("{part} .join")), nth => {
      tenths(read(tab, "{part} path:nth-of-type({nth + 1})", "d")[1..].cut(' ').0)
    })

    letters = tab.texts(css("{part} .partner"))
    marks = List.filled_by(letters.size, nth => {
      mark = "{part} .partner:nth-of-type({nth + 1})"
      Mark {
        letter: letters[nth],
        x: tenths(read(tab, mark, "x")),
        y: tenths(read(tab, mark, "y")),
      }
    })

    drawn.push(DrawnPart {
      letter: tab.texts(css("{part} .heading"))[0],
      caption: tab.texts(css("{part} .caption"))[0],
      points: read(tab, "{part} polygon", "points"),
      window: Span { from: -shift[0], to: frame[2] - shift[0] },
      joins,
      marks,
    })
  }

  drawn
}

fn expect_sheets(design: Design) {
  (plan, tab) = (plan_for(design), open_at("Cut", design))
  expect plan.fits() and not plan.slotted_strips.is_empty()
  var drawn = List<DrawnPart>()
  for number in 1..=tab.count(css(".sheet")) { drawn += read_sheet(tab, number, plan.strip_height) }
  expect Set.of(drawn.map(it => it.letter)).size == plan.slotted_strips.size

  for index, slotted in plan.slotted_strips {
    parts = drawn.filter(it => it.letter == letter(index)).sorted_by(it => it.window.from)
    expect_outline(parts[0].points, index, plan, design)

    // Taped together at their dashed lines, the parts show the strip from end to end. Each
    // goes on for 8 mm past its lines.
    expect parts[0].window.from < 0 and parts[parts.size - 1].window.to > slotted.strip.length()
    lines = parts[1..].map(part => part.joins[0])
    for i, part in parts {
      expect part.points == parts[0].points
      expect part.joins == lines[max(i - 1, 0)..min(i + 1, lines.size)]
      expect part.joins.all(line => part.window.from + 80 < line < part.window.to - 80)
      expect parts.size == 1 or part.caption.ends_with("part {i + 1} of {parts.size}")
      expect part.marks == parts[0].marks
    }

    // Each slot's letter is within 3 mm of its middle, on the half of the strip that it leaves.
    slots = slotted.slots.sorted_by(it => it.span.from)
    expect parts[0].marks.map(it => it.letter) == slots.map(it => letter(it.partner))
    for i, mark in parts[0].marks {
      expect (slotted.strip.span().from + mark.x - slots[i].span.middle()).abs() <= 30
      expect 0 < mark.y < plan.strip_height
        and (2 * mark.y > plan.strip_height) == (slots[i].opens == :top)
    }
  }
}

test "the sheets show all of every strip's line to cut" {
  set_time_limit(120s)
  expect_sheets(random_design(each(6, 63, 109, 231)))
}

test "each fit gives its own slots, on the sheets and in the file" {
  design = Design {
    ..four_boxes,
    dividers: DividerSettings { fit: each(Fit.exact, Fit.easy, Fit.loose) },
  }

  expect_sheets(design)

  tab = open_at("Cut", design)
  tab.click("SVG for a laser cutter")
  polygons = outlines_in(tab.downloads()[0].text())
  expect polygons.size == 2
  for i, points in polygons { expect_outline(points, i, plan_for(design), design) }
}

test "the sheets show all of the longest strips too, however the rows fill a sheet" {
  height = each(100, 170, 270, 795, 1500)
  drawer = Drawer { width: 15_000, depth: 2450, height: 2000 }
  expect_sheets(Design {
    ..four_boxes,
    drawer,
    dividers: DividerSettings { height, has_frame: true },
  })
}

fn low_strips(height: Int) -> Design {
  drawer = Drawer { ..four_boxes.drawer, height: height + 130, liner: 100 }
  Design { ..four_boxes, drawer, dividers: DividerSettings { has_frame: true } }
}

test "the sheets show all of the lowest strips that a liner can leave" {
  expect_sheets(low_strips(each(20, 21, 70, 99)))
}

// A capital rises under 0.8 of its size, and the tail of a J or a Q drops under a quarter.
test "all of a slot's letter is on the wood beyond it, and it's smaller only under 10 mm" {
  (height, size) = each((20, 8), (21, 8), (70, 28), (100, 32), (500, 32))
  tab = open_at("Cut", low_strips(height))

  // B has a slot from below for A, and others from above.
  first_of_b = ".sheet:first-child .part:nth-of-type(5)"
  expect tab.texts(css("{first_of_b} .heading")) == ["B"]
  letters = tab.texts(css("{first_of_b} .partner"))
  expect letters.size == 3 and letters.has("A")
  for nth, partner in letters {
    mark = "{first_of_b} .partner:nth-of-type({nth + 1})"
    (y, em) = (tenths(read(tab, mark, "y")), tenths(read(tab, mark, "font-size")))
    (top, bottom) = if partner == "A" { (0, height / 2) } else { (height / 2, height) }
    expect em == size and top < y - em * 4 / 5 and y + em / 4 <= bottom
  }
}

test "in print, every outline is as long and as high as its strip" {
  design = random_design(231)
  (plan, tab) = (plan_for(design), open_at("Cut", design))
  tab.set_printing(true)
  letters = tab.texts(css(".part .heading"))
  boxes = tab.bounding_boxes(css(".sheet polygon"))
  expect boxes.size == letters.size and boxes.size >= plan.slotted_strips.size
  for i, slotted in plan.slotted_strips {
    for nth, box in boxes {
      if letters[nth] != letter(i) { continue }
      expect [box.width, box.height].map(pixels => (pixels * 254.0 / 96.0).to_fixed(0))
        == ["{slotted.strip.length()}", "{plan.strip_height}"]
    }
  }
}
