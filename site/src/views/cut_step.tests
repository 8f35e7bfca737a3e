import test_tabs { BrowserTab, css, role }
import ../pages { enter, four_boxes, lined_kitchen, open_at, open_on_boards, open_with, warnings }
import ../rules/catalog { Example }
import ../rules/design { Design, DividerSettings, Drawer }
import ../rules/plan { letter, plan_for }
import ../rules/reading { outlines_in }
import ../rules/samples { box, random_design, row_of_boxes }
import ../rules/stock { StockBoard }
import ../rules/units { Unit }

with test_tabs

fn cells(tab: BrowserTab) -> List<Text> {
  tab.texts(css(".cut-list td")).filter(text => not text.is_empty())
}

// Each strip's letter, its length, and its slots from above and from below.
fn rows(tab: BrowserTab) -> List<Text> {
  all = cells(tab)
  List.filled_by(all.size / 4, i => all[4 * i..4 * i + 4].join(" | ").replace("\n", " "))
}

test "the cut list has one slot from above and one from below for a crossing" {
  tab = open_at("Cut", four_boxes)
  expect cells(tab)
    == ["A", "303 mm", "129.9–133.1 (B)", "none", "B", "263 mm", "none", "109.9–113.1 (A)"]
  expect tab.texts(css(".stats dd")) == ["2", "566 mm", "50 mm", "3.2 mm"]
  expect tab.attribute(css(".letter", text: "A"), "transform") == "translate(2180 1115)"
  expect tab.attribute(css(".letter", text: "B"), "transform") == "translate(1315 1880)"
}

test "a frame round one compartment is four strips, each with a slot at both ends" {
  tab = open_at("Cut", Design {
    dividers: DividerSettings { has_frame: true },
    layout: box(1, 50, 50),
  })

  expect warnings(tab).is_empty() and tab.texts(css(".stats dd"))[..2] == ["4", "1696 mm"]
  expect rows(tab) == [
    "A | 449 mm | 0–3.1 (B) 445.9–449 (D) | none",
    "B | 399 mm | 395.9–399 (C) | 0–3.1 (A)",
    "C | 449 mm | 445.9–449 (D) | 0–3.1 (B)",
    "D | 399 mm | none | 0–3.1 (A) 395.9–399 (C)",
  ]
}

test "the workshop's totals and cut list are given in inches" {
  tab = open_at("Cut", Design { ..Example.workshop.design(), unit: :inches })
  expect tab.texts(css(".stats dd")) == ["3", "49.09 in", "1.77 in", "0.24 in"]
  expect rows(tab) == [
    "A | 17.68 in | 6.65–6.89 (B) 11.37–11.62 (C) | none",
    "B | 15.71 in | none | 6.02–6.26 (A)",
    "C | 15.71 in | none | 6.02–6.26 (A)",
  ]
}

// A row of 40 compartments in a frame has the most strips that any drawer can.
const most_strips = Design {
  drawer: Drawer { width: 12_000 },
  dividers: DividerSettings { has_frame: true },
  layout: row_of_boxes(40, 5, 5),
}

test "the cut list of a full drawer has every strip, with a slot wherever another passes" {
  design = each(most_strips, random_design(109))
  strips = plan_for(design).slotted_strips.map(slotted => slotted.strip)
  (unit, play) = (Unit.millimeters, design.dividers.fit.play)
  var expected = List<Text>()
  for i, strip in strips {
    var above = List<(Int, Text)>(), below = List<(Int, Text)>()
    for j, other in strips {
      if j == i or not other.area.overlaps(strip.area) { continue }
      at = other.area.span(strip.runs).from - strip.span().from
      (from, to) = (max(at - play, 0), min(at + design.dividers.thickness + play, strip.length()))
      edit slots = if j > i { above } else { below }
      slots.push((at, "{unit.number(from)}–{unit.number(to)} ({letter(j)})"))
    }

    expected += [letter(i), unit.show(strip.length())]
    for slots in [above, below] {
      expected.push(
        if slots.is_empty() { "none" } else { slots.sorted().map(it => it.1).join(" ") }
      )
    }
  }

  expect strips.size > 25
  expect cells(open_at("Cut", design)).map(text => text.replace("\n", " ")) == expected
}

test "the templates follow the board's thickness and the fit" {
  tab = open_at("Cut", four_boxes)
  enter(tab, "Board thickness", "9")
  tab.type("Slots", "Exact, for foam or card")
  expect cells(tab)[2] == "127–136 (B)"
  expect tab.attribute(css(".sheet:first-child .part:nth-of-type(3) polygon"), "points")
    == "0,0 127,0 127,25 136,25 136,0 303,0 303,50 0,50"
  tab.click("SVG for a laser cutter")
  expect tab.downloads()[0].text().contains(`"0,0 263,0 263,50 116,50 116,25 107,25 107,50 0,50"`)
}

test "a liner adds its size to the totals, and changes nothing else while the strips clear it" {
  tab = open_at("Cut", Example.kitchen.design())
  bare = cells(tab)
  expect tab.texts(css(".stats dt")) == ["Strips", "Length in all", "Strip height", "Slot width"]
  tab.click(role(:tab, "Arrange"))
  enter(tab, "Liner", "2")
  expect tab.value("Drawer height") == "75"
  tab.click(role(:tab, "Cut"))
  expect tab.texts(css(".stats dd")) == ["10", "4538 mm", "50 mm", "3.2 mm", "559 × 479 mm"]
  expect cells(tab) == bare and tab.count(css(".sheet")) == 7
}

test "the liner is the last total, in her unit, on screen and on paper" {
  tab = open_on_boards(Design { ..lined_kitchen(32), unit: :inches })
  tab.set_printing(each(false, true))
  expect tab.texts(css(".stats dt"))[4..] == ["Boards", "Liner"]
  expect tab.texts(css(".stats dd"))[5] == "22.01 × 18.86 in" and tab.is_visible("22.01 × 18.86 in")
}

test "the largest liner's size is on one line, on a phone and on paper" {
  drawer = Drawer { width: 14_999, depth: 14_999, liner: 100 }
  tab = open_at("Cut", Design { ..four_boxes, drawer })
  (width, is_printing) = each((320, false), (980, true))
  tab.resize(width, 740)
  tab.set_printing(is_printing)
  totals = tab.bounding_boxes(css(".stats dd"))
  expect tab.is_visible("1498.9 × 1498.9 mm") and totals[4].height == totals[0].height
  expect not tab.overflows_horizontally(css("html"))
}

test "the templates follow the height that a liner leaves" {
  tab = open_at("Cut", lined_kitchen(50))
  expect tab.texts(css(".stats dd"))[2] == "67 mm"
  expect tab.texts(css(".caption"))[0] == "A 559 × 67 mm, part 1 of 3"
  tab.click("SVG for a laser cutter")
  expect outlines_in(tab.downloads()[0].text())[0]
    == "0,33.5 3.1,33.5 3.1,0 555.9,0 555.9,33.5 559,33.5 559,67 0,67"
}

test "each slot is marked with the strip that goes in it" {
  tab = open_at("Cut", four_boxes)
  marks = [1, 3].map(part => tab.texts(css(".part:nth-of-type({part + 2}) .partner")).join(""))
  expect marks == ["B", "A"]
}

test "the key draws each strip where it stands" {
  tab = open_at("Cut", four_boxes)
  drawn = [2, 3].map(
    nth => ["x", "y", "width", "height"]
      .map(name => tab.attribute(css(".key-map rect:nth-of-type({nth})"), name) else "")
      .join(" ")
  )
  expect drawn == ["0 1100 3030 30", "1300 0 30 2630"]
}

test "no letter in the key covers another, however narrow the compartments are" {
  tab = open_at("Cut", most_strips)
  letters = tab.bounding_boxes(css(".key-map circle"))
  expect letters.size == 43
  for i, box in letters { expect not letters[..i].any(other => other.overlaps(box)) }
}

test "long strips are in parts, each with a line to join it by" {
  tab = open_at("Cut", four_boxes)
  expect tab.texts(css(".caption")).sorted() == [
    "A 303 × 50 mm, part 1 of 2",
    "A 303 × 50 mm, part 2 of 2",
    "B 263 × 50 mm, part 1 of 2",
    "B 263 × 50 mm, part 2 of 2",
  ]
  expect tab.count(css(".sheet")) == 1 and tab.count(css(".join[d='M236 0v50']")) == 4
}

test "on paper, a millimeter is a millimeter" {
  tab = open_at("Cut", four_boxes)
  tab.set_printing(true)
  in_mm = 25.4 / 96.0
  sheet = tab.bounding_box(css(".sheet:first-child"))
  expect (sheet.width * in_mm).to_fixed(1) == "256.0"
    and (sheet.height * in_mm).to_fixed(1) == "188.0"

  // The second part of A starts 1 mm in, and its line is after an overlap of 8 mm.
  joins = tab.bounding_boxes(css(".sheet:first-child .join"))
  expect joins[..2].map(line => ((line.x + line.width / 2.0 - sheet.x) * in_mm).to_fixed(1))
    == ["237.0", "9.0"]
  rulers = tab.bounding_boxes(css(".sheet:first-child .ruler"))
  expect rulers.map(ruler => (ruler.width * in_mm).to_fixed(1)) == ["100.0", "101.6"]
  expect not tab.is_visible("Print the templates")
}

test "there are no templates until the things fit" {
  tab = open_at("Cut", four_boxes)
  enter(tab, "Finger room", "40")
  expect tab.is_visible("The templates are held back until everything fits in the drawer.")
  expect tab.is_disabled("Print the templates") and tab.count(css(".sheet")) == 0
  tab.click("Back to arranging")
  expect tab.is_visible("Arrange for me")
}

test "one compartment needs no strips" {
  tab = open_at("Cut", Design { layout: box(1, 50, 50) })
  expect tab.is_visible("Nothing to make yet") and tab.is_disabled("SVG for a laser cutter")
}

test "a thing that's too tall is flagged beside the templates, and on the printout" {
  tab = open_with(four_boxes)
  tab.click("Edit Box 2")
  enter(tab, "Height of Box 2", "70.1")
  tab.click(role(:tab, "Cut"))
  tab.set_printing(each(false, true))
  expect warnings(tab)
    == ["Too tall: Box 2, at 70.1 mm. The drawer won't close over more than 70 mm."]
}

test "the warning about glue is on the printout" {
  tab = open_at("Cut", random_design(63))
  tab.set_printing(true)
  expect warnings(tab)
    .has("There's no room for a slot at one end of strips A and C, so that needs glue.")
}

// If anything sticks out past the margin, a browser quietly shrinks every page to make it fit.
test "nothing is wider than a sheet of Letter, even with many slots to list" {
  tab = open_at("Cut", Example.desk.design())
  tab.resize(980, 740)
  tab.set_printing(true)
  expect not tab.overflows_horizontally(css("html"))
}

fn downloads_offered(tab: BrowserTab) -> List<Text> {
  tab.texts(css(".panel button")).filter(text => text.contains("SVG"))
}

test "each board has a download, with its own strips" {
  tab = open_on_boards(Example.kitchen.design())
  enter(tab, "Kerf", "3.1")
  expect downloads_offered(tab) == ["Board 1 SVG", "Board 2 SVG"]
  for button in downloads_offered(tab) { tab.click(button) }

  expect tab.downloads().map(file => file.name) == ["board-1.svg", "board-2.svg"]
  engraved = tab.downloads().map(
    file => file.text().split_text(`"blue">`).list()[1..].map(it => Text(it.cut('<').0)).join("")
  )
  expect engraved == ["ABCDE", "FGHIJ"]
  expect tab.downloads()[0].text().contains(`points="3.45,28.45 6.55,28.45 6.55,3.45 `)
}

test "the kerf moves the laser's lines, and not the cut list or the paper templates" {
  tab = open_at("Cut", Example.workshop.design())
  on_paper = tab.attribute(css(".sheet:first-child .part:nth-of-type(3) polygon"), "points")
  tab.click("Lay out on boards")
  (kerf, start) = each(("0.2", "4.9,4.9 174,4.9 "), ("0.1", "4.95,4.95 173.95,4.95 "))
  enter(tab, "Kerf", kerf)
  expect downloads_offered(tab) == ["Board 1 SVG"]
  tab.click("Board 1 SVG")
  svg = tab.downloads()[0].text()
  expect svg.contains(`width="600mm" height="300mm"`) and svg.contains("points=\"{start}")
  expect cells(tab)[3].starts_with("168.9–175.1")
  expect tab.attribute(css(".sheet:first-child .part:nth-of-type(3) polygon"), "points") == on_paper
}

const too_wide_for_slots = "For a laser, the kerf has to be under the slot width."
const too_wide_for_margin = "For a laser, the kerf has to be at most twice the margin."

test "a kerf that a laser can't follow disables the downloads, and the boards stay" {
  (stock, count, reasons) = each<(StockBoard, Int, List<Text>)>(
    (StockBoard { kerf: 32 }, 2, [too_wide_for_slots]),
    (StockBoard { length: 10_000, width: 500, margin: 0, kerf: 20 }, 5, [too_wide_for_margin]),
    (StockBoard { margin: 10, kerf: 50 }, 2, [too_wide_for_slots, too_wide_for_margin]),
  )

  tab = open_on_boards(Design { ..Example.kitchen.design(), stock })
  expect tab.texts(css(".downloads small")) == reasons and warnings(tab).is_empty()
  expect downloads_offered(tab).size == count and tab.count(css(".board-drawing")) == count
  expect downloads_offered(tab).all(button => tab.is_disabled(button))
}

test "what's wrong with the kerf isn't printed" {
  tab = open_on_boards(Design { ..Example.kitchen.design(), stock: StockBoard { kerf: 32 } })
  expect tab.is_visible(too_wide_for_slots)
  tab.set_printing(true)
  expect not tab.is_visible(too_wide_for_slots) and tab.is_visible("Board 2 of 2")
}

test "with no boards there's nothing to download, and nothing said of the kerf" {
  kitchen = Design { ..Example.kitchen.design(), stock: StockBoard { kerf: 32 } }
  tab = open_on_boards(
    each(
      Design { ..kitchen, stock: StockBoard { ..kitchen.stock, length: 5000 } },
      Design { ..kitchen, drawer: Drawer { ..kitchen.drawer, depth: 4000 } },
      Design { ..kitchen, layout: none },
    )
  )
  expect downloads_offered(tab).is_empty() and not tab.is_visible(too_wide_for_slots)
}

// The page wrote this before it knew of boards.
const single_file = """
  <svg xmlns="http://www.w3.org/2000/svg" width="311mm" height="112mm" viewBox="0 0 311 112"
    font-family="sans-serif" font-size="6" text-anchor="middle">
    <g transform="translate(4 4)">
      <polygon points="0,0 129.9,0 129.9,25 133.1,25 133.1,0 303,0 303,50 0,50" fill="none" stroke="red" stroke-width="0.1"/>
      <text x="218" y="27" fill="blue">A</text>
    </g>
    <g transform="translate(4 58)">
      <polygon points="0,0 263,0 263,50 113.1,50 113.1,25 109.9,25 109.9,50 0,50" fill="none" stroke="red" stroke-width="0.1"/>
      <text x="188" y="27" fill="blue">B</text>
    </g>
  </svg>

  """

test "with the switch off again, the single SVG takes no notice of the board" {
  tab = open_on_boards(four_boxes)
  enter(tab, "Kerf", "4")
  tab.click("Lay out on boards")
  expect downloads_offered(tab) == ["SVG for a laser cutter"]
  tab.click("SVG for a laser cutter")
  expect tab.downloads()[0].name == "dividers.svg" and tab.downloads()[0].text() == single_file
}
