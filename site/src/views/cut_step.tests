import test_tabs { BrowserTab, css, role }
import ../pages { enter, four_boxes, open_with, warnings }
import ../rules/catalog { Example }
import ../rules/design { Board, Design, Drawer }
import ../rules/plan { letter, plan_for }
import ../rules/samples { beside, box, random_design }
import ../rules/units { Unit }

with test_tabs

fn open_cut_list(design: Design) -> BrowserTab {
  tab = open_with(design)
  tab.click(role(:tab, "Cut"))
  tab
}

fn cells(tab: BrowserTab) -> List<Text> {
  tab.texts(css(".cut-list td")).filter(text => not text.is_empty())
}

test "the cut list has one slot from above and one from below for a crossing" {
  tab = open_cut_list(four_boxes)
  expect cells(tab)
    == ["A", "303 mm", "129.9–133.1 (B)", "none", "B", "263 mm", "none", "109.9–113.1 (A)"]
  expect tab.texts(css(".stats dd")) == ["2", "566 mm", "50 mm", "3.2 mm"]
  expect tab.attribute(css(".letter", text: "A"), "transform") == "translate(2180 1115)"
  expect tab.attribute(css(".letter", text: "B"), "transform") == "translate(1315 1880)"
}

// A row of 40 compartments in a frame has the most strips that any drawer can.
fn longest_list() -> Design {
  var layout = box(0, 5, 5)
  for id in 1..40 { layout = beside(layout, box(id, 5, 5)) }
  Design { drawer: Drawer { width: 12_000 }, board: Board { has_frame: true }, layout }
}

test "the cut list of a full drawer has every strip, with a slot wherever another passes" {
  design = each(longest_list(), random_design(109))
  strips = plan_for(design).parts.map(part => part.strip)
  (unit, play) = (Unit.millimeters, design.board.fit.play)
  var expected = List<Text>()
  for i, strip in strips {
    var above = List<(Int, Text)>(), below = List<(Int, Text)>()
    for j, other in strips {
      if j == i or not other.area.overlaps(strip.area) { continue }
      at = other.area.span(strip.runs).from - strip.span().from
      (from, to) = (max(at - play, 0), min(at + design.board.thickness + play, strip.length()))
      edit slots = if j > i { above } else { below }
      slots.push((at, "{unit.number(from)}–{unit.number(to)} ({letter(j)})"))
    }

    expected += [letter(i), unit.show(strip.length())]
    for slots in [above, below] {
      expected.push(
        if slots.is_empty() { "none" } else { slots.sorted().map(it => it.1).join(" ") }
      )
    }
  }

  expect strips.size > 25
  expect cells(open_cut_list(design)).map(text => text.replace("\n", " ")) == expected
}

test "the templates follow the board's thickness and the fit" {
  tab = open_cut_list(four_boxes)
  enter(tab, "Board thickness", "9")
  tab.type("Slots", "Exact, for foam or card")
  expect cells(tab)[2] == "127–136 (B)"
  expect tab.attribute(css(".sheet:first-child .tile:nth-of-type(3) polygon"), "points")
    == "0,0 127,0 127,25 136,25 136,0 303,0 303,50 0,50"
  tab.click("SVG for a laser cutter")
  expect tab.downloads()[0].text().contains(`"0,0 263,0 263,50 116,50 116,25 107,25 107,50 0,50"`)
}

test "each slot is marked with the strip that goes in it" {
  tab = open_cut_list(four_boxes)
  marks = [1, 3].map(tile => tab.texts(css(".tile:nth-of-type({tile + 2}) .partner")).join(""))
  expect marks == ["B", "A"]
}

test "the key draws each strip where it stands" {
  tab = open_cut_list(four_boxes)
  drawn = [2, 3].map(
    nth => ["x", "y", "width", "height"]
      .map(name => tab.attribute(css(".key-map rect:nth-of-type({nth})"), name) else "")
      .join(" ")
  )
  expect drawn == ["0 1100 3030 30", "1300 0 30 2630"]
}

test "no letter in the key covers another, however narrow the compartments are" {
  tab = open_cut_list(longest_list())
  letters = tab.bounding_boxes(css(".key-map circle"))
  expect letters.size == 43
  for i, box in letters { expect not letters[..i].any(other => other.overlaps(box)) }
}

test "long strips are in parts, each with a line to join it by" {
  tab = open_cut_list(four_boxes)
  expect tab.texts(css(".caption")).sorted() == [
    "A 303 × 50 mm, part 1 of 2",
    "A 303 × 50 mm, part 2 of 2",
    "B 263 × 50 mm, part 1 of 2",
    "B 263 × 50 mm, part 2 of 2",
  ]
  expect tab.count(css(".sheet")) == 1 and tab.count(css(".join[d='M236 0v50']")) == 4
}

test "on paper, a millimeter is a millimeter" {
  tab = open_cut_list(four_boxes)
  tab.set_printing(true)
  in_mm = 25.4 / 96.0
  sheet = tab.bounding_box(css(".sheet:first-child"))
  expect (sheet.width * in_mm).to_fixed(1) == "256.0"
    and (sheet.height * in_mm).to_fixed(1) == "188.0"

  // The second part of A starts 1 mm in, and its line is after an overlap of 8 mm.
  joins = tab.bounding_boxes(css(".sheet:first-child .join"))
  expect joins[..2].map(line => ((line.x + line.width / 2.0 - sheet.x) * in_mm).to_fixed(1))
    == ["237.0", "9.0"]
  rulers = tab.bounding_boxes(css(".sheet:first-child .ruler"))
  expect rulers.map(ruler => (ruler.width * in_mm).to_fixed(1)) == ["100.0", "101.6"]
  expect not tab.is_visible("Print the templates")
}

test "there are no templates until the things fit" {
  tab = open_cut_list(four_boxes)
  enter(tab, "Finger room", "40")
  expect tab.is_visible("The templates are held back until everything fits in the drawer.")
  expect tab.is_disabled("Print the templates") and tab.count(css(".sheet")) == 0
  tab.click("Back to arranging")
  expect tab.is_visible("Arrange for me")
}

test "one compartment needs no strips" {
  tab = open_cut_list(Design { layout: box(1, 50, 50) })
  expect tab.is_visible("Nothing to make yet") and tab.is_disabled("SVG for a laser cutter")
}

test "a thing that's too tall is flagged beside the templates, and on the printout" {
  tab = open_with(four_boxes)
  tab.click("Edit Box 2")
  enter(tab, "Height of Box 2", "70.1")
  tab.click(role(:tab, "Cut"))
  tab.set_printing(each(false, true))
  expect warnings(tab)
    == ["Too tall: Box 2, at 70.1 mm. The drawer won't close over more than 70 mm."]
}

test "the warning about glue is on the printout" {
  tab = open_cut_list(random_design(63))
  tab.set_printing(true)
  expect warnings(tab)
    .has("There's no room for a slot at one end of strips A and C, so that needs glue.")
}

// If anything sticks out past the margin, a browser quietly shrinks every page to make it fit.
test "nothing is wider than a sheet of Letter, even with many slots to list" {
  tab = open_cut_list(Example.desk.design())
  tab.resize(980, 740)
  tab.set_printing(true)
  expect not tab.overflows_horizontally(css("html"))
}
