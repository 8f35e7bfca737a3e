import test_tabs { BrowserTab, css, role }
import ../pages { enter, lined_kitchen, open_on_boards, warnings }
import ../rules/catalog { Example }
import ../rules/design { Design, Drawer }
import ../rules/plan { letter, plan_for }
import ../rules/reading { expect_outline }
import ../rules/samples { random_design }
import ../rules/stock { StockBoard }

with test_tabs

fn headings(tab: BrowserTab) -> List<Text> { tab.texts(css(".board-drawing header > *")) }

// The cut list is the first section of the step.
fn inside(board: Int, selector: Str) -> Text {
  ".board-drawing:nth-of-type({board + 1}) {selector}"
}

fn letters_on(tab: BrowserTab, board: Int) -> List<Text> { tab.texts(css(inside(board, "text"))) }

fn board_column(tab: BrowserTab) -> List<Text> {
  at = tab.texts(css(".cut-list th")).find("Board") else return []
  tab.texts(css(".cut-list td:nth-child({at + 1})"))
}

test "the kitchen's two boards are counted, listed and drawn" {
  tab = open_on_boards(Example.kitchen.design())
  expect tab.texts(css(".stats dt"))[4] == "Boards" and tab.texts(css(".stats dd"))[4] == "2"
  expect board_column(tab).join("") == "1111122222"
  expect headings(tab) == [
    "Board 1 of 2", "600 × 300 mm", "Not full size", "Board 2 of 2", "600 × 300 mm",
    "Not full size",
  ]

  expect [1, 2].map(board => letters_on(tab, board).join("")) == ["ABCDE", "FGHIJ"]
  expect tab.texts(css(".board-drawing small"))
    == ["From the top left: A, C, E, B and D", "From the top left: F, G, H, I and J"]
  expect tab.attribute(css(inside(1, "svg")), "viewBox") == "0 0 600 300"
  expect [1, 3, 5, 2, 4].map(
    nth => tab.attribute(css(inside(1, "g:nth-of-type({nth})")), "transform") else ""
  ) == ["5", "56.2", "107.4", "158.6", "209.8"].map(y => "translate(5 {y})")
}

test "the total, the column and the drawings follow the fields" {
  tab = open_on_boards(Example.kitchen.design())
  for (field, typed) in [
    ("Board length", "1000"), ("Board width", "50"), ("Margin", "0"), ("Kerf", "2"),
  ] {
    enter(tab, field, typed)
  }

  expect tab.texts(css(".stats dd"))[4] == "5" and board_column(tab).join("") == "1424312355"
  expect tab.attribute(css(inside(1, "g:nth-of-type(2)")), "transform") == "translate(562 0)"
  enter(tab, "Board length", "962.9")
  expect headings(tab)[..2] == ["Board 1 of 6", "962.9 × 50 mm"]
  expect [1, 2, 3, 4, 5, 6].map(board => letters_on(tab, board).join(""))
    == ["AJ", "C", "E", "BD", "FG", "HI"]
}

test "there's no total, column or drawing with the switch off, or a board that's too small" {
  tab = open_on_boards(Example.kitchen.design())
  match each("off", "short", "narrow") {
    "off" => tab.click("Lay out on boards")
    "short" => enter(tab, "Board length", "500")
    else => enter(tab, "Board width", "59.9")
  }

  expect not tab.is_visible("Boards") and board_column(tab).is_empty() and headings(tab).is_empty()
  expect tab.count(css(".sheet")) == 7 and tab.count(css(".cut-list tbody tr")) == 10
  tab.click("Undo")
  expect tab.is_visible("Boards") and board_column(tab).size == 10
}

test "a large set's strips are each drawn once, on the board that the cut list gives" {
  design = Design { ..random_design(11), stock: StockBoard { length: 15_000, width: 4000 } }
  (tab, plan) = (open_on_boards(design), plan_for(design))
  column = board_column(tab)
  expect column.size > 26 and tab.count(css(".board-drawing polygon")) == plan.slotted_strips.size
  for i, number in column {
    board = number.to_int() else panic("it's a number")
    at = letters_on(tab, board).find(letter(i)) else panic("{letter(i)} isn't on board {board}")
    points = tab.attribute(css(inside(board, "g:nth-of-type({at + 1}) polygon")), "points") else ""
    expect_outline(points, i, plan, design)
  }
}

test "the desk's cut-down strips take one board, which is printed with the warning" {
  desk = Example.desk.design()
  tab = open_on_boards(Design { ..desk, drawer: Drawer { ..desk.drawer, height: 380 } })
  tab.set_printing(each(false, true))
  expect headings(tab) == ["Board 1 of 1", "600 × 300 mm", "Not full size"]
  expect warnings(tab) == [
    "Too tall: Stapler, at 52 mm. The drawer won't close over more than 38 mm.",
    "A close shave: Tape, with 0 mm to spare overhead.",
  ]
}

test "the strips that a liner cuts down take fewer boards, or narrower ones" {
  (bare, lined) = (lined_kitchen(0), lined_kitchen(50))
  tab = open_on_boards(Design { ..bare, stock: StockBoard { width: 2850 } })
  expect tab.count(css(".board-drawing")) == 4
  enter(tab, "Board width", "77")
  expect warnings(tab) == ["The board has room for 67 mm across, and the strips are 70 mm high."]

  other = open_on_boards(Design { ..lined, stock: StockBoard { width: 2850 } })
  expect other.texts(css(".board-drawing small"))
    == ["A, C, E and B", "D, F, G and H", "I and J"].map(letters => "From the top left: {letters}")
  enter(other, "Board width", "77")
  expect other.count(css(".board-drawing")) == 10 and warnings(other).is_empty()
}

test "a board of any shape is drawn to scale, and fits a phone" {
  (length, width) = each((6000, 3000), (30_000, 600), (6000, 15_000))
  tab = open_on_boards(Design { ..Example.kitchen.design(), stock: StockBoard { length, width } })
  tab.resize(360, 740)
  expect not tab.overflows_horizontally(css("html"))
  drawn = tab.bounding_box(css(inside(1, "rect")))
  expect (drawn.width * F64(width) / F64(length) - drawn.height).abs() < 1.0
}

// Turned sideways with margins of 10 mm, Letter has 259 mm across and A4 has 190 mm down.
test "on paper, a board of any shape fits a page with its heading" {
  (length, width) = each((6000, 3000), (30_000, 600), (6000, 15_000), (30_000, 15_000))
  tab = open_on_boards(Design { ..Example.kitchen.design(), stock: StockBoard { length, width } })
  tab.resize(980, 740)
  tab.set_printing(true)
  (whole, drawn) = (tab.bounding_box(css(inside(1, ""))), tab.bounding_box(css(inside(1, "rect"))))
  expect whole.height * 25.4 / 96.0 < 180.0 and not tab.overflows_horizontally(css("html"))
  expect drawn.x + drawn.width <= 981.0 and drawn.y + drawn.height <= whole.y + whole.height + 1.0
}
