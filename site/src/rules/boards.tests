import ./catalog { Example }
import ./design { Design, Drawer }
import ./plan { letter, plan_for }
import ./samples { board_layout_of, random_design }
import ./stock { Kerf, Margin }
import ./templates { templates_for }

const usual = StockBoard { is_used: true }
const laths = StockBoard { ..usual, length: 10_000, width: 500, margin: 0, kerf: 20 }

fn kitchen_on(stock: StockBoard) -> BoardLayout {
  board_layout_of(Design { ..Example.kitchen.design(), stock })
}

// Each board's letters, lane by lane from the top left.
fn letters(board_layout: BoardLayout) -> List<Text> {
  List.filled_by(
    board_layout.board_count,
    board => board_layout.strips_on(board)
      .sorted_by(it => (it.y, it.x))
      .map(it => it.template.letter)
      .join(""),
  )
}

test "the kitchen takes two boards, down to a width that five lanes fit exactly" {
  board_layout = kitchen_on(StockBoard { ..usual, width: each(3000, 2648) })
  expect letters(board_layout) == ["ACEBD", "FGHIJ"]
  expect board_layout.strips.all(strip => strip.x == 50)
  expect board_layout.strips.map(strip => strip.y)
    == [50, 1586, 562, 2098, 1074, 50, 562, 1074, 1586, 2098]
  expect letters(kitchen_on(StockBoard { ..usual, width: 2647 })) == ["ACEB", "DFGH", "IJ"]
}

test "a strip goes back to the first lath that has room, and an exact fit counts" {
  board_layout = kitchen_on(StockBoard { ..laths, length: each(10_000, 9630) })
  expect letters(board_layout) == ["AF", "CG", "EH", "BD", "IJ"]
    and board_layout.strips[5].x == 5620
  expect letters(kitchen_on(StockBoard { ..laths, length: 9629 }))
    == ["AJ", "C", "E", "BD", "FG", "HI"]
}

test "a board that's a tenth of a millimeter too small takes no strips" {
  short = kitchen_on(StockBoard { ..usual, length: 5689 })
  expect short.too_long.map(it => it.letter) == ["A", "C", "E"] and not short.is_too_narrow
  expect short.board_count == 0 and short.strips.is_empty()
  expect kitchen_on(StockBoard { ..usual, length: 5690 }).board_count == 2
  expect kitchen_on(StockBoard { ..usual, width: 599 }) == BoardLayout { is_too_narrow: true }
  expect kitchen_on(StockBoard { ..usual, width: 600 }).board_count == 10
}

test "lanes are as high as the strips are, once they're cut down" {
  desk = Design { ..Example.desk.design(), stock: usual }
  expect letters(board_layout_of(desk))[1..] == ["H"]
  expect board_layout_of(Design {
    ..desk,
    drawer: Drawer { ..desk.drawer, height: 380 },
  }).board_count == 1
}

test "there's nothing to lay out or warn of with the switch off, or with no strips" {
  stock = each(usual, StockBoard { ..usual, length: 1000, width: 100, margin: 500 })
  expect kitchen_on(StockBoard { ..stock, is_used: false }) == BoardLayout {}
  expect board_layout_for([], stock) == BoardLayout {}
}

// README.md's rule for lanes, as plainly as it can be followed. It gives each strip's board, x and
// y.
fn slowly_laid_out(lengths: [Int], height: Int, stock: StockBoard) -> List<(Int, Int, Int)> {
  apart = stock.kerf + 10
  (along, across) = (stock.length - 2 * stock.margin, stock.width - 2 * stock.margin)
  if height > across or lengths.any(length => length > along) { return [] }

  var lanes_per_board = 1
  while (lanes_per_board + 1) * height + lanes_per_board * apart <= across { lanes_per_board += 1 }

  var waiting = List.filled_by(lengths.size, i => i)
  var lanes = List.filled(lengths.size, List<Int>()), places = List.filled(lengths.size, (0, 0, 0))
  while waiting.min_by(i => (-lengths[i], i)) is some(found) {
    next = copy found
    waiting.retain(i => i != next)
    var lane = 0
    while lanes[lane].sum() + lanes[lane].size * apart + lengths[next] > along { lane += 1 }
    x = stock.margin + lanes[lane].sum() + lanes[lane].size * apart
    places[next] =
      (lane / lanes_per_board, x, stock.margin + lane % lanes_per_board * (height + apart))
    lanes[lane].push(lengths[next])
  }

  places
}

fn expect_as_the_model(templates: [Template], height: Int, stock: StockBoard) {
  board_layout = board_layout_for(templates, stock)
  expected = slowly_laid_out(templates.map(it => it.length), height, stock)
  expect board_layout.strips.map(it => (Int(it.board), Int(it.x), Int(it.y))) == expected
  expect board_layout.board_count == Set.of(expected.map(place => place.0)).size
}

type Few = Int where 1 <= it <= 5

// Everything is a few steps long, so that ties and exact fits are common.
test "ties and near misses are laid out as the model does it" (
  steps: [Few],
  along: Few,
  across: Few,
  margin: Margin,
  kerf: Kerf,
) {
  apart = kerf + 10
  templates = List.filled_by(steps.size, i => Template {
    letter: letter(i),
    runs: :x,
    length: steps[i] * 500 - apart,
    height: 200,
    notches: [],
  })

  for missing in [0, 1] {
    length = (along + 4) * 500 - apart + 2 * margin - missing
    width = across * (200 + apart) - apart + 2 * margin - missing
    expect_as_the_model(templates, 200, StockBoard { is_used: true, length, width, margin, kerf })
  }
}

// Many of these go on past Z, where AA has to come after B.
test "whole designs are laid out as the model does it" (seed: u32, stock: StockBoard) {
  plan = plan_for(random_design(seed))
  for tried in [
    stock,
    StockBoard {
      ..stock,
      length: 16_000 + stock.length % 14_000,
      width: 2500 + stock.width % 5000,
    },
  ] {
    expect_as_the_model(templates_for(plan, 1), plan.strip_height, StockBoard {
      ..tried,
      is_used: true,
    })
  }
}
