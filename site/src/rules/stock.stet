// The boards that she buys, and how they're cut. Nothing in the plan depends on these.
import ./geometry { Span }
import ./units { mm }

pub const board_lengths = Span { from: 100 * mm, to: 3000 * mm }
pub const board_widths = Span { from: 10 * mm, to: 1500 * mm }
pub const margins = Span { from: 0, to: 50 * mm }
pub const kerfs = Span { from: 0, to: 5 * mm }

pub type BoardLength = Int where board_lengths.from <= it <= board_lengths.to
pub type BoardWidth = Int where board_widths.from <= it <= board_widths.to
pub type Margin = Int where margins.from <= it <= margins.to
pub type Kerf = Int where kerfs.from <= it <= kerfs.to

pub data StockBoard {
  // Whether the strips are laid out on boards. The lengths are kept either way.
  is_used: Bool = false,
  // The grain runs along this.
  length: BoardLength = 600 * mm,
  width: BoardWidth = 300 * mm,
  // This is left unused along every edge.
  margin: Margin = 5 * mm,
  // The width that a cut takes away.
  kerf: Kerf = 2,
}

// What's left inside the margins, along the board and across it.
pub fn StockBoard.room_along(self) -> Size { max(@length - 2 * @margin, 0) }
pub fn StockBoard.room_across(self) -> Size { max(@width - 2 * @margin, 0) }

// How far apart neighboring strips lie.
pub fn StockBoard.gap(self) -> Size { @kerf + mm }
