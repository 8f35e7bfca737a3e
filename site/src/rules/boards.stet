// Lays the strips out on the boards that she buys. x runs along a board from its left edge, with
// the grain, and y runs down from its top.
import ./stock { StockBoard }
import ./templates { Template }
import ./units { mm }

// A strip lies just as its template is drawn, with the top left corner here. Boards count from 0.
pub data StripOnBoard { template: Template, board: Size, x: Size, y: Size }

// How many boards to buy, and what to cut from each.
pub data BoardLayout {
  board_count: Size = 0,
  // These are in letter order.
  strips: List<StripOnBoard> = [],
  // There are no boards if they're too small in either of these ways.
  too_long: List<Template> = [],
  is_too_narrow: Bool = false,
}

pub fn BoardLayout.strips_on(self, board: Int) -> List<StripOnBoard> {
  @strips.filter(strip => strip.board == board)
}

// The number of the board that a strip is on, counting from 1 as she does.
pub fn BoardLayout.number_for(self, letter: Str) -> Int? {
  at = try @strips.find_where(strip => strip.template.letter == letter)
  @strips[at].board + 1
}

pub spec fn StripOnBoard.is_within_margins(self, stock: StockBoard) -> Bool {
  stock.margin <= @x
    and @x + @template.length <= stock.length - stock.margin
    and stock.margin <= @y
    and @y + @template.height <= stock.width - stock.margin
}

pub spec fn StripOnBoard.is_apart_from(self, other: StripOnBoard, room: Int) -> Bool {
  @board != other.board
    or @x + @template.length + room <= other.x
    or other.x + other.template.length + room <= @x
    or @y + @template.height + room <= other.y
    or other.y + other.template.height + room <= @y
}

pub fn board_layout_for(templates: [Template], stock: StockBoard) -> BoardLayout {
  // Every strip is on exactly one board, whole, within the margins, and at least the kerf plus 1 mm
  // from every other. No board is empty.
  claim result.strips.map(strip => strip.template)
    == if result.board_count > 0 { templates } else { [] }
  claim every strip in result.strips { strip.board < result.board_count }
  claim if every template in templates { template.length > 0 and template.height > 0 } {
    every i, strip in result.strips {
      strip.is_within_margins(stock) and every j, other in result.strips {
        i == j or strip.is_apart_from(other, stock.kerf + 1 * mm)
      }
    }
  }

  claim if every template in templates { template.length > 0 and template.height > 0 } {
    every board in 0..result.board_count {
      any strip in result.strips { strip.board == board }
    }
  }

  // She's told just what doesn't fit between the margins, and otherwise gets her boards.
  claim if stock.is_used {
    result.too_long == templates.filter(it => it.length > max(stock.length - 2 * stock.margin, 0))
      and result.is_too_narrow
        == templates.any(it => it.height > max(stock.width - 2 * stock.margin, 0))
      and (result.board_count > 0)
        == (templates.size > 0 and result.too_long.is_empty() and not result.is_too_narrow)
  } else {
    result == BoardLayout {}
  }

  if not stock.is_used { return BoardLayout {} }
  height = templates.map(template => template.height).max() else return BoardLayout {}
  too_long = templates.filter(template => template.length > stock.room_along())
  is_too_narrow = height > stock.room_across()
  if is_too_narrow or not too_long.is_empty() { return BoardLayout { too_long, is_too_narrow } }
  laid_out(templates, height, stock)
}

// `x` is where the lane's next strip would go.
data Lane { board: Size, x: Int, y: Int }

spec fn Lane.is_past(self, strip: StripOnBoard, stock: StockBoard) -> Bool {
  (strip.board, strip.y) == (@board, @y) and strip.x + strip.template.length + stock.gap() <= @x
}

// Each lane is inside the margins, and below any earlier one on its board.
spec fn are_in_order(lanes: [Lane], height: Int, stock: StockBoard) -> Bool {
  every i, lane in lanes {
    stock.margin <= lane.x
      and stock.margin <= lane.y <= stock.width - stock.margin - height
      and every earlier in 0..i {
        above = lanes[earlier]
        above.board < lane.board
          or (above.board == lane.board and above.y + height + stock.gap() <= lane.y)
      }
  }
}

// The longest go first, each in the first lane that has room.
fn laid_out(templates: [Template], height: Int, stock: StockBoard) -> BoardLayout {
  spec is_room = height <= stock.width - 2 * stock.margin and every template in templates {
    0 < template.length <= stock.length - 2 * stock.margin and 0 < template.height <= height
  }

  claim result.board_count > 0 and result.too_long.is_empty() and not result.is_too_narrow
  claim result.strips.size == templates.size and every i, strip in result.strips {
    strip.template == templates[i] and strip.board < result.board_count
  }

  claim if is_room and templates.size > 0 {
    every board in 0..result.board_count {
      any strip in result.strips { strip.board == board }
    }
  }

  claim if is_room {
    every i, strip in result.strips {
      strip.is_within_margins(stock)
        and every j, other in result.strips { i == j or strip.is_apart_from(other, stock.gap()) }
    }
  }

  order = List.filled_by(templates.size, i => i).sorted_by(i => -templates[i].length)
  var lanes: List<Lane> = [Lane { board: 0, x: stock.margin, y: stock.margin }]
  var strips = templates.map(template => StripOnBoard { template, board: 0, x: 0, y: 0 })
  prove every i in 0..templates.size { order.has(i) }
  prove every i, index in order {
    every earlier in 0..i { order[earlier] != index }
  }

  for step, index in order {
    invariant lanes.size > 0 and every lane in lanes { lane.board <= lanes[lanes.size - 1].board }
    invariant every strip in strips { strip.board <= lanes[lanes.size - 1].board }
    invariant if is_room { are_in_order(lanes, height, stock) }
    invariant if is_room {
      every i in 0..step {
        strip = strips[order[i]]
        strip.is_within_margins(stock)
          and (any lane in lanes { lane.is_past(strip, stock) })
          and every earlier in 0..i { strip.is_apart_from(strips[order[earlier]], stock.gap()) }
      }
    }

    invariant if is_room {
      if step == 0 {
        lanes == [Lane { board: 0, x: stock.margin, y: stock.margin }]
      } else {
        every board in 0..=lanes[lanes.size - 1].board {
          any i in 0..step { strips[order[i]].board == board }
        }
      }
    }

    template = templates[index]
    at = lanes.find_where(lane => lane.x + template.length <= stock.length - stock.margin)
      else lanes.size
    if at == lanes.size { lanes.push(lane_after(lanes[at - 1], height, stock)) }
    placed = StripOnBoard { template, board: lanes[at].board, x: lanes[at].x, y: lanes[at].y }
    prove if is_room {
      every i in 0..step { placed.is_apart_from(strips[order[i]], stock.gap()) }
    }

    strips[index] = placed
    lanes[at].x += template.length + stock.gap()
  }

  BoardLayout { board_count: lanes[lanes.size - 1].board + 1, strips }
}

fn lane_after(last: Lane, height: Int, stock: StockBoard) -> Lane {
  y = last.y + height + stock.gap()
  if y + height <= stock.width - stock.margin {
    Lane { board: last.board, x: stock.margin, y }
  } else {
    Lane { board: last.board + 1, x: stock.margin, y: stock.margin }
  }
}
