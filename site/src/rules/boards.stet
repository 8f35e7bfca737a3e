// Lays the strips out on the boards that she buys. x runs along a board from its left edge, with
// the grain, and y runs down from its top.
import ./stock { Stock }
import ./templates { Template }

// A strip lies just as its template is drawn, with the top left corner here. Boards count from 0.
pub data Placed { template: Template, board: Size, x: Int, y: Int }

pub data Boards {
  count: Size = 0,
  // These are in letter order.
  strips: List<Placed> = [],
  // There are no boards if they're too small in either of these ways.
  too_long: List<Template> = [],
  is_too_narrow: Bool = false,
}

pub fn Boards.strips_on(self, board: Int) -> List<Placed> {
  @strips.filter(strip => strip.board == board)
}

// The number of the board that a strip is on, counting from 1 as she does.
pub fn Boards.number_for(self, letter: Str) -> Int? {
  at = try @strips.find_where(strip => strip.template.letter == letter)
  @strips[at].board + 1
}

pub fn boards_for(templates: [Template], stock: Stock) -> Boards {
  if not stock.is_used { return Boards {} }
  height = templates.map(template => template.height).max() else return Boards {}
  too_long = templates.filter(template => template.length > stock.room_along())
  is_too_narrow = height > stock.room_across()
  if is_too_narrow or not too_long.is_empty() { return Boards { too_long, is_too_narrow } }
  laid_out(templates, height, stock)
}

// `x` is where the lane's next strip would go.
data Lane { board: Size, x: Int, y: Int }

// The longest go first, each in the first lane that has room.
fn laid_out(templates: [Template], height: Int, stock: Stock) -> Boards {
  order = List.filled_by(templates.size, i => i).sorted_by(i => -templates[i].length)
  var lanes: List<Lane> = [Lane { board: 0, x: stock.margin, y: stock.margin }]
  var strips = templates.map(template => Placed { template, board: 0, x: 0, y: 0 })
  for index in order {
    template = templates[index]
    at = lanes.find_where(lane => lane.x + template.length <= stock.length - stock.margin)
      else lanes.size
    if at == lanes.size { lanes.push(lane_after(lanes[at - 1], height, stock)) }
    strips[index] = Placed { template, board: lanes[at].board, x: lanes[at].x, y: lanes[at].y }
    lanes[at].x += template.length + stock.gap()
  }

  Boards { count: lanes[lanes.size - 1].board + 1, strips }
}

fn lane_after(last: Lane, height: Int, stock: Stock) -> Lane {
  y = last.y + height + stock.gap()
  if y + height <= stock.width - stock.margin {
    Lane { board: last.board, x: stock.margin, y }
  } else {
    Lane { board: last.board + 1, x: stock.margin, y: stock.margin }
  }
}
