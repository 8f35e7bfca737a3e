// Lays the templates out on paper at full size. A long one is printed in pieces that overlap.
import ./geometry { Extent, Span }
import ./templates { Template }
import ./units { mm }

// This fits on A4 and on US Letter, turned sideways, with margins of 10 mm.
pub const paper = Extent { width: 256 * mm, depth: 188 * mm }

// The heading and the rulers take the top of each sheet, and a caption goes above each piece.
pub const heading_height = 13 * mm
pub const caption_height = 8 * mm

// Each piece goes on this far past the line where it's joined to the next.
const overlap = 8 * mm
const longest_piece = 236 * mm

const gap = 6 * mm
const least_caption_width = 60 * mm

pub data Tile {
  // Which template this is a piece of.
  template: Size,
  number: Int,
  count: Int,
  // The stretch that this piece is for, and that with its overlaps.
  own: Span,
  shown: Span,
  // The piece's top left corner on the sheet.
  x: Int = 0,
  y: Int = 0,
}

fn tiles_of(index: Size, length: Int) -> List<Tile> {
  count = max((length - overlap).ceil_div(longest_piece), 1)
  List.filled_by(count, i => {
    own = Span {
      from: i * longest_piece,
      to: if i == count - 1 { length } else { (i + 1) * longest_piece },
    }

    shown = own.grown(overlap).shared_with(Span { from: 0, to: length })
    Tile { template: index, number: i + 1, count, own, shown }
  })
}

// Each piece goes in the first row that has room. All of the templates have the same height.
pub fn sheets_for(templates: [Template]) -> List<List<Tile>> {
  row_height = (templates.first() else return []).height + caption_height
  rows_per_sheet = (paper.depth - heading_height) / row_height
  var sheets = List<List<Tile>>(), row_ends = List<Int>()
  for index, template in templates {
    for tile in tiles_of(index, template.length) {
      width = max(tile.shown.length(), least_caption_width)
      row = row_ends.find_where(end => end + width < paper.width) else row_ends.size
      if row == row_ends.size { row_ends.push(mm) }
      if row / rows_per_sheet == sheets.size { sheets.push([]) }

      y = heading_height + row % rows_per_sheet * row_height + caption_height
      sheets[row / rows_per_sheet].push(Tile { ..tile, x: row_ends[row], y })
      row_ends[row] += width + gap
    }
  }

  sheets
}
