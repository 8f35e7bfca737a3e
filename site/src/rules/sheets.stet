// Lays the templates out on paper at full size. A long one is printed in pieces that overlap.
import ./design { strip_heights }
import ./geometry { Extent, Span }
import ./templates { Template }
import ./units { mm }

part proofs/sheets

// This fits on A4 and on US Letter, turned sideways, with margins of 10 mm.
pub const paper = Extent { width: 256 * mm, depth: 188 * mm }

// The heading and the rulers take the top of each sheet, and a caption goes above each piece.
pub const heading_height = 13 * mm
pub const caption_height = 8 * mm

// Each piece goes on this far past the line where it's joined to the next.
const overlap = 8 * mm
const longest_piece = 236 * mm

// A line that lay on the very edge of a sheet would lose half its width.
const line_room = mm / 2

const gap = 6 * mm
const least_caption_width = 60 * mm

pub data Tile {
  // Which template this is a piece of.
  template: Size,
  number: Int,
  count: Int,
  // The stretch that this piece is for, and that with its overlaps.
  own: Span,
  shown: Span,
  // The piece's top left corner on the sheet.
  x: Int = 0,
  y: Int = 0,
}

// The tile is for the stretch that has `x`, and shows all of that stretch.
pub spec fn Tile.shows(self, index: Int, x: Int) -> Bool {
  @template == index and @own.from <= x < @own.to and @shown.contains(@own)
}

pub spec fn Tile.is_on_paper(self, height: Int) -> Bool {
  @x >= line_room
    and @x + @shown.to - @shown.from + line_room <= paper.width
    and @y >= heading_height
    and @y + height + line_room <= paper.depth
}

pub spec fn Tile.is_clear_of(self, other: Tile, height: Int) -> Bool {
  @x + @shown.to - @shown.from < other.x
    or other.x + other.shown.to - other.shown.from < @x
    or @y + height < other.y
    or other.y + height < @y
}

fn tiles_of(index: Size, length: Int) -> List<Tile> {
  claim every x in 0..length {
    any tile in result { tile.shows(index, x) }
  }

  claim every tile in result {
    tile.shown.to - tile.shown.from <= longest_piece + 2 * overlap
  }

  claim every i, tile in result { tile.number == i + 1 and tile.count == result.size }

  // Each piece begins at the line where the one before it ends, and both show that line.
  claim every i in 1..result.size {
    line = result[i].own.from
    result[i - 1].own.to == line and result[i].shown.from < line < result[i - 1].shown.to
  }

  count = max((length - overlap).ceil_div(longest_piece), 1)
  tiles = List.filled_by(count, i => {
    own = Span {
      from: i * longest_piece,
      to: if i == count - 1 { length } else { (i + 1) * longest_piece },
    }

    shown = own.grown(overlap).shared_with(Span { from: 0, to: length })
    Tile { template: index, number: i + 1, count, own, shown }
  })

  prove every x in 0..length { tiles[min(x / longest_piece, count - 1)].shows(index, x) }
  tiles
}

pub spec fn is_printed(sheets: [List<Tile>], index: Int, x: Int) -> Bool {
  any sheet in sheets {
    any tile in sheet { tile.shows(index, x) }
  }
}

pub spec fn is_legible(sheet: [Tile], height: Int) -> Bool {
  every i, tile in sheet {
    tile.is_on_paper(height) and every earlier in 0..i { tile.is_clear_of(sheet[earlier], height) }
  }
}

// Each piece goes in the first row that has room. All of the templates have the same height.
pub fn sheets_for(templates: [Template]) -> List<List<Tile>> {
  spec height = templates.first()?.height else 0

  // All of every strip is printed.
  claim every index, template in templates {
    every x in 0..template.length { is_printed(result, index, x) }
  }

  // Every piece is on the paper, and none touches another.
  claim if 0 <= height <= strip_heights.to {
    every sheet in result { is_legible(sheet, height) }
  }

  row_height = (templates.first() else return []).height + caption_height
  rows_per_sheet = (paper.depth - heading_height - line_room) / row_height
  var sheets = List<List<Tile>>(), row_ends = List<Int>()
  for index, template in templates {
    tiles = tiles_of(index, template.length)
    for at, tile in tiles {
      invariant every done in 0..index {
        every x in 0..templates[done].length { is_printed(sheets, done, x) }
      }

      invariant every done in tiles[..at] {
        every x: Int {
          if done.shows(index, x) { is_printed(sheets, index, x) }
        }
      }

      spec before = sheets
      spec ends_before = row_ends
      width = max(tile.shown.length(), least_caption_width)
      row = row_ends.find_where(end => end + width + line_room <= paper.width) else row_ends.size
      if row == row_ends.size { row_ends.push(mm) }
      if row / rows_per_sheet == sheets.size { sheets.push([]) }

      y = heading_height + row % rows_per_sheet * row_height + caption_height
      placed = Tile { ..tile, x: row_ends[row], y }
      sheets[row / rows_per_sheet].push(placed)
      row_ends[row] += width + gap
      prove if 0 <= height <= strip_heights.to {
        are_in_rows(sheets, row_ends, rows_per_sheet, height)
      } by {
        adding_keeps_rows(
          placed, row, before, sheets, ends_before, row_ends, rows_per_sheet, height,
        )
      }
    }
  }

  sheets
}
