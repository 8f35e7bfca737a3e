// Lays the templates out on paper at full size. A long one is printed in parts that overlap.
import ./design { strip_heights }
import ./geometry { Extent, Span }
import ./templates { Template }
import ./units { mm }

part proofs/sheets

// This fits on A4 and on US Letter, turned sideways, with margins of 10 mm.
pub const paper = Extent { width: 256 * mm, depth: 188 * mm }

// The heading and the rulers take the top of each sheet, and a caption goes above each part.
pub const heading_height = 13 * mm
pub const caption_height = 8 * mm

// Each part goes on this far past the line where it's joined to the next.
const overlap = 8 * mm
const longest_part = 236 * mm

// A line that lay on the very edge of a sheet would lose half its width.
const line_room = mm / 2

const gap = 6 * mm
const least_caption_width = 60 * mm

// A stretch of a template that fits across a sheet, such as "part 1 of 2".
pub data TemplatePart {
  // Which template this is a part of.
  template: Size,
  number: Int,
  count: Int,
  // The stretch that this part is for, and that with its overlaps.
  own: Span,
  shown: Span,
  // The part's top left corner on the sheet.
  x: Int = 0,
  y: Int = 0,
}

// The part is for the stretch that has `x`, and shows all of that stretch.
pub spec fn TemplatePart.shows(self, index: Int, x: Int) -> Bool {
  @template == index and @own.from <= x < @own.to and @shown.contains(@own)
}

pub spec fn TemplatePart.is_on_paper(self, height: Int) -> Bool {
  @x >= line_room
    and @x + @shown.to - @shown.from + line_room <= paper.width
    and @y >= heading_height
    and @y + height + line_room <= paper.depth
}

pub spec fn TemplatePart.is_clear_of(self, other: TemplatePart, height: Int) -> Bool {
  @x + @shown.to - @shown.from < other.x
    or other.x + other.shown.to - other.shown.from < @x
    or @y + height < other.y
    or other.y + height < @y
}

fn parts_of(index: Size, length: Int) -> List<TemplatePart> {
  claim every x in 0..length {
    any part in result { part.shows(index, x) }
  }

  claim every part in result {
    part.shown.to - part.shown.from <= longest_part + 2 * overlap
  }

  claim every i, part in result { part.number == i + 1 and part.count == result.size }

  // Each part begins at the line where the one before it ends, and both show that line.
  claim every i in 1..result.size {
    line = result[i].own.from
    result[i - 1].own.to == line and result[i].shown.from < line < result[i - 1].shown.to
  }

  count = max((length - overlap).ceil_div(longest_part), 1)
  parts = List.filled_by(count, i => {
    own = Span {
      from: i * longest_part,
      to: if i == count - 1 { length } else { (i + 1) * longest_part },
    }

    shown = own.grown(overlap).shared_with(Span { from: 0, to: length })
    TemplatePart { template: index, number: i + 1, count, own, shown }
  })

  prove every x in 0..length { parts[min(x / longest_part, count - 1)].shows(index, x) }
  parts
}

pub spec fn is_printed(sheets: [List<TemplatePart>], index: Int, x: Int) -> Bool {
  any sheet in sheets {
    any part in sheet { part.shows(index, x) }
  }
}

pub spec fn is_legible(sheet: [TemplatePart], height: Int) -> Bool {
  every i, part in sheet {
    part.is_on_paper(height) and every earlier in 0..i { part.is_clear_of(sheet[earlier], height) }
  }
}

// Each part goes in the first row that has room. All of the templates have the same height.
pub fn sheets_for(templates: [Template]) -> List<List<TemplatePart>> {
  spec height = templates.first()?.height else 0

  // All of every strip is printed.
  claim every index, template in templates {
    every x in 0..template.length { is_printed(result, index, x) }
  }

  // Every part is on the paper, and none touches another.
  claim if 0 <= height <= strip_heights.to {
    every sheet in result { is_legible(sheet, height) }
  }

  row_height = (templates.first() else return []).height + caption_height
  rows_per_sheet = (paper.depth - heading_height - line_room) / row_height
  var sheets = List<List<TemplatePart>>(), row_ends = List<Int>()
  for index, template in templates {
    parts = parts_of(index, template.length)
    for at, part in parts {
      invariant every done in 0..index {
        every x in 0..templates[done].length { is_printed(sheets, done, x) }
      }

      invariant every done in parts[..at] {
        every x: Int {
          if done.shows(index, x) { is_printed(sheets, index, x) }
        }
      }

      spec before = sheets
      spec ends_before = row_ends
      width = max(part.shown.length(), least_caption_width)
      row = row_ends.find_where(end => end + width + line_room <= paper.width) else row_ends.size
      if row == row_ends.size { row_ends.push(mm) }
      if row / rows_per_sheet == sheets.size { sheets.push([]) }

      y = heading_height + row % rows_per_sheet * row_height + caption_height
      placed = TemplatePart { ..part, x: row_ends[row], y }
      sheets[row / rows_per_sheet].push(placed)
      row_ends[row] += width + gap
      prove if 0 <= height <= strip_heights.to {
        are_in_rows(sheets, row_ends, rows_per_sheet, height)
      } by {
        adding_keeps_rows(
          placed, row, before, sheets, ends_before, row_ends, rows_per_sheet, height,
        )
      }
    }
  }

  sheets
}
