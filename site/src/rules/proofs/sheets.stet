// Why the parts stay on the paper and apart, as `sheets_for` adds them one at a time.
part of sheets

// Rows are numbered on from one sheet to the next.
spec fn is_in_row(
  part: TemplatePart,
  sheet: Int,
  row: Int,
  rows_per_sheet: Int,
  height: Int,
) -> Bool {
  rows_per_sheet > 0
    and sheet == row / rows_per_sheet
    and part.y == heading_height + row % rows_per_sheet * (height + caption_height) + caption_height
}

// The sheets are legible so far, and each row is empty beyond where it's said to end.
spec fn are_in_rows(
  sheets: [List<TemplatePart>],
  row_ends: [Int],
  rows_per_sheet: Int,
  height: Int,
) -> Bool {
  (every end in row_ends { end >= line_room }) and every number, sheet in sheets {
    is_legible(sheet, height) and every part in sheet {
      any row, end in row_ends {
        is_in_row(part, number, row, rows_per_sheet, height)
          and part.x + part.shown.to - part.shown.from < end
      }
    }
  }
}

// `after` is `before` with the part added to one sheet, which may be a new one.
spec fn is_added(
  part: TemplatePart,
  to: Int,
  before: [List<TemplatePart>],
  after: [List<TemplatePart>],
) -> Bool {
  0 <= to <= before.size
    and after.size == max(before.size, to + 1)
    and every number, sheet in after {
      if number != to {
        sheet == before[number]
      } else if to < before.size {
        sheet == before[to] + [part]
      } else {
        sheet == [part]
      }
    }
}

proof fn adding_keeps_rows(
  part: TemplatePart,
  row: Size,
  before: [List<TemplatePart>],
  after: [List<TemplatePart>],
  ends_before: [Int],
  ends_after: [Int],
  rows_per_sheet: Int,
  height: Int,
) {
  require 0 <= height
    and rows_per_sheet > 0
    and rows_per_sheet * (height + caption_height) <= paper.depth - heading_height - line_room
  require are_in_rows(before, ends_before, rows_per_sheet, height)
  require is_added(part, row / rows_per_sheet, before, after)
    and is_in_row(part, row / rows_per_sheet, row, rows_per_sheet, height)
  require line_room <= part.x
    and part.x + part.shown.to - part.shown.from + line_room <= paper.width
  require row < ends_after.size
    and ends_before.size <= ends_after.size
    and every end in ends_after { end >= line_room }
  require every i, end in ends_before { end <= ends_after[i] and (i != row or end <= part.x) }
  require part.x + part.shown.to - part.shown.from < ends_after[row]
  claim are_in_rows(after, ends_after, rows_per_sheet, height)
}
