import ./design { StripHeight, strip_heights }
import ./geometry { Rect }

type Length = Int where 200 <= it <= 15_000

fn plain(length: Int, height: Int) -> Template {
  Template { letter: "A", runs: :x, length, height, notches: [] }
}

test "a long strip is printed in parts that overlap" {
  expect parts_of(0, 5000).map(part => (part.shown.from, part.shown.to))
    == [(0, 2440), (2280, 4800), (4640, 5000)]
  expect parts_of(0, 2440).size == 1 and parts_of(0, 2441).size == 2
}

test "short parts share a row, and the tallest strip has a sheet to itself" {
  [sheet] = sheets_for([plain(3000, 500), plain(1000, 500)]) else panic("it's one sheet")
  expect sheet.map(part => (part.x, part.y)) == [(10, 210), (10, 790), (790, 790)]
  expect sheets_for([plain(4000, strip_heights.to)]).size == 2
}

test "rows that would just fill a sheet leave room for the last one's bottom line" {
  sheets = sheets_for([plain(11_000, 270)])
  expect sheets.map(sheet => sheet.map(part => part.y + 270)) == [[480, 830, 1180, 1530], [480]]
}

test "all of every strip is on the paper, and no part covers another" (
  lengths: [Length],
  height: StripHeight,
) {
  sheets = sheets_for(lengths.map(length => plain(length, height)))
  for sheet in sheets {
    areas = sheet.map(part => Rect.at(part.x, part.y, Extent {
      width: part.shown.length(),
      depth: height,
    }))

    for i, area in areas {
      expect Rect.at(0, 0, paper).contains(area)
        and areas[..i].all(other => not other.overlaps(area))
    }
  }

  for index, length in lengths {
    var reached = 0
    for part in sheets
        .flat_map(sheet => sheet.filter(it => it.template == index))
        .sorted_by(it => it.number) {
      expect part.own.from == reached and part.shown.contains(part.own)
      reached = part.own.to
    }

    expect reached == length
  }
}
