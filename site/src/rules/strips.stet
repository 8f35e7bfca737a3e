// Turns dividers into the strips that are cut from the board.
import ./alignment { bridge }
import ./geometry { Axis, Rect, Span }

// `area` is the floor that the strip stands on, including its share of each joint.
pub data Strip { runs: Axis, area: Rect }

pub fn Strip.span(self) -> Span { @area.span(@runs) }
pub fn Strip.edge(self) -> Span { @area.span(@runs.other()) }
pub fn Strip.length(self) -> Int { @span().length() }

pub fn Strip.joins(self, other: Strip) -> Bool {
  @runs != other.runs and @area.overlaps(other.area)
}

pub fn Strip.ends_in(self, other: Strip) -> Bool {
  @joins(other) and (other.edge().from == @span().from or other.edge().to == @span().to)
}

pub spec fn stay_out(strips: [Strip], floor: Rect) -> Bool {
  every strip in strips { not strip.area.overlaps(floor) }
}

// Four strips round the inside of `bounds`.
pub fn frame(bounds: Rect, thickness: Int) -> List<Strip> {
  (x, y) = (bounds.x, bounds.y)
  [
    Strip { runs: :y, area: Rect { x: Span { ..x, to: x.from + thickness }, y } },
    Strip { runs: :y, area: Rect { x: Span { ..x, from: x.to - thickness }, y } },
    Strip { runs: :x, area: Rect { x, y: Span { ..y, to: y.from + thickness } } },
    Strip { runs: :x, area: Rect { x, y: Span { ..y, from: y.to - thickness } } },
  ]
}

// Cuts off whatever reaches past the drawer's walls.
pub fn Strip.within(self, bounds: Rect) -> Strip {
  Strip {
    ..self,
    area: Rect { x: @area.x.shared_with(bounds.x), y: @area.y.shared_with(bounds.y) },
  }
}

// Pieces that are in line and meet become one strip.
pub fn merged(pieces: [Strip], bounds: Rect) -> List<Strip> {
  proved require every piece in pieces { bounds.contains(piece.area) }
  claim every strip in result { bounds.contains(strip.area) }
  claim every floor: Rect {
    if floor.has_area() and stay_out(pieces, floor) { stay_out(result, floor) }
  }

  var strips = List<Strip>()
  for piece in pieces.sorted_by(piece => piece.span().from) {
    if strips.find_where(strip => is_in_line(strip, piece)) is some(i) {
      strips[i].area =
        strips[i].area.with_span(piece.runs, strips[i].span().joined_with(piece.span()))
    } else {
      strips.push(piece)
    }
  }

  strips
}

fn is_in_line(a: Strip, b: Strip) -> Bool {
  a.runs == b.runs and a.edge() == b.edge() and a.span().overlaps(b.span())
}

// Whether this strip begins in the same board that another ends in, and so near it that their slots
// would run together. That happens only where a tight drawer left no room to move either.
pub fn Strip.is_crowded(self, strips: [Strip]) -> Bool {
  strips.any(
    other => other.runs == @runs
      and other.span().to == @span().from + @edge().length()
      and other.edge().grown(bridge).overlaps(@edge())
  )
}

// The strip, stopping at the face of the board that it would have begun in.
pub fn Strip.butted(self) -> Strip {
  thickness = max(@edge().length(), 0)
  Strip {
    ..self,
    area: @area.with_span(@runs, Span { from: @span().from + thickness, to: @span().to }),
  }
}
