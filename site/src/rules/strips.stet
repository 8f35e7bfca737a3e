// Turns dividers into the strips that are cut from the board.
import ./alignment { bridge }
import ./clearance { all_keep_clear, can_all_be_cleared, can_be_cleared }
import ./ends { is_end }
import ./geometry { Axis, Rect, Side, Span, spans_are_apart }
import ./walls { side_of }

// `area` is the floor that the strip stands on, including its share of each joint.
pub data Strip { runs: Axis, area: Rect }

pub fn Strip.span(self) -> Span { @area.span(@runs) }
pub fn Strip.edge(self) -> Span { @area.span(@runs.other()) }
pub fn Strip.length(self) -> Int { @span().length() }

pub fn Strip.joins(self, other: Strip) -> Bool {
  @runs != other.runs and @area.overlaps(other.area)
}

pub fn Strip.ends_in(self, other: Strip) -> Bool {
  @joins(other) and (other.edge().from == @span().from or other.edge().to == @span().to)
}

// A strip that crosses this one stands against both of its faces, and one that ends in it or is
// glued to it stands against just one.
pub fn Strip.is_met_on_one_face(self, strips: [Strip]) -> Bool {
  strips.any(other => @is_met_by(other) and other.span().from < @edge().from)
    != strips.any(other => @is_met_by(other) and other.span().to > @edge().to)
}

// The other strip is square to this one, and reaches at least to its face.
fn Strip.is_met_by(self, other: Strip) -> Bool {
  other.runs != @runs
    and other.edge().overlaps(@span())
    and other.span().from <= @edge().to
    and other.span().to >= @edge().from
}

pub spec fn stay_out(strips: [Strip], floor: Rect) -> Bool {
  every strip in strips { not strip.area.overlaps(floor) }
}

// The strip is as thick as the board, and long enough to have a slot at each end.
pub spec fn is_of_board(strip: Strip, thickness: Int) -> Bool {
  thickness > 0
    and strip.edge().to - strip.edge().from == thickness
    and strip.span().to - strip.span().from >= 2 * thickness
}

pub spec fn share_a_line(a: Strip, b: Strip) -> Bool { a.runs == b.runs and a.edge() == b.edge() }

// The strip has all of the segment, except perhaps for a start that was in another strip.
pub spec fn stands_for(strip: Strip, segment: Strip, bounds: Rect, thickness: Int) -> Bool {
  is_at_wall = segment.span().from == bounds.span(segment.runs).from
  share_a_line(strip, segment)
    and strip.span().from <= segment.span().from + (if is_at_wall { 0 } else { thickness })
    and strip.span().to >= segment.span().to
}

// Four strips round the inside of `bounds`.
pub fn frame(bounds: Rect, thickness: Int) -> List<Strip> {
  (x, y) = (bounds.x, bounds.y)
  [
    Strip { runs: :y, area: Rect { x: Span { ..x, to: x.from + thickness }, y } },
    Strip { runs: :y, area: Rect { x: Span { ..x, from: x.to - thickness }, y } },
    Strip { runs: :x, area: Rect { x, y: Span { ..y, to: y.from + thickness } } },
    Strip { runs: :x, area: Rect { x, y: Span { ..y, from: y.to - thickness } } },
  ]
}

// Cuts off whatever reaches past the drawer's walls.
pub fn Strip.within(self, bounds: Rect) -> Strip {
  Strip {
    ..self,
    area: Rect { x: @area.x.shared_with(bounds.x), y: @area.y.shared_with(bounds.y) },
  }
}

// Segments that are in line and meet become one strip.
pub fn merged(segments: [Strip], bounds: Rect) -> List<Strip> {
  proved require every segment in segments { bounds.contains(segment.area) }
  claim every strip in result { bounds.contains(strip.area) }
  claim every floor: Rect {
    if floor.has_area() and stay_out(segments, floor) { stay_out(result, floor) }
  }

  claim every segment in segments {
    any strip in result {
      share_a_line(strip, segment) and strip.span().contains(segment.span())
    }
  }

  claim every strip in result {
    every end: Side {
      if is_end(end, strip) {
        any segment in segments {
          share_a_line(strip, segment) and side_of(segment.area, end) == side_of(strip.area, end)
        }
      }
    }
  }

  claim every thickness: Int {
    if every segment in segments { is_of_board(segment, thickness) } {
      every strip in result { is_of_board(strip, thickness) }
    }
  }

  claim every thickness: Int {
    if (every segment in segments { is_of_board(segment, thickness) })
        and can_all_be_cleared(segments, thickness) {
      can_all_be_cleared(result, thickness)
    }
  }

  claim if every segment in segments { segment.area.has_area() } { none_in_line(result) }

  sorted = segments.sorted_by(segment => segment.span().from)
  var strips = List<Strip>()
  for at, segment in sorted {
    invariant every strip in strips {
      every later in sorted[at..] { strip.span().from <= later.span().from }
    }

    invariant if every it in segments { it.area.has_area() } {
      none_in_line(strips) and every strip in strips { strip.area.has_area() }
    }

    invariant every thickness: Int {
      if (every it in segments { is_of_board(it, thickness) })
          and can_all_be_cleared(segments, thickness) {
        can_all_be_cleared(strips, thickness) and every strip in strips {
          is_of_board(strip, thickness)
            and every it in segments { can_be_cleared(strip, it, thickness) }
        }
      }
    }

    if strips.find_where(strip => is_in_line(strip, segment)) is some(i) {
      strips[i].area =
        strips[i].area.with_span(segment.runs, strips[i].span().joined_with(segment.span()))
    } else {
      strips.push(segment)
    }
  }

  strips
}

fn is_in_line(a: Strip, b: Strip) -> Bool {
  a.runs == b.runs and a.edge() == b.edge() and a.span().overlaps(b.span())
}

pub spec fn none_in_line(strips: [Strip]) -> Bool {
  every i, a in strips {
    every j, b in strips { i == j or not is_in_line(a, b) }
  }
}

// `rival` ends at `at`, and less than a bridge to one side of the strip.
pub spec fn crowds(rival: Strip, strip: Strip, at: Int) -> Bool {
  rival.runs == strip.runs
    and rival.span().to == at
    and not spans_are_apart(rival.edge(), strip.edge(), bridge)
}

// `trimmed` is `whole`, less one thickness at its start if one of `strips` crowds it.
pub spec fn is_trimmed(trimmed: Strip, whole: Strip, strips: [Strip], thickness: Int) -> Bool {
  start = whole.span().from
  is_crowded = any rival in strips { crowds(rival, whole, start + thickness) }
  share_a_line(trimmed, whole)
    and trimmed.span().to == whole.span().to
    and trimmed.span().from == start + (if is_crowded { thickness } else { 0 })
}

// Butts each strip that's crowded.
pub fn uncrowded(strips: [Strip]) -> List<Strip> {
  claim result.size == strips.size
  claim every thickness: Int {
    if every strip in strips { is_of_board(strip, thickness) } {
      every i, strip in result { is_trimmed(strip, strips[i], strips, thickness) }
    }
  }

  claim every thickness: Int {
    if (every strip in strips { is_of_board(strip, thickness) })
        and can_all_be_cleared(strips, thickness)
        and none_in_line(strips) {
      all_keep_clear(result)
    }
  }

  strips.map(strip => if strip.is_crowded(strips) { strip.butted() } else { strip })
}

// Whether this one begins in the same strip that another ends in, and so near it that their slots
// would run together. That happens where alignment.stet found no way to part them.
pub fn Strip.is_crowded(self, strips: [Strip]) -> Bool {
  strips.any(
    other => other.runs == @runs
      and other.span().to == @span().from + @edge().length()
      and other.edge().grown(bridge).overlaps(@edge())
  )
}

// The strip, stopping at the face of the one that it would have begun in.
pub fn Strip.butted(self) -> Strip {
  thickness = max(@edge().length(), 0)
  Strip {
    ..self,
    area: @area.with_span(@runs, Span { from: @span().from + thickness, to: @span().to }),
  }
}
