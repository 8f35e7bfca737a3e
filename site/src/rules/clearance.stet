// What it means for strips to keep out of each other's way. Only claims use this file.
import ./alignment { bridge }
import ./geometry { spans_are_apart }
import ./strips { Strip }

// All of `other`'s thickness passes through the strip.
pub spec fn passes_through(other: Strip, strip: Strip) -> Bool {
  strip.span().contains(other.edge())
}

// Parallel strips are a bridge apart, unless one is wholly beyond the other's end. Strips that join
// each pass right through the other, and never just clip its end.
pub spec fn keep_clear(a: Strip, b: Strip) -> Bool {
  if a.runs == b.runs {
    spans_are_apart(a.edge(), b.edge(), bridge) or spans_are_apart(a.span(), b.span(), 0)
  } else {
    not a.joins(b) or (passes_through(a, b) and passes_through(b, a))
  }
}

pub spec fn all_keep_clear(strips: [Strip]) -> Bool {
  every i, a in strips {
    every j, b in strips { i == j or keep_clear(a, b) }
  }
}

// These two will keep clear, once segments in line are merged and crowded ones are butted. So
// parallel ones may still reach into the same strip from opposite sides.
pub spec fn can_be_cleared(a: Strip, b: Strip, thickness: Int) -> Bool {
  if a.runs == b.runs {
    keep_clear(a, b)
      or a.edge() == b.edge()
      or a.span().to == b.span().from + thickness
      or b.span().to == a.span().from + thickness
  } else {
    keep_clear(a, b)
      and (not a.joins(b)
        or (survives_butting(a, b, thickness) and survives_butting(b, a, thickness)))
  }
}

// Butting the strip would take away all of its joint with `other`, or none of it.
pub spec fn survives_butting(strip: Strip, other: Strip, thickness: Int) -> Bool {
  other.edge().from == strip.span().from or other.edge().from >= strip.span().from + thickness
}

pub spec fn can_all_be_cleared(segments: [Strip], thickness: Int) -> Bool {
  every a in segments {
    every b in segments { can_be_cleared(a, b, thickness) }
  }
}
