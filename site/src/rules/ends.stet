// What it means for a strip and its ends to be held. Only claims use this file.
import ./clearance { all_keep_clear }
import ./geometry { Rect, Side }
import ./joints { SlottedStrip }
import ./strips { Strip, crowds, is_of_board, is_trimmed }
import ./walls { borders, side_of }

// A strip's ends are on the two sides that it runs toward.
pub spec fn is_end(side: Side, strip: Strip) -> Bool { side.axis == strip.runs }

pub spec fn ends_at_wall(strip: Strip, end: Side, bounds: Rect, has_frame: Bool) -> Bool {
  not has_frame and side_of(strip.area, end) == side_of(bounds, end)
}

pub spec fn ends_in_slot(slotted: SlottedStrip, end: Side) -> Bool {
  any slot in slotted.slots {
    (if end.is_first { slot.span.from } else { slot.span.to }) == side_of(slotted.strip.area, end)
  }
}

// This end goes into `host`, as far as its far face.
pub spec fn lies_in(strip: Strip, end: Side, host: Strip) -> Bool {
  host.runs != strip.runs
    and side_of(host.area, end) == side_of(strip.area, end)
    and host.span().contains(strip.edge())
}

// It lies in `host`, and still would if that were butted. One that starts at a wall never is.
pub spec fn lies_well_in(
  strip: Strip,
  end: Side,
  host: Strip,
  bounds: Rect,
  thickness: Int,
) -> Bool {
  lies_in(strip, end, host)
    and (host.span().from == bounds.span(host.runs).from
      or host.span().from + thickness <= strip.edge().from)
}

// This is how the ends are before any strip is butted.
pub spec fn all_ends_lie_well(
  strips: [Strip],
  bounds: Rect,
  thickness: Int,
  has_frame: Bool,
) -> Bool {
  every strip in strips {
    every end: Side {
      if is_end(end, strip) and not ends_at_wall(strip, end, bounds, has_frame) {
        any host in strips { lies_well_in(strip, end, host, bounds, thickness) }
      }
    }
  }
}

// The strip starts against the face of another, which it can be glued to. A third ends in that one
// from the far side, so near that their slots would have been less than a bridge apart.
pub spec fn has_to_be_glued(strip: Strip, end: Side, strips: [Strip]) -> Bool {
  end.is_first
    and (any host in strips { borders(host, strip.area, end) })
    and (any rival in strips { crowds(rival, strip, strip.span().from) })
}

// This is how the ends are once crowded strips have been butted.
pub spec fn all_ends_are_held(strips: [Strip], bounds: Rect, has_frame: Bool) -> Bool {
  every strip in strips {
    every end: Side {
      if is_end(end, strip) and not ends_at_wall(strip, end, bounds, has_frame) {
        (any host in strips { lies_in(strip, end, host) }) or has_to_be_glued(strip, end, strips)
      }
    }
  }
}

// A butted strip is left against the strip that it began in, and no other end loses its hold.
pub proof fn butting_holds_ends(
  whole: [Strip],
  trimmed: [Strip],
  bounds: Rect,
  thickness: Int,
  has_frame: Bool,
) {
  require every strip in whole {
    bounds.contains(strip.area) and is_of_board(strip, thickness)
  }

  require all_ends_lie_well(whole, bounds, thickness, has_frame)
  require trimmed.size == whole.size
  require every i, strip in trimmed { is_trimmed(strip, whole[i], whole, thickness) }
  claim all_ends_are_held(trimmed, bounds, has_frame)
}

pub proof fn order_holds_ends(strips: [Strip], ordered: [Strip], bounds: Rect, has_frame: Bool) {
  require is_permutation(ordered, strips) and all_ends_are_held(strips, bounds, has_frame)
  claim all_ends_are_held(ordered, bounds, has_frame)
}

// Each end is at the drawer's wall or in a slot, or else it has to be glued and isn't at the wall.
pub spec fn are_ends_accounted_for(
  slotted: SlottedStrip,
  strips: [Strip],
  bounds: Rect,
  has_frame: Bool,
) -> Bool {
  every end: Side {
    if is_end(end, slotted.strip) {
      ends_at_wall(slotted.strip, end, bounds, has_frame)
        or ends_in_slot(slotted, end)
        or (has_to_be_glued(slotted.strip, end, strips)
          and side_of(slotted.strip.area, end) != side_of(bounds, end))
    }
  }
}

pub proof fn slots_take_ends(
  slotted: SlottedStrip,
  strips: [Strip],
  bounds: Rect,
  has_frame: Bool,
) {
  require strips.has(slotted.strip) and all_ends_are_held(strips, bounds, has_frame)
  require every strip in strips { strip.area.has_area() and bounds.contains(strip.area) }
  require every other in strips {
    if slotted.strip.joins(other) {
      any slot in slotted.slots { slot.span == other.edge() }
    }
  }

  claim are_ends_accounted_for(slotted, strips, bounds, has_frame)
}

spec fn crosses(strip: Strip, host: Strip) -> Bool { strip.joins(host) and not strip.ends_in(host) }

spec fn is_glued_to(strip: Strip, host: Strip) -> Bool {
  any end: Side { is_end(end, strip) and borders(host, strip.area, end) }
}

// The strip ends in `host` or is glued to it, and the rest of it is on this side.
spec fn ends_from(side: Side, strip: Strip, host: Strip) -> Bool {
  (far, face) = (side_of(strip.area, side), side_of(host.area, side))
  is_end(side, strip)
    and (strip.ends_in(host) or is_glued_to(strip, host))
    and (if side.is_first { far < face } else { far > face })
}

// Both its ends are at the drawer's walls, no strip crosses it, and one or more strips end in it,
// all from the same side.
pub spec fn can_slide(host: Strip, strips: [Strip], bounds: Rect, has_frame: Bool) -> Bool {
  (every end: Side {
    not is_end(end, host) or ends_at_wall(host, end, bounds, has_frame)
  })
    and (every strip in strips { not crosses(strip, host) })
    and (any side: Side {
      (any strip in strips { ends_from(side, strip, host) }) and every strip in strips {
        every other: Side { other == side or not ends_from(other, strip, host) }
      }
    })
}

pub proof fn faces_tell_what_slides(strips: [Strip], bounds: Rect, has_frame: Bool) {
  require all_keep_clear(strips)
  require every strip in strips { strip.area.has_area() and bounds.contains(strip.area) }
  claim every host in strips {
    can_slide(host, strips, bounds, has_frame)
      == (not has_frame
        and host.span() == bounds.span(host.runs)
        and host.is_met_on_one_face(strips))
  }
}
