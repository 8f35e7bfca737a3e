// Gives a layout its measurements. Each compartment gets what its group needs, each divider gets
// its thickness, and what's left is shared out.
import ./clearance { can_be_cleared }
import ./ends { is_end, lies_in }
import ./geometry { Axis, Extent, Rect, Side, Span }
import ./group { Group, narrowest_compartment }
import ./layout { Layout, groups_in }
import ./strips { Strip }
import ./units { mm }
import ./walls { borders_amply, side_of }

pub data Spacing { thickness: Size, finger_room: Size } where thickness > 0

// `area` is the clear floor between the dividers.
pub data Compartment { group: Group, area: Rect }

pub data Divider {
  // This is the id of the first group beyond the divider, which no other divider shares.
  id: Int,
  runs: Axis,
  // It reaches one thickness past each end of the area that it divides, into whatever is there.
  area: Rect,
  // The least and the most that `position` could be, with room for the groups on both sides.
  leeway: Span,
}

pub fn Divider.position(self) -> Int { @area.span(@runs.other()).from }

// The strip that this divider would be by itself. Segments that are in line are merged later.
pub fn Divider.segment(self) -> Strip { Strip { runs: @runs, area: @area } }

pub data Partition { compartments: List<Compartment>, dividers: List<Divider> }

pub spec fn floor_needed(layout: Layout, spacing: Spacing) -> Extent {
  match layout {
    :group(group) => group.need(spacing.finger_room)
    :split(axis, first, second) =>
      joined(floor_needed(first, spacing), floor_needed(second, spacing), axis, spacing.thickness)
  }
}

// The smallest floor that this layout fits on.
pub fn need(layout: Layout, spacing: Spacing) -> Extent {
  claim result == floor_needed(layout, spacing)
  claim result.width >= narrowest_compartment and result.depth >= narrowest_compartment

  match layout {
    :group(group) => group.need(spacing.finger_room)
    :split(axis, first, second) =>
      joined(need(first, spacing), need(second, spacing), axis, spacing.thickness)
  }
}

fn joined(a: Extent, b: Extent, axis: Axis, thickness: Int) -> Extent {
  match axis {
    :x => Extent { width: a.width + thickness + b.width, depth: max(a.depth, b.depth) }
    :y => Extent { width: max(a.width, b.width), depth: a.depth + thickness + b.depth }
  }
}

// The segment is as thick as the board, and has room for a compartment on each side. Each of its
// ends is one thickness past the area's side, or else leaves room for a compartment there too.
pub spec fn divides(segment: Strip, area: Rect, thickness: Int) -> Bool {
  (edge, across) = (segment.edge(), area.span(segment.runs.other()))
  (span, along) = (segment.span(), area.span(segment.runs))
  edge.to - edge.from == thickness
    and across.from + narrowest_compartment <= edge.from
    and edge.to + narrowest_compartment <= across.to
    and span.to - span.from >= narrowest_compartment + 2 * thickness
    and (span.from == along.from - thickness or span.from >= along.from + narrowest_compartment)
    and (span.to == along.to + thickness or span.to <= along.to - narrowest_compartment)
}

pub spec fn reaches_something(
  segment: Strip,
  dividers: [Divider],
  area: Rect,
  thickness: Int,
) -> Bool {
  every end: Side {
    past_area = side_of(area, end) + if end.is_first { -thickness } else { thickness }
    if is_end(end, segment) and side_of(segment.area, end) != past_area {
      any host in dividers {
        lies_in(segment, end, host.segment())
          and host.segment().span().from + thickness <= segment.edge().from
      }
    }
  }
}

// `wishes` says where some dividers should go, by their ids. A wish is granted only as far as it
// leaves room for everything, so nothing that's wished for can break these claims.
pub fn divide(layout: Layout, area: Rect, spacing: Spacing, wishes: Map<Int, Int>) -> Partition {
  proved require area.has_area() and area.can_hold(floor_needed(layout, spacing))
  claim result.compartments.map(compartment => compartment.group) == groups_in(layout)
  claim every compartment in result.compartments {
    area.contains(compartment.area)
      and compartment.area.can_hold(compartment.group.need(spacing.finger_room))
  }

  claim every compartment in result.compartments { compartment.area.has_area() }

  // There's room for a divider between any two compartments, and none stands in one.
  claim every i, compartment in result.compartments {
    every earlier in 0..i {
      not compartment.area.grown(spacing.thickness).overlaps(result.compartments[earlier].area)
    }
  }

  claim every divider in result.dividers {
    every compartment in result.compartments { not divider.area.overlaps(compartment.area) }
  }

  claim every divider in result.dividers { area.grown(spacing.thickness).contains(divider.area) }
  claim result.dividers.size == result.compartments.size - 1
  claim every divider in result.dividers { divides(divider.segment(), area, spacing.thickness) }
  claim if spacing.thickness <= narrowest_compartment {
    every a in result.dividers {
      every b in result.dividers { can_be_cleared(a.segment(), b.segment(), spacing.thickness) }
    }
  }

  // A compartment has a divider along each side that isn't one of the area's own.
  claim every compartment in result.compartments {
    every side: Side {
      side_of(compartment.area, side) == side_of(area, side) or any divider in result.dividers {
        borders_amply(divider.segment(), compartment.area, side, spacing.thickness)
      }
    }
  }

  // Each end of a divider reaches past the area's side, or else lies in another divider.
  claim every divider in result.dividers {
    reaches_something(divider.segment(), result.dividers, area, spacing.thickness)
  }

  match layout {
    :group(group) => Partition { compartments: [Compartment { group, area }], dividers: [] }
    :split(axis, first, second) => {
      span = area.span(axis)
      leeway = Span {
        from: span.from + need(first, spacing).along(axis),
        to: span.to - need(second, spacing).along(axis) - spacing.thickness,
      }

      id = first_id(second)
      wish =
        wishes.get(id) else fair_position(leeway, appetite(first, axis), appetite(second, axis))
      position = wish.clamp(leeway.from, leeway.to)
      edge = Span { from: position, to: position + spacing.thickness }
      divider = Divider {
        id,
        runs: axis.other(),
        area: area.grown(spacing.thickness).with_span(axis, edge),
        leeway,
      }

      before = divide(first, area.with_span(axis, Span { ..span, to: edge.from }), spacing, wishes)
      beyond = divide(second, area.with_span(axis, Span { ..span, from: edge.to }), spacing, wishes)
      Partition {
        compartments: before.compartments + beyond.compartments,
        dividers: [divider] + before.dividers + beyond.dividers,
      }
    }
  }
}

fn first_id(layout: Layout) -> Int {
  match layout {
    :group(group) => group.id
    :split(_, first, _) => first_id(first)
  }
}

// How many shares of the spare space a branch takes along this axis.
fn appetite(layout: Layout, axis: Axis) -> Int {
  match layout {
    :group(group) => group.appetite.weight
    :split(split_axis, first, second) if split_axis == axis =>
      appetite(first, axis) + appetite(second, axis)
    :split(_, first, second) => max(appetite(first, axis), appetite(second, axis))
  }
}

// Shares are whole millimeters, which are easier to measure.
fn fair_position(leeway: Span, before: Int, beyond: Int) -> Int {
  spare = leeway.length()
  share = if before + beyond == 0 { spare / 2 } else { spare * before / (before + beyond) }
  leeway.from + share / mm * mm
}
