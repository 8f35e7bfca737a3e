// Takes a layout to its compartments and its strips. The layout is divided, and each divider and
// each side of a frame becomes a segment. Segments in line are merged into one strip, crowded
// strips are butted, and they're all put in order.
import ./alignment { bridge, divide_neatly }
import ./clearance { all_keep_clear, can_all_be_cleared, can_be_cleared }
import ./design { Design, DividerSettings }
import ./ends { all_ends_are_held, all_ends_lie_well, butting_holds_ends, order_holds_ends }
import ./geometry { Rect, Side }
import ./joints { in_assembly_order }
import ./layout { Layout, groups_in }
import ./partition { Compartment, Divider, divides, floor_needed, reaches_something }
import ./strips { Strip, frame, is_of_board, merged, stands_for, stay_out, uncrowded }
import ./walls { is_walled_in, lines }

spec fn has_room_for_frame(bounds: Rect, thickness: Int) -> Bool {
  min(bounds.x.to - bounds.x.from, bounds.y.to - bounds.y.from) >= 2 * thickness + bridge
}

pub fn built(design: Design, layout: Layout, bounds: Rect) -> (List<Compartment>, List<Strip>) {
  spec floor = bounds.grown(-design.frame_thickness())
  spec thickness = design.dividers.thickness
  proved require floor.has_area() and floor.can_hold(floor_needed(layout, design.spacing()))
  proved require has_room_for_frame(bounds, thickness)
  claim result.0.map(compartment => compartment.group) == groups_in(layout)
  claim every compartment in result.0 { stay_out(result.1, compartment.area) }
  claim all_ends_are_held(result.1, bounds, design.dividers.has_frame)
  claim all_keep_clear(result.1) and every strip in result.1 { strip.area.has_area() }
  claim every strip in result.1 { strip.edge().to - strip.edge().from == thickness }
  claim every compartment in result.0 {
    is_walled_in(compartment.area, result.1, bounds, design.dividers.has_frame)
  }

  partition = divide_neatly(layout, bounds.grown(-design.frame_thickness()), design.spacing())
  segments = segments_of(partition.dividers, bounds, design)
  strips = strips_from(segments, bounds, proof_only(design.dividers))

  // Every wall survives merging and butting, whether it's a divider or a side of the frame.
  prove every divider in partition.dividers {
    any strip in strips {
      stands_for(strip, divider.segment().within(bounds), bounds, thickness)
    }
  }

  prove if design.dividers.has_frame {
    every side: Side {
      any strip in strips { lines(strip, bounds, side, thickness) }
    }
  }

  prove every compartment in partition.compartments {
    is_walled_in(compartment.area, strips, bounds, design.dividers.has_frame)
  }

  (partition.compartments, strips)
}

// The dividers, cut off at the drawer's walls, and any frame.
fn segments_of(dividers: [Divider], bounds: Rect, design: Design) -> List<Strip> {
  spec thickness = design.dividers.thickness
  spec floor = bounds.grown(-design.frame_thickness())
  proved require has_room_for_frame(bounds, thickness)
  proved require floor.has_area()
  proved require every divider in dividers { divides(divider.segment(), floor, thickness) }
  proved require every a in dividers {
    every b in dividers { can_be_cleared(a.segment(), b.segment(), thickness) }
  }

  proved require every divider in dividers {
    reaches_something(divider.segment(), dividers, floor, thickness)
  }

  claim all_ends_lie_well(result, bounds, thickness, design.dividers.has_frame)
  claim every segment in result {
    bounds.contains(segment.area) and is_of_board(segment, thickness)
  }

  claim can_all_be_cleared(result, thickness)
  claim every area: Rect {
    if floor.contains(area) and every divider in dividers { not divider.area.overlaps(area) } {
      stay_out(result, area)
    }
  }

  var segments = dividers.map(divider => divider.segment().within(bounds))
  if design.dividers.has_frame { segments += frame(bounds, design.dividers.thickness) }
  segments
}

fn strips_from(
  segments: [Strip],
  bounds: Rect,
  settings: ProofOnly<DividerSettings>,
) -> List<Strip> {
  spec thickness = settings.thickness
  proved require every segment in segments {
    bounds.contains(segment.area) and is_of_board(segment, thickness)
  }

  proved require can_all_be_cleared(segments, thickness)
  proved require all_ends_lie_well(segments, bounds, thickness, settings.has_frame)
  claim all_ends_are_held(result, bounds, settings.has_frame)
  claim all_keep_clear(result) and every strip in result { strip.area.has_area() }
  claim every strip in result { bounds.contains(strip.area) }
  claim every floor: Rect {
    if floor.has_area() and stay_out(segments, floor) { stay_out(result, floor) }
  }

  claim every strip in result { strip.edge().to - strip.edge().from == thickness }
  claim every segment in segments {
    any strip in result { stands_for(strip, segment, bounds, thickness) }
  }

  whole = merged(segments, bounds)
  prove all_ends_lie_well(whole, bounds, thickness, settings.has_frame)
  trimmed = uncrowded(whole)
  proof butting_holds_ends(whole, trimmed, bounds, thickness, settings.has_frame)
  ordered = in_assembly_order(trimmed)
  proof order_holds_ends(trimmed, ordered, bounds, settings.has_frame)
  ordered
}
