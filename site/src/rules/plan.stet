// Works a design out in full. The claims on `plan_for` are the page's promises.
import ./building { built }
import ./design { Design, ease, groups_of }
import ./ends {
  are_ends_accounted_for, can_slide, ends_at_wall, ends_in_slot, faces_tell_what_slides,
  has_to_be_glued, is_end, slots_take_ends,
}
import ./geometry { Extent, Rect, Side, Span }
import ./joints {
  Part, can_be_slotted, has_one_slot_per_joint, slots_are_apart, slots_match, slotted,
}
import ./partition { Compartment, floor_needed, need }
import ./strips { Strip }
import ./thing { Thing }
import ./units { mm }
import ./walls { is_walled_in }

pub data Plan {
  // The outside of the whole set. It's larger than the drawer if there's a shortfall.
  bounds: Rect,
  shortfall: Extent,
  compartments: List<Compartment>,
  // These are in the order of assembly.
  parts: List<Part>,
  has_frame: Bool,
  strip_height: Size,
  too_tall: List<Thing>,
}

pub fn Plan.fits(self) -> Bool { @shortfall.is_nothing() }

pub spec fn Plan.strips(self) -> [Strip] { @parts.map(part => part.strip) }

// Strips are lettered in the order of assembly: A to Z, and then AA.
pub fn letter(index: Int) -> Text {
  last = "{Char(u8('A' + index % 26))}"
  if index < 26 { last } else { letter(index / 26 - 1) + last }
}

// Whether a part stops against the face of another, with no slot to hold that end.
pub fn Plan.is_butted(self, part: Part) -> Bool {
  start = part.strip.span().from
  start != @bounds.span(part.strip.runs).from
    and not part.slots.any(slot => slot.span.from == start)
}

// The strips that the warning about glue names, by their places in the order of assembly.
pub fn Plan.to_glue(self) -> List<Int> {
  claim every i, part in @parts { result.has(i) == @is_butted(part) }

  @places_where(part => @is_butted(part))
}

// A butted strip, and the one whose face it starts against, by their places in the order.
pub data GluedJoint { strip: Int, host: Int }

// The joints to glue as this strip goes in. Either strip of a joint may be the later one.
pub fn Plan.glued_at(self, step: Int) -> List<GluedJoint> {
  @to_glue()
    .map(strip => GluedJoint { strip, host: @host_of(@parts[strip].strip) })
    .filter(joint => max(joint.strip, joint.host) == step)
}

fn Plan.host_of(self, butted: Strip) -> Int {
  @parts.find_where(
    part => part.strip.runs != butted.runs
      and part.strip.edge().to == butted.span().from
      and part.strip.span().contains(butted.edge())
  ) else panic("plan_for claims that a butted strip starts against a face")
}

// The strips that neither a slot nor glue holds upright.
pub fn Plan.loose(self) -> List<Int> {
  claim every i, part in @parts {
    result.has(i) == (part.slots.is_empty() and not @is_butted(part))
  }

  @places_where(part => part.slots.is_empty() and not @is_butted(part))
}

// The strips that can be pushed sideways, off those that end in them.
pub fn Plan.sliding(self) -> List<Int> {
  claim every i in result { 0 <= i < @parts.size }
  claim every i, part in @parts { result.has(i) == @is_sliding(part.strip) }

  @places_where(part => @is_sliding(part.strip))
}

fn Plan.is_sliding(self, strip: Strip) -> Bool {
  not @has_frame
    and strip.span() == @bounds.span(strip.runs)
    and strip.is_met_on_one_face(@parts.map(part => part.strip))
}

fn Plan.places_where(self, is_wanted: fn(Part) -> Bool) -> List<Int> {
  var places = List<Int>()
  for i, part in @parts {
    if is_wanted(part) { places.push(i) }
  }

  places
}

pub fn plan_for(design: Design) -> Plan {
  // Every crossing has exactly one upper slot and one lower slot, in matching positions.
  claim has_one_slot_per_joint(result.parts) and slots_match(result.parts, result.strip_height)

  // Every group has a compartment that holds it, and no strip takes any of that floor.
  claim result.compartments.map(compartment => compartment.group) == groups_of(design)
  claim every compartment in result.compartments {
    compartment.area.can_hold(compartment.group.need(design.finger_room))
  }

  claim every part in result.parts {
    every compartment in result.compartments { not part.strip.area.overlaps(compartment.area) }
  }

  claim every i, compartment in result.compartments {
    every earlier in 0..i {
      not compartment.area.grown(design.board.thickness).overlaps(result.compartments[earlier].area)
    }
  }

  // Every strip is as thick as the board, and every compartment is walled in.
  claim every part in result.parts {
    part.strip.edge().to - part.strip.edge().from == design.board.thickness
  }

  claim every compartment in result.compartments {
    is_walled_in(compartment.area, result.strips(), result.bounds, design.board.has_frame)
  }

  // Parallel strips never collide.
  claim every i, part in result.parts {
    every earlier in 0..i {
      other = result.parts[earlier].strip
      other.runs != part.strip.runs or not other.area.overlaps(part.strip.area)
    }
  }

  // Each slot is as wide as the board and wholly in its strip, and at least 5 mm from the next.
  claim every part in result.parts {
    every slot in part.slots {
      slot.span.to - slot.span.from == design.board.thickness
        and part.strip.span().contains(slot.span)
    }
  }

  claim every part in result.parts { slots_are_apart(part.slots, 5 * mm) }
  claim every part in result.parts { can_be_slotted(part, result.strip_height) }

  // Every end of a strip is at the drawer's wall or in a slot, unless the strip is to be glued.
  // That's only so where there's a face to glue it to, and another slot in the way of its own.
  claim every part in result.parts {
    every end: Side {
      if is_end(end, part.strip) {
        is_held = ends_at_wall(part.strip, end, result.bounds, design.board.has_frame)
          or ends_in_slot(part, end)
        if end.is_first and result.is_butted(part) {
          not is_held and has_to_be_glued(part.strip, end, result.strips())
        } else {
          is_held
        }
      }
    }
  }

  // Every strip that can slide is listed, and no other is.
  claim every i, part in result.parts {
    result.sliding().has(i)
      == can_slide(part.strip, result.strips(), result.bounds, design.board.has_frame)
  }

  // A layout is turned down only if it needs more floor than there is.
  claim if design.layout is some(layout) {
    result.fits() == design.floor().can_hold(floor_needed(layout, design.spacing()))
  }

  // A plan that's said to fit does go into the drawer.
  claim every compartment in result.compartments { result.bounds.contains(compartment.area) }
  claim every part in result.parts { result.bounds.contains(part.strip.area) }
  claim result.fits()
    == (result.bounds.x.length() + ease <= design.drawer.width
      and result.bounds.y.length() + ease <= design.drawer.depth)

  // The set is 1 mm smaller than the drawer each way, and at least 3 mm lower. It's lower than the
  // height that she chose only if it has to be. The figures are README.md's, and not the code's.
  claim if result.fits() {
    result.bounds.x == Span { from: 0, to: design.drawer.width - 1 * mm }
      and result.bounds.y == Span { from: 0, to: design.drawer.depth - 1 * mm }
  }

  claim result.strip_height
    == min(design.board.height, design.drawer.height - design.drawer.liner - 3 * mm)

  // The harm would be strips that stand on the liner and catch, or that are cut down to nothing.
  claim design.drawer.liner + result.strip_height + 3 * mm <= design.drawer.height
  claim result.strip_height >= 2 * mm

  // An object too tall for the drawer to close is always flagged, and nothing else is. It lies on
  // the liner, if there is one.
  claim every group in groups_of(design) {
    every thing in group.things {
      result.too_tall.has(thing)
        == (design.drawer.liner + thing.pile_height() > design.drawer.height)
    }
  }

  claim every thing in result.too_tall {
    any group in groups_of(design) { group.things.has(thing) }
  }

  shortfall = shortfall_of(design)
  bounds = Rect.at(0, 0, Extent {
    width: design.drawer.width - ease + shortfall.width,
    depth: design.drawer.depth - ease + shortfall.depth,
  })

  (compartments, strips) = if design.layout is some(layout) {
    built(design, layout, bounds)
  } else {
    ([], [])
  }

  parts = slotted(strips, design.strip_height())
  prove parts.map(part => part.strip) == strips
  prove every part in parts {
    are_ends_accounted_for(part, strips, bounds, design.board.has_frame)
  } by {
    slots_take_ends(part, strips, bounds, design.board.has_frame)
  }

  proof faces_tell_what_slides(strips, bounds, design.board.has_frame)

  Plan {
    bounds,
    shortfall,
    compartments,
    parts,
    has_frame: design.board.has_frame,
    strip_height: design.strip_height(),
    too_tall: too_tall(design),
  }
}

// How much wider and deeper the drawer would have to be.
pub fn shortfall_of(design: Design) -> Extent {
  layout = design.layout else return Extent { width: 0, depth: 0 }
  need(layout, design.spacing()).beyond(design.floor())
}

fn too_tall(design: Design) -> List<Thing> {
  claim every group in groups_of(design) {
    every thing in group.things {
      result.has(thing) == (design.drawer.liner + thing.pile_height() > design.drawer.height)
    }
  }

  claim every thing in result {
    any group in groups_of(design) { group.things.has(thing) }
  }

  design.things().filter(thing => thing.headroom(design.drawer.clear_height()) == :too_tall)
}
