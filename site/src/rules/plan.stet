// Works a design out in full. The claims on `plan_for` are the page's promises.
import ./building { built }
import ./design { Design, ease, groups_of }
import ./ends {
  are_ends_accounted_for, can_slide, ends_at_wall, ends_in_slot, faces_tell_what_slides,
  has_to_be_glued, is_end, slots_take_ends,
}
import ./fitting { Shortfall, shortfall_of }
import ./geometry { Extent, Rect, Side, Span }
import ./joints {
  SlottedStrip, can_be_slotted, has_one_slot_per_joint, slots_are_apart, slots_match, with_slots,
}
import ./partition { Compartment, floor_needed }
import ./strips { Strip }
import ./thing { Thing }
import ./units { mm }
import ./walls { is_walled_in }

pub data Plan {
  // The outside of the whole set. It's larger than the drawer if there's a shortfall.
  bounds: Rect,
  shortfall: Shortfall,
  compartments: List<Compartment>,
  // These are in the order of assembly.
  slotted_strips: List<SlottedStrip>,
  has_frame: Bool,
  strip_height: Size,
  too_tall: List<Thing>,
  close_shaves: List<CloseShave>,
}

// A thing that the drawer only just closes over.
pub data CloseShave { thing: Thing, spare_height: Int }

pub fn Plan.fits(self) -> Bool { @shortfall.is_nothing() }

pub spec fn Plan.strips(self) -> [Strip] { @slotted_strips.map(slotted => slotted.strip) }

// Strips are lettered in the order of assembly: A to Z, and then AA.
pub fn letter(index: Int) -> Text {
  last = "{Char(u8('A' + index % 26))}"
  if index < 26 { last } else { letter(index / 26 - 1) + last }
}

// Whether a strip stops against the face of another, with no slot to hold that end.
pub fn Plan.is_butted(self, slotted: SlottedStrip) -> Bool {
  start = slotted.strip.span().from
  start != @bounds.span(slotted.strip.runs).from
    and not slotted.slots.any(slot => slot.span.from == start)
}

// The strips that the warning about glue names, by their places in the order of assembly.
pub fn Plan.to_glue(self) -> List<Int> {
  claim every i, slotted in @slotted_strips { result.has(i) == @is_butted(slotted) }

  @places_where(slotted => @is_butted(slotted))
}

// A butted strip, and the one whose face it starts against, by their places in the order.
pub data GluedJoint { strip: Int, host: Int }

// The joints to glue as this strip goes in. Either strip of a joint may be the later one.
pub fn Plan.glued_at(self, step: Int) -> List<GluedJoint> {
  @to_glue()
    .map(strip => GluedJoint { strip, host: @host_of(@slotted_strips[strip].strip) })
    .filter(joint => max(joint.strip, joint.host) == step)
}

fn Plan.host_of(self, butted: Strip) -> Int {
  @slotted_strips.find_where(
    slotted => slotted.strip.runs != butted.runs
      and slotted.strip.edge().to == butted.span().from
      and slotted.strip.span().contains(butted.edge())
  ) else panic("plan_for claims that a butted strip starts against a face")
}

// The strips that neither a slot nor glue holds upright.
pub fn Plan.loose(self) -> List<Int> {
  claim every i, slotted in @slotted_strips {
    result.has(i) == (slotted.slots.is_empty() and not @is_butted(slotted))
  }

  @places_where(slotted => slotted.slots.is_empty() and not @is_butted(slotted))
}

// The strips that can be pushed sideways, off those that end in them.
pub fn Plan.sliding(self) -> List<Int> {
  claim every i in result { 0 <= i < @slotted_strips.size }
  claim every i, slotted in @slotted_strips { result.has(i) == @is_sliding(slotted.strip) }

  @places_where(slotted => @is_sliding(slotted.strip))
}

fn Plan.is_sliding(self, strip: Strip) -> Bool {
  not @has_frame
    and strip.span() == @bounds.span(strip.runs)
    and strip.is_met_on_one_face(@slotted_strips.map(slotted => slotted.strip))
}

fn Plan.places_where(self, is_wanted: fn(SlottedStrip) -> Bool) -> List<Int> {
  var places = List<Int>()
  for i, slotted in @slotted_strips {
    if is_wanted(slotted) { places.push(i) }
  }

  places
}

pub fn plan_for(design: Design) -> Plan {
  // Every crossing has exactly one upper slot and one lower slot, in matching positions.
  claim has_one_slot_per_joint(result.slotted_strips)
    and slots_match(result.slotted_strips, result.strip_height)

  // Every group has a compartment that holds it, and no strip takes any of that floor.
  claim result.compartments.map(compartment => compartment.group) == groups_of(design)
  claim every compartment in result.compartments {
    compartment.area.can_hold(compartment.group.need(design.finger_room))
  }

  claim every slotted in result.slotted_strips {
    every compartment in result.compartments { not slotted.strip.area.overlaps(compartment.area) }
  }

  claim every i, compartment in result.compartments {
    every earlier in 0..i {
      not compartment.area.grown(design.dividers.thickness)
        .overlaps(result.compartments[earlier].area)
    }
  }

  // Every strip is as thick as the board, and every compartment is walled in.
  claim every slotted in result.slotted_strips {
    slotted.strip.edge().to - slotted.strip.edge().from == design.dividers.thickness
  }

  claim every compartment in result.compartments {
    is_walled_in(compartment.area, result.strips(), result.bounds, design.dividers.has_frame)
  }

  // Parallel strips never collide.
  claim every i, slotted in result.slotted_strips {
    every earlier in 0..i {
      other = result.slotted_strips[earlier].strip
      other.runs != slotted.strip.runs or not other.area.overlaps(slotted.strip.area)
    }
  }

  // Each slot is as wide as the board and wholly in its strip, and at least 5 mm from the next.
  claim every slotted in result.slotted_strips {
    every slot in slotted.slots {
      slot.span.to - slot.span.from == design.dividers.thickness
        and slotted.strip.span().contains(slot.span)
    }
  }

  claim every slotted in result.slotted_strips { slots_are_apart(slotted.slots, 5 * mm) }
  claim every slotted in result.slotted_strips { can_be_slotted(slotted, result.strip_height) }

  // Every end of a strip is at the drawer's wall or in a slot, unless the strip is to be glued.
  // That's only so where there's a face to glue it to, and another slot in the way of its own.
  claim every slotted in result.slotted_strips {
    every end: Side {
      if is_end(end, slotted.strip) {
        is_held = ends_at_wall(slotted.strip, end, result.bounds, design.dividers.has_frame)
          or ends_in_slot(slotted, end)
        if end.is_first and result.is_butted(slotted) {
          not is_held and has_to_be_glued(slotted.strip, end, result.strips())
        } else {
          is_held
        }
      }
    }
  }

  // Every strip that can slide is listed, and no other is.
  claim every i, slotted in result.slotted_strips {
    result.sliding().has(i)
      == can_slide(slotted.strip, result.strips(), result.bounds, design.dividers.has_frame)
  }

  // A layout is turned down only if it needs more floor than there is.
  claim if design.layout is some(layout) {
    result.fits() == design.floor().can_hold(floor_needed(layout, design.spacing()))
  }

  // A plan that's said to fit does go into the drawer.
  claim every compartment in result.compartments { result.bounds.contains(compartment.area) }
  claim every slotted in result.slotted_strips { result.bounds.contains(slotted.strip.area) }
  claim result.fits()
    == (result.bounds.x.length() + ease <= design.drawer.width
      and result.bounds.y.length() + ease <= design.drawer.depth)

  // The set is 1 mm smaller than the drawer each way, and at least 3 mm lower. It's lower than the
  // height that she chose only if it has to be. The figures are README.md's, and not the code's.
  claim if result.fits() {
    result.bounds.x == Span { from: 0, to: design.drawer.width - 1 * mm }
      and result.bounds.y == Span { from: 0, to: design.drawer.depth - 1 * mm }
  }

  claim result.strip_height
    == min(design.dividers.height, design.drawer.height - design.drawer.liner - 3 * mm)

  // The harm would be strips that stand on the liner and catch, or that are cut down to nothing.
  claim design.drawer.liner + result.strip_height + 3 * mm <= design.drawer.height
  claim result.strip_height >= 2 * mm

  // An object too tall for the drawer to close is always flagged, and nothing else is. It lies on
  // the liner, if there is one.
  claim every group in groups_of(design) {
    every thing in group.things {
      result.too_tall.has(thing)
        == (design.drawer.liner + thing.pile_height() > design.drawer.height)
    }
  }

  claim every thing in result.too_tall {
    any group in groups_of(design) { group.things.has(thing) }
  }

  shortfall = shortfall_of(design)
  bounds = Rect.at(0, 0, Extent {
    width: design.drawer.width - ease + shortfall.width,
    depth: design.drawer.depth - ease + shortfall.depth,
  })

  (compartments, strips) = if design.layout is some(layout) {
    built(design, layout, bounds)
  } else {
    ([], [])
  }

  slotted_strips = with_slots(strips, design.strip_height())
  prove slotted_strips.map(slotted => slotted.strip) == strips
  prove every slotted in slotted_strips {
    are_ends_accounted_for(slotted, strips, bounds, design.dividers.has_frame)
  } by {
    slots_take_ends(slotted, strips, bounds, design.dividers.has_frame)
  }

  proof faces_tell_what_slides(strips, bounds, design.dividers.has_frame)

  Plan {
    bounds,
    shortfall,
    compartments,
    slotted_strips,
    has_frame: design.dividers.has_frame,
    strip_height: design.strip_height(),
    too_tall: too_tall(design),
    close_shaves: close_shaves(design),
  }
}

fn too_tall(design: Design) -> List<Thing> {
  claim every group in groups_of(design) {
    every thing in group.things {
      result.has(thing) == (design.drawer.liner + thing.pile_height() > design.drawer.height)
    }
  }

  claim every thing in result {
    any group in groups_of(design) { group.things.has(thing) }
  }

  design.things().filter(thing => thing.headroom(design.drawer.clear_height()) == :too_tall)
}

fn close_shaves(design: Design) -> List<CloseShave> {
  clear_height = design.drawer.clear_height()
  design.things()
    .filter(thing => thing.headroom(clear_height) == :tight)
    .map(thing => CloseShave { thing, spare_height: thing.spare_height(clear_height) })
}
