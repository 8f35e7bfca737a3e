// Wherever two strips cross or meet, each loses half its height so that they pass through each
// other. The one that goes in first is slotted from the top, and the later one from the bottom, so
// every strip can be lowered straight onto those that are already there.
import ./alignment { bridge }
import ./clearance { all_keep_clear }
import ./geometry { Rect, Span, spans_are_apart }
import ./strips { Strip }

pub type Edge = top | bottom

pub data Slot {
  // The other strip's place in the order of assembly.
  partner: Size,
  opens: Edge,
  // Where the other strip passes through, measured in the drawer and not from this strip's end.
  span: Span,
  depth: Int,
}

pub data SlottedStrip { strip: Strip, slots: List<Slot> }

// The patch of floor that a slot is above.
pub fn SlottedStrip.floor_under(self, slot: Slot) -> Rect {
  @strip.area.with_span(@strip.runs, slot.span)
}

// Strips that join have one slot each for the joint, and there are no other slots.
pub spec fn has_one_slot_per_joint(slotted_strips: [SlottedStrip]) -> Bool {
  every slotted in slotted_strips {
    (every slot in slotted.slots { slot.partner < slotted_strips.size })
      and (every j, other in slotted_strips {
        slotted.slots.count(slot => slot.partner == j)
          == (if slotted.strip.joins(other.strip) { 1 } else { 0 })
      })
  }
}

// The two slots of a joint are above the same patch of floor, which is as wide as both strips. The
// earlier strip's opens upward and the later one's downward, and together they span the height.
pub spec fn slots_match(slotted_strips: [SlottedStrip], height: Int) -> Bool {
  every later, upper in slotted_strips {
    every earlier in 0..later {
      lower = slotted_strips[earlier]
      every a in lower.slots {
        every b in upper.slots {
          if a.partner == later and b.partner == earlier {
            a.opens == :top
              and b.opens == :bottom
              and a.depth + b.depth == height
              and (a.depth - b.depth).abs() <= 1
              and lower.floor_under(a) == upper.floor_under(b)
          }
        }
      }
    }
  }
}

pub spec fn slots_are_apart(slots: [Slot], room: Int) -> Bool {
  every i, a in slots {
    every j, b in slots { i == j or spans_are_apart(a.span, b.span, room) }
  }
}

// Every slot is wholly in the strip, a bridge from the others, and goes only part of the way
// through.
pub spec fn can_be_slotted(slotted: SlottedStrip, height: Int) -> Bool {
  slotted.strip.area.has_area()
    and slots_are_apart(slotted.slots, bridge)
    and every slot in slotted.slots {
      slot.span.from < slot.span.to
        and slotted.strip.span().contains(slot.span)
        and 0 < slot.depth < height
    }
}

// `strips` are in the order of assembly.
pub fn with_slots(strips: [Strip], height: Size) -> List<SlottedStrip> {
  claim result.size == strips.size and every i, slotted in result { slotted.strip == strips[i] }
  claim has_one_slot_per_joint(result)
  claim slots_match(result, height)

  // Each slot is where a strip passes through, and there's one wherever a strip does.
  claim every slotted in result {
    every slot in slotted.slots {
      slotted.strip.joins(strips[slot.partner]) and slot.span == strips[slot.partner].edge()
    }
  }

  claim every slotted in result {
    every other in strips {
      if slotted.strip.joins(other) {
        any slot in slotted.slots { slot.span == other.edge() }
      }
    }
  }

  claim if all_keep_clear(strips) {
    every slotted in result {
      if slotted.strip.area.has_area() { slots_are_apart(slotted.slots, bridge) }
    }
  }

  List.filled_by(strips.size, i => SlottedStrip {
    strip: strips[i],
    slots: slots_for(strips, i, height),
  })
}

fn slots_for(strips: [Strip], index: Size, height: Size) -> List<Slot> {
  proved require index < strips.size
  claim every j, other in strips {
    result.count(slot => slot.partner == j) == (if strips[index].joins(other) { 1 } else { 0 })
  }

  claim every slot in result {
    slot.partner < strips.size
      and strips[index].joins(strips[slot.partner])
      and slot == slot_for(index, slot.partner, strips[slot.partner], height)
  }

  claim every i, slot in result {
    every earlier in 0..i { result[earlier].partner < slot.partner }
  }

  claim if all_keep_clear(strips) and strips[index].area.has_area() {
    slots_are_apart(result, bridge)
  }

  var slots = List<Slot>()
  for partner, other in strips {
    if strips[index].joins(other) { slots.push(slot_for(index, partner, other, height)) }
  }

  slots
}

fn slot_for(index: Size, partner: Size, other: Strip, height: Size) -> Slot {
  if index < partner {
    Slot { partner, opens: :top, span: other.edge(), depth: height / 2 }
  } else {
    Slot { partner, opens: :bottom, span: other.edge(), depth: height - height / 2 }
  }
}

// Any order would go together. In this one, a frame is finished first. Then a strip goes in after
// those that its ends rest in, and locks onto something straight away if it can. Among equals, the
// longest is first.
pub fn in_assembly_order(strips: [Strip]) -> List<Strip> {
  claim is_permutation(result, strips)

  var waiting: List<Strip> = strips, placed = List<Strip>()
  while not waiting.is_empty() {
    invariant is_permutation(placed + waiting, strips)

    var next = 0
    for i, strip in waiting {
      if readiness(strip, waiting, placed) > readiness(waiting[next], waiting, placed) { next = i }
    }

    placed.push(waiting.remove(next))
  }

  placed
}

fn readiness(strip: Strip, waiting: [Strip], placed: [Strip]) -> (Bool, Int, Bool, Int) {
  missing = waiting.count(other => strip.ends_in(other) and not other.ends_in(strip))
  is_frame = waiting.any(other => joint_kind(strip, other) == :corner)
    or placed.any(other => joint_kind(strip, other) == :corner)
  (is_frame, -missing, placed.any(other => strip.joins(other)), strip.length())
}

pub type JointKind = crossing | tee | corner

pub fn joint_kind(a: Strip, b: Strip) -> JointKind {
  match (a.ends_in(b), b.ends_in(a)) {
    (false, false) => :crossing
    (true, true) => :corner
    else => :tee
  }
}
