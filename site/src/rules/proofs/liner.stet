// A liner can make the strips lower, and changes nothing else about them.
import ../design { Design, Drawer, Liner }
import ../joints { with_slots }
import ../plan { plan_for }
import ../strips { Strip }

// A liner changes no compartment, and each strip stands where it did, with its slots in the same
// places along it.
pub proof fn liner_moves_nothing(design: Design, liner: Liner) {
  spec lined = Design { ..design, drawer: Drawer { ..design.drawer, liner } }
  claim if plan_for(design) returns plan and plan_for(lined) returns other {
    other.compartments == plan.compartments
      and other.fits() == plan.fits()
      and other.strips() == plan.strips()
  }

  claim if plan_for(design) returns plan and plan_for(lined) returns other {
    every i, slotted in plan.slotted_strips {
      every slot in slotted.slots {
        any same in other.slotted_strips[i].slots {
          same.span == slot.span and same.opens == slot.opens
        }
      }
    }
  }

  if plan_for(design) returns plan and plan_for(lined) returns other {
    slots_ignore_the_height(plan.strips(), plan.strip_height, other.strip_height)
  }
}

proof fn slots_ignore_the_height(strips: [Strip], height: Size, other_height: Size) {
  claim if with_slots(strips, height) returns slotted_strips
      and with_slots(strips, other_height) returns others {
    every i, slotted in slotted_strips {
      every slot in slotted.slots {
        any same in others[i].slots { same.span == slot.span and same.opens == slot.opens }
      }
    }
  }
}
