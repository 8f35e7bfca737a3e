// How the plan and the boards that she buys bear on each other.
import ../design { Design }
import ../plan { plan_for }
import ../stock { StockBoard }
import ../templates { templates_for }

// The claims on `board_layout_for` are about strips that have some length and height, which all do.
pub proof fn every_strip_has_a_size(design: Design) {
  claim if plan_for(design) returns plan
      and templates_for(plan, design.dividers.fit.play) returns templates {
    every template in templates { template.length > 0 and template.height > 0 }
  }
}

// Her boards change no compartment and no strip, and the templates are made from those alone.
pub proof fn boards_change_no_plan(design: Design, stock: StockBoard) {
  claim if plan_for(design) returns plan and plan_for(Design { ..design, stock }) returns other {
    other == plan
  }
}
