// Whether a layout fits in its drawer, and how nearly. The plan, the edits and the search all go by
// its shortfall.
import ./design { Design }
import ./geometry { Extent }
import ./partition { need }

// How much wider and deeper the drawer would have to be.
pub data Shortfall { width: Int, depth: Int }

pub fn Shortfall.between(needed: Extent, floor: Extent) -> Shortfall {
  Shortfall { width: max(needed.width - floor.width, 0), depth: max(needed.depth - floor.depth, 0) }
}

pub fn Shortfall.is_nothing(self) -> Bool { @width == 0 and @depth == 0 }

pub fn Shortfall.total(self) -> Int { @width + @depth }

pub fn shortfall_of(design: Design) -> Shortfall {
  layout = design.layout else return Shortfall { width: 0, depth: 0 }
  Shortfall.between(need(layout, design.spacing()), design.floor())
}

pub fn fits(design: Design) -> Bool { shortfall_of(design).is_nothing() }

pub fn is_closer_to_fitting(design: Design, other: Design) -> Bool {
  shortfall_of(design).total() < shortfall_of(other).total()
}
