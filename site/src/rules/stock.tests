import ./arrange { chosen, searched }
import ./design { Design }
import ./plan { plan_for }
import ./samples { Addition, built_from, random_design }

test "the boards change no compartment and no strip" (seed: u32, stock: StockBoard) {
  design = random_design(seed)
  expect plan_for(Design { ..design, stock }) == plan_for(design)
}

fn found_for(design: Design, seed: u32) -> Design {
  chosen(design, [searched(design, seed), searched(design, Int(seed) + 1)])
}

test "the boards don't change what a search finds" (
  first: Addition,
  second: Addition,
  seed: u32,
  stock: StockBoard,
) {
  design = Design { layout: built_from([first, second]) }
  expect found_for(Design { ..design, stock }, seed) == Design { ..found_for(design, seed), stock }
}
