import ./design { Design }
import ./plan { plan_for }
import ./samples { three_boxes }

fn target_at(x: Int, y: Int, design: Design = three_boxes) -> Target? {
  aim_at(Point { x, y }, design.layout, plan_for(design), 20)?.target
}

fn along(side: Side, neighbors: List<Int>) -> Target { :beside(Spot { side, neighbors }) }

test "the middle of a compartment joins it, and its edges are beside it" {
  expect target_at(500, 1500) == Target.into(2)
  expect target_at(100, 1500) == along(:left, [2])
  expect target_at(500, 900) == along(:front, [1])
}

test "a divider stands for all that it runs past" {
  expect target_at(1015, 300) == along(:right, [1, 2])
  expect target_at(500, 1015) == along(:front, [1])
}

test "a wall stands for the whole drawer, and far outside is nowhere" {
  expect target_at(-100, 300) == along(:left, [])
  expect target_at(1500, 2020) == along(:front, [])
  expect target_at(-200, 300) is none
}

test "anywhere will do in an empty drawer" {
  expect target_at(900, 900, design: Design {}) is not none
}
