fn alone(id: Int) -> Layout { :group(Group { id }) }

// Writes "|" for side by side, and "/" for one behind the other.
fn sketch(layout: Layout?) -> Text {
  match (layout else return "nothing") {
    :group(group) => "{group.id}"
    :split(axis, first, second) =>
      "({sketch(first)} {if axis == :x { "|" } else { "/" }} {sketch(second)})"
  }
}

const three = Layout.split(:x, alone(1), :split(:y, alone(2), alone(3)))

test "a group can go beside one neighbor, several or the whole drawer" {
  added = Group { id: 9 }
  expect sketch(three.with_group(added, Spot { side: :left, neighbors: [3] }))
    == "(1 | (2 / (9 | 3)))"
  expect sketch(three.with_group(added, Spot { side: :right, neighbors: [2, 3] }))
    == "(1 | ((2 / 3) | 9))"
  expect sketch(three.with_group(added, Spot { side: :back })) == "(9 / (1 | (2 / 3)))"
  expect sketch(three.with_group(added, Spot { side: :front, neighbors: [1, 2] }))
    == "((1 | (2 / 3)) / 9)"
}

test "a neighbor takes the place of a group that's removed" {
  expect sketch(three.without(2)) == "(1 | 3)"
  expect sketch(three.without(1)) == "(2 / 3)"
  expect sketch(alone(1).without(1)) == "nothing"
}

test "there's a spot on each side of each branch" { expect three.spots().size == 5 * 4 }
