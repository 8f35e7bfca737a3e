import ./design { Thickness }
import ./geometry { Extent }
import ./group { Appetite }
import ./samples { behind, beside, box }

const spacing = Spacing { thickness: 30, finger_room: 0 }

// Where the dividers that run from left to right end up, in a drawer this many millimeters deep.
fn crosswise(layout: Layout, depth: Int) -> List<Int> {
  partition =
    divide_neatly(layout, Rect.at(0, 0, Extent { width: 4000, depth: depth * mm }), spacing)
  partition.dividers.filter(divider => divider.runs == :x).map(divider => divider.position())
}

fn column(id: Int, back: Int, front: Int) -> Layout {
  behind(box(id, 50, back), box(id + 1, 50, front))
}

test "dividers that are nearly in line meet halfway" {
  expect crosswise(beside(column(1, 100, 100), column(3, 140, 100)), 303) == [1600, 1600]
}

test "three columns can share one strip" {
  layout = beside(column(1, 100, 100), beside(column(3, 120, 100), column(5, 150, 100)))
  expect crosswise(layout, 303) == [1650, 1650, 1650]
}

test "a divider with no leeway stays, and the other comes to it" {
  expect crosswise(beside(column(1, 160, 140), column(3, 100, 100)), 303) == [1600, 1600]
}

test "dividers that are far apart are left alone" {
  expect crosswise(beside(column(1, 50, 150), column(3, 150, 50)), 303) == [1000, 2000]
}

test "dividers that can't be brought into line are moved apart" {
  expect crosswise(beside(column(1, 150, 150), column(3, 152, 142)), 303) == [1500, 1580]
}

// The left one can stand from 100 to 102 mm, and the right one from 106 to 108.
test "dividers both give way if neither can go far enough alone" {
  expect crosswise(beside(column(1, 100, 100), column(3, 106, 94)), 205) == [1000, 1080]
}

type Play = Int where 0 <= it <= 30

// One of two columns that are 300 mm deep without their dividers. Its back box is `offset` mm more
// than 100, and its boxes leave `spare` mm between them.
data Column { offset: Play, spare: Play, back: Appetite, front: Appetite }

fn Column.layout(self, id: Int) -> Layout {
  behind(
    box(id, 50, 100 + @offset, appetite: @back),
    box(id + 1, 50, 200 - @offset - @spare, appetite: @front),
  )
}

fn Column.places(self) -> List<Int> { List.filled_by(@spare + 1, i => (100 + @offset + i) * mm) }

test "the slots of two facing dividers run together only if no places would part them" (
  left: Column,
  right: Column,
  thickness: Thickness,
) {
  floor = Rect.at(0, 0, Extent { width: 4000, depth: 3000 + thickness })
  layout = beside(left.layout(1), right.layout(3))
  dividers = divide_neatly(layout, floor, Spacing { thickness, finger_room: 0 }).dividers
  expect are_sound(dividers[1].position(), dividers[2].position(), thickness)
    == left.places().any(a => right.places().any(b => are_sound(a, b, thickness)))
}

// Slots at these places are one and the same, or have 5 mm of board between them.
fn are_sound(a: Int, b: Int, thickness: Int) -> Bool {
  a == b or (a - b).abs() >= thickness + 5 * mm
}
