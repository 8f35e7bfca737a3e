import ./geometry { Extent }
import ./samples { behind, beside, box }

const spacing = Spacing { thickness: 30, finger_room: 0 }

// Where the dividers that run from left to right end up, in a drawer this many millimeters deep.
fn crosswise(layout: Layout, depth: Int) -> List<Int> {
  parts = divide_neatly(layout, Rect.at(0, 0, Extent { width: 4000, depth: depth * mm }), spacing)
  parts.dividers.filter(divider => divider.runs == :x).map(divider => divider.position())
}

fn column(id: Int, back: Int, front: Int) -> Layout {
  behind(box(id, 50, back), box(id + 1, 50, front))
}

test "dividers that are nearly in line meet halfway" {
  expect crosswise(beside(column(1, 100, 100), column(3, 140, 100)), 303) == [1600, 1600]
}

test "three columns can share one strip" {
  layout = beside(column(1, 100, 100), beside(column(3, 120, 100), column(5, 150, 100)))
  expect crosswise(layout, 303) == [1650, 1650, 1650]
}

test "a divider with no leeway stays, and the other comes to it" {
  expect crosswise(beside(column(1, 160, 140), column(3, 100, 100)), 303) == [1600, 1600]
}

test "dividers that are far apart are left alone" {
  expect crosswise(beside(column(1, 50, 150), column(3, 150, 50)), 303) == [1000, 2000]
}

test "dividers that can't be brought into line are moved apart" {
  expect crosswise(beside(column(1, 150, 150), column(3, 152, 142)), 303) == [1500, 1580]
}

// The left one can stand from 100 to 102 mm, and the right one from 106 to 108.
test "dividers both give way if neither can go far enough alone" {
  expect crosswise(beside(column(1, 100, 100), column(3, 106, 94)), 205) == [1000, 1080]
}
