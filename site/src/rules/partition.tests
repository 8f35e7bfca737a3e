import ./samples { Addition, behind, beside, box, built_from }

const spacing = Spacing { thickness: 30, finger_room: 50 }
const floor = Rect.at(0, 0, Extent { width: 3060, depth: 2000 })

fn widths(layout: Layout, wishes: Map<Int, Int> = Map()) -> List<Int> {
  divide(layout, floor, spacing, wishes).compartments
    .map(compartment => compartment.area.x.length())
}

test "a layout needs its things, their finger room and its dividers" {
  layout = beside(box(1, 40, 100), behind(box(2, 20, 60), box(3, 30, 50)))
  expect need(layout, spacing) == Extent { width: 500 + 30 + 400, depth: 700 + 30 + 600 }
}

test "spare space is shared equally, however the row was put together" {
  (a, b, c) = (box(1, 20, 50), box(2, 50, 50), box(3, 80, 50))
  expect widths(beside(a, beside(b, c))) == [700, 1000, 1300]
  expect widths(beside(beside(a, b), c)) == [700, 1000, 1300]
}

test "a snug compartment takes no spare space, and a roomy one takes three shares" {
  layout = beside(
    box(1, 20, 50, appetite: :snug),
    beside(box(2, 50, 50), box(3, 80, 50, appetite: :roomy)),
  )
  expect widths(layout) == [300, 900, 1800]
}

test "a wish moves a divider only as far as the things allow" {
  layout = beside(box(1, 20, 50), box(2, 50, 50))
  expect widths(layout, wishes: Map.of([1000], at => (2, at))) == [1000, 2030]
  expect widths(layout, wishes: Map.of([0], at => (2, at))) == [300, 2730]
  expect widths(layout, wishes: Map.of([9999], at => (2, at))) == [2430, 600]
}

test "all of the floor is either a compartment or a divider" (additions: [Addition], extra: u8) {
  layout = built_from(additions)
  area = Rect.at(0, 0, need(layout, spacing)).grown(extra)
  partition = divide(layout, area, spacing, Map())
  open = partition.compartments.sum(
    compartment => compartment.area.x.length() * compartment.area.y.length()
  )
  covered = partition.dividers.sum(divider => (divider.area.span(divider.runs).length() - 60) * 30)
  expect open + covered == area.x.length() * area.y.length()
  expect Set.of(partition.dividers.map(divider => divider.id)).size == partition.dividers.size
}
