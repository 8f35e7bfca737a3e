// Where something would go if it were dropped at a point of the floor.
import ./edits { Target }
import ./geometry { Point, Rect, Side, Span }
import ./layout { Layout, Spot }
import ./plan { Plan }

// `area` is what to light up.
pub data Aim { target: Target, area: Rect }

// The middle of a compartment joins it, and near its edge is beside it. On a divider or one of the
// drawer's walls is along the whole of that. `slack` is how far the pointer may miss one by.
pub fn aim_at(point: Point, layout: Layout?, plan: Plan, slack: Int) -> Aim? {
  if not plan.bounds.grown(8 * slack).has_point(point.x, point.y) { return none }
  whole = layout else return Aim { target: :beside(Spot { side: :left }), area: plan.bounds }

  floor = floor_of(whole, plan)
  (side, distance) = nearest_side(point, floor)
  if distance < slack {
    return Aim { target: :beside(Spot { side }), area: band(floor, side, 4 * slack) }
  }

  aim_within(point, whole, plan, slack)
}

fn aim_within(point: Point, layout: Layout, plan: Plan, slack: Int) -> Aim {
  floor = floor_of(layout, plan)
  match layout {
    :group(group) => aim_in_compartment(point, group.id, floor)
    :split(axis, first, second) => {
      divider = Span {
        from: floor_of(first, plan).span(axis).to,
        to: floor_of(second, plan).span(axis).from,
      }

      at = if axis == :x { point.x } else { point.y }
      if at < divider.from - slack { return aim_within(point, first, plan, slack) }
      if at >= divider.to + slack { return aim_within(point, second, plan, slack) }
      spot = Spot { side: if axis == :x { :right } else { :front }, neighbors: first.ids() }
      Aim { target: :beside(spot), area: floor.with_span(axis, divider.grown(2 * slack)) }
    }
  }
}

fn aim_in_compartment(point: Point, id: Int, floor: Rect) -> Aim {
  for side in Side.all {
    edge = band(floor, side, floor.span(side.axis).length() / 4)
    if edge.has_point(point.x, point.y) {
      half = band(floor, side, floor.span(side.axis).length() / 2)
      return Aim { target: :beside(Spot { side, neighbors: [id] }), area: half }
    }
  }

  Aim { target: :into(id), area: floor }
}

// The floor that a branch of the layout covers, from its first compartment to its last.
fn floor_of(layout: Layout, plan: Plan) -> Rect {
  areas = plan.compartments.filter(it => layout.has(it.group.id)).map(it => it.area)
  (first, last) = (areas[0], areas[areas.size - 1])
  Rect { x: first.x.joined_with(last.x), y: first.y.joined_with(last.y) }
}

// The distance is negative outside the floor.
fn nearest_side(point: Point, floor: Rect) -> (Side, Int) {
  distances = [
    (Side.left, point.x - floor.x.from),
    (Side.right, floor.x.to - point.x),
    (Side.back, point.y - floor.y.from),
    (Side.front, floor.y.to - point.y),
  ]

  distances.sorted_by(((_, distance)) => distance)[0]
}

fn band(floor: Rect, side: Side, breadth: Int) -> Rect {
  span = floor.span(side.axis)
  along = if side.is_first {
    Span { ..span, to: span.from + breadth }
  } else {
    Span { ..span, from: span.to - breadth }
  }

  floor.with_span(side.axis, along)
}
