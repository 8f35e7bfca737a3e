// The shape to cut for each strip, as seen from its side. x runs from the strip's left or back end,
// and y runs down from its top.
import ./alignment { bridge }
import ./geometry { Axis, Point, Span }
import ./joints { Edge, Slot, SlottedStrip, can_be_slotted }
import ./plan { Plan, letter }
import ./polygons {
  closed, has_square_edges, is_inside, is_underside, levels, levels_of_joined, levels_of_underside,
}
import ./units { in_mm }

part proofs/templates

// A slot as it's cut, with its play.
pub data Notch { partner: Size, opens: Edge, span: Span, depth: Int }

pub data Template { key letter: Text, runs: Axis, length: Int, height: Int, notches: List<Notch> }

// There are none for a plan that doesn't fit, since cutting them would only waste a board.
pub fn templates_for(plan: Plan, play: Size) -> List<Template> {
  claim result.size == (if plan.fits() { plan.slotted_strips.size } else { 0 })
  claim every i, template in result {
    slotted = plan.slotted_strips[i]
    template.runs == slotted.strip.runs
      and template.length == slotted.strip.length()
      and template.height == plan.strip_height
      and is_permutation(
        template.notches,
        slotted.slots.map(slot => notch_for(slotted, slot, play)),
      )
  }

  claim every i, template in result {
    if can_be_slotted(plan.slotted_strips[i], plan.strip_height)
        and 2 * play < bridge
        and plan.strip_height > 0 {
      template.can_be_cut()
    }
  }

  if not plan.fits() { return [] }
  List.filled_by(plan.slotted_strips.size, i => Template {
    letter: letter(i),
    runs: plan.slotted_strips[i].strip.runs,
    length: plan.slotted_strips[i].strip.length(),
    height: plan.strip_height,
    notches: notches_for(plan.slotted_strips[i], play),
  })
}

spec fn is_notch_of(notch: Notch, slot: Slot, slotted: SlottedStrip, play: Int) -> Bool {
  whole = slotted.strip.span()
  (notch.partner, notch.opens, notch.depth) == (slot.partner, slot.opens, slot.depth)
    and whole.from + notch.span.from == max(slot.span.from - play, whole.from)
    and whole.from + notch.span.to == min(slot.span.to + play, whole.to)
}

fn notches_for(slotted: SlottedStrip, play: Size) -> List<Notch> {
  claim is_permutation(result, slotted.slots.map(slot => notch_for(slotted, slot, play)))
  claim every height: Int {
    if can_be_slotted(slotted, height) and 2 * play < bridge {
      are_in_order(result, slotted.strip.span().to - slotted.strip.span().from)
    }
  }

  slotted.slots.map(slot => notch_for(slotted, slot, play)).sorted_by(notch => notch.span.from)
}

fn notch_for(slotted: SlottedStrip, slot: Slot, play: Size) -> Notch {
  claim is_notch_of(result, slot, slotted, play)

  // With the strip in its place, the wood is gone wherever the other passes, and for `play` beyond.
  claim every x in slotted.strip.span().from..slotted.strip.span().to {
    is_cut = result.span.from <= x - slotted.strip.span().from < result.span.to
    is_cut == (slot.span.from - play <= x < slot.span.to + play)
  }

  whole = slotted.strip.span()
  span = slot.span.grown(play).shared_with(whole).moved(-whole.from)
  Notch { partner: slot.partner, opens: slot.opens, span, depth: slot.depth }
}

pub fn Template.notches_in(self, edge: Edge) -> List<Notch> {
  @notches.filter(notch => notch.opens == edge)
}

// The notches are within the strip and in order, with wood between them and beyond each one's end.
pub spec fn Template.can_be_cut(self) -> Bool {
  @length > 0
    and @height > 0
    and are_in_order(@notches, @length)
    and every notch in @notches { 0 < notch.depth < @height }
}

spec fn are_in_order(notches: [Notch], length: Int) -> Bool {
  every i, notch in notches {
    0 <= notch.span.from < notch.span.to <= length
      and every earlier in 0..i { notches[earlier].span.to < notch.span.from }
  }
}

spec fn Notch.is_at(self, x: Int) -> Bool { @span.from <= x < @span.to }

// Whether the smallest square at this point is left, once the notches are gone.
pub spec fn Template.has_wood(self, x: Int, y: Int) -> Bool {
  0 <= x < @length and 0 <= y < @height and every notch in @notches {
    not (notch.is_at(x)
      and if notch.opens == :top { y < notch.depth } else { y >= @height - notch.depth })
  }
}

// The corners of the cut, clockwise.
pub fn Template.outline(self) -> List<Point> {
  // The line goes round all of the wood, and nothing else.
  claim if @can_be_cut() { has_square_edges(closed(result)) }
  claim if @can_be_cut() {
    every x: Int {
      every y: Int { is_inside(result, x, y) == @has_wood(x, y) }
    }
  }

  (top, bottom) = (@profile(:top), @profile(:bottom))
  underside = bottom.map(point => Point { ..point, y: @height - point.y }).reversed()
  prove is_underside(underside, bottom, @height)
  prove every x: Int {
    every y: Int {
      if @can_be_cut() { is_inside(top + underside, x, y) == @has_wood(x, y) }
    }
  } by {
    wood_is_between(self, top, bottom, underside, x, y)
  }

  top + underside
}

// One long edge from end to end, where y is how far it's cut into. A notch at the very end takes
// that corner away.
fn Template.profile(self, edge: Edge) -> List<Point> {
  claim if @can_be_cut() {
    traces(result, @notches.filter(notch => notch.opens == edge), @length)
  }

  notches = @notches_in(edge)
  prove if @can_be_cut() { are_in_order(notches, @length) }
  var points: List<Point> = [Point { x: 0, y: 0 }]
  for i, notch in notches {
    invariant if @can_be_cut() {
      reached = if i == 0 { 0 } else { notches[i - 1].span.to }
      traces(points, notches, reached) and points[points.size - 1].y == 0
    }

    (from, to) = (notch.span.from, notch.span.to)
    if from == 0 { points.clear() } else { points.push(Point { x: from, y: 0 }) }
    points.extend([Point { x: from, y: notch.depth }, Point { x: to, y: notch.depth }])
    if to == @length { return points }
    points.push(Point { x: to, y: 0 })
  }

  points.push(Point { x: @length, y: 0 })
  points
}

// The outline for an SVG polygon, in millimeters.
pub fn Template.points(self) -> Text {
  @outline().map(point => "{in_mm(point.x)},{in_mm(point.y)}").join(" ")
}

// The middle of the longest stretch that has no notch, where there's room to write.
pub fn Template.label_x(self) -> Int { @stretches()[0].middle() }

// The stretches that have no notch, with the longest first.
pub fn Template.stretches(self) -> List<Span> {
  var from = 0, stretches = List<Span>()
  for notch in @notches {
    stretches.push(Span { from, to: notch.span.from })
    from = notch.span.to
  }

  stretches.push(Span { from, to: @length })
  stretches.sorted_by(stretch => -stretch.length())
}
