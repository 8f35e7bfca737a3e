// The shape to cut for each strip, as seen from its side. x runs from the strip's left or back end,
// and y runs down from its top.
import ./geometry { Axis, Point, Span }
import ./joints { Edge, Part, Slot }
import ./plan { Plan, letter }
import ./units { Unit, mm }

// A slot as it's cut, with its play.
pub data Notch { partner: Size, opens: Edge, span: Span, depth: Int }

pub data Template { key letter: Text, runs: Axis, length: Int, height: Int, notches: List<Notch> }

// There are none for a plan that doesn't fit, since cutting them would only waste a board.
pub fn templates_for(plan: Plan, play: Size) -> List<Template> {
  claim result.size == (if plan.fits() { plan.parts.size } else { 0 })
  claim every i, template in result {
    part = plan.parts[i]
    template.length == part.strip.length()
      and template.height == plan.strip_height
      and is_permutation(template.notches, part.slots.map(slot => notch_for(part, slot, play)))
  }

  if not plan.fits() { return [] }
  List.filled_by(plan.parts.size, i => {
    part = plan.parts[i]
    Template {
      letter: letter(i),
      runs: part.strip.runs,
      length: part.strip.length(),
      height: plan.strip_height,
      notches: part.slots
        .map(slot => notch_for(part, slot, play))
        .sorted_by(notch => notch.span.from),
    }
  })
}

fn notch_for(part: Part, slot: Slot, play: Size) -> Notch {
  claim (result.partner, result.opens, result.depth) == (slot.partner, slot.opens, slot.depth)

  // With the strip in its place, the wood is gone wherever the other passes, and for `play` beyond.
  claim every x in part.strip.span().from..part.strip.span().to {
    is_cut = result.span.from <= x - part.strip.span().from < result.span.to
    is_cut == (slot.span.from - play <= x < slot.span.to + play)
  }

  whole = part.strip.span()
  span = slot.span.grown(play).shared_with(whole).moved(-whole.from)
  Notch { partner: slot.partner, opens: slot.opens, span, depth: slot.depth }
}

pub fn Template.notches_in(self, edge: Edge) -> List<Notch> {
  @notches.filter(notch => notch.opens == edge)
}

// The corners of the cut, clockwise.
pub fn Template.outline(self) -> List<Point> {
  underside = @profile(:bottom).map(point => Point { ..point, y: @height - point.y })
  @profile(:top) + underside.reversed()
}

// One long edge from end to end, where y is how far it's cut into. A notch at the very end takes
// that corner away.
fn Template.profile(self, edge: Edge) -> List<Point> {
  var points: List<Point> = [Point { x: 0, y: 0 }]
  for notch in @notches_in(edge) {
    (from, to) = (notch.span.from, notch.span.to)
    if from == 0 { points.clear() } else { points.push(Point { x: from, y: 0 }) }
    points.extend([Point { x: from, y: notch.depth }, Point { x: to, y: notch.depth }])
    if to == @length { return points }
    points.push(Point { x: to, y: 0 })
  }

  points.push(Point { x: @length, y: 0 })
  points
}

// The outline for an SVG polygon, in millimeters.
pub fn Template.points(self) -> Text {
  @outline().map(point => "{in_mm(point.x)},{in_mm(point.y)}").join(" ")
}

pub fn in_mm(length: Int) -> Text { Unit.millimeters.number(length) }

// All the strips at full size, for a laser cutter. Red lines are cut, and blue letters are
// engraved.
pub fn as_svg(templates: [Template]) -> Text {
  margin = 4 * mm
  var shapes = "", y = margin
  for template in templates {
    shapes.add("""
        <g transform="translate({in_mm(margin)} {in_mm(y)})">
          <polygon points="{template.points()}" fill="none" stroke="red" stroke-width="0.1"/>
          <text x="{in_mm(template.label_x())}" y="{in_mm(template.height / 2 + 2 * mm)}" fill="blue">{template.letter}</text>
        </g>

      """)
    y += template.height + margin
  }

  (width, height) = (in_mm((templates.map(it => it.length).max() else 0) + 2 * margin), in_mm(y))
  """
    <svg xmlns="http://www.w3.org/2000/svg" width="{width}mm" height="{height}mm" viewBox="0 0 {width} {height}"
      font-family="sans-serif" font-size="6" text-anchor="middle">
    {shapes}</svg>

    """
}

// The middle of the longest stretch that has no notch, where there's room to write.
pub fn Template.label_x(self) -> Int {
  var from = 0, stretches = List<Span>()
  for notch in @notches {
    stretches.push(Span { from, to: notch.span.from })
    from = notch.span.to
  }

  stretches.push(Span { from, to: @length })
  stretches.sorted_by(stretch => -stretch.length())[0].middle()
}
