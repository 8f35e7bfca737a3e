// The strips as solid blocks, seen from above the drawer's front right corner.
import ./geometry { Rect, Span }
import ./joints { SlottedStrip }
import ./plan { Plan }

// A stretch of one strip that has the same height all along. `strip` is that one's place in the
// order of assembly, and z is up from the floor.
pub data Block { strip: Size, area: Rect, z: Span }

// They're in the order to paint them in, so that nearer blocks cover further ones. That stays true
// while a strip is lifted.
pub fn blocks_of(plan: Plan) -> List<Block> {
  // A strip that runs forward is cut level with each crosswise one, so that the blocks are in rows.
  rows = plan.slotted_strips
    .filter(slotted => slotted.strip.runs == :x)
    .map(slotted => slotted.strip.edge())
  var blocks = List<Block>()
  for i, slotted in plan.slotted_strips {
    cuts = if slotted.strip.runs == :y { copy rows } else { slotted.slots.map(slot => slot.span) }
    for stretch in stretches(slotted.strip.span(), cuts) {
      area = slotted.strip.area.with_span(slotted.strip.runs, stretch)
      blocks.push(Block { strip: i, area, z: wood_in(slotted, stretch, plan.strip_height) })
    }
  }

  blocks.sorted_by(block => (block.area.y.from, block.area.x.from, block.z.from))
}

fn stretches(whole: Span, cuts: [Span]) -> List<Span> {
  inner =
    (cuts.map(cut => cut.from) + cuts.map(cut => cut.to)).filter(at => whole.from < at < whole.to)
  var found = List<Span>(), from = whole.from
  for to in inner.sorted() + [whole.to] {
    if from < to { found.push(Span { from, to }) }
    from = to
  }

  found
}

fn wood_in(slotted: SlottedStrip, stretch: Span, height: Int) -> Span {
  slot = slotted.slots.first_where(it => it.span.contains(stretch))
    else return Span { from: 0, to: height }
  match slot.opens {
    :top => Span { from: 0, to: height - slot.depth }
    :bottom => Span { from: slot.depth, to: height }
  }
}

// How far a step along each axis goes across the screen and down it.
pub const x_across = 0.93
pub const x_down = 0.24
pub const y_across = -0.37
pub const y_down = 0.6
pub const z_down = -0.77

pub fn projected(x: Int, y: Int, z: Int) -> (F64, F64) {
  (F64(x) * x_across + F64(y) * y_across, F64(x) * x_down + F64(y) * y_down + F64(z) * z_down)
}

// The three faces of a block that can be seen, each as the points of an SVG polygon.
pub data Faces { top: Text, front: Text, right: Text }

pub fn faces_of(area: Rect, z: Span) -> Faces {
  (x, y) = (area.x, area.y)
  Faces {
    top: polygon([
      (x.from, y.from, z.to),
      (x.to, y.from, z.to),
      (x.to, y.to, z.to),
      (x.from, y.to, z.to),
    ]),
    front: polygon([
      (x.from, y.to, z.to),
      (x.to, y.to, z.to),
      (x.to, y.to, z.from),
      (x.from, y.to, z.from),
    ]),
    right: polygon([
      (x.to, y.from, z.to),
      (x.to, y.to, z.to),
      (x.to, y.to, z.from),
      (x.to, y.from, z.from),
    ]),
  }
}

fn polygon(corners: [(Int, Int, Int)]) -> Text {
  corners
    .map(((x, y, z)) => {
      (across, down) = projected(x, y, z)
      "{across.to_fixed(0)},{down.to_fixed(0)}"
    })
    .join(" ")
}
