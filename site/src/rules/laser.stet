// The file that a laser cuts one board from. Its beam burns half the kerf on each side of a line,
// so each line runs that far outside the wood. Half a kerf may be half a tenth, so lines here are
// measured in twentieths of a millimeter. In those, half the kerf is the same number as `kerf`.
import ./boards { Placed }
import ./design { Design }
import ./geometry { Extent, Point, Span }
import ./stock { Kerf, Stock }
import ./templates { Notch, Template, in_mm, line_to_cut, svg_page }

// Why a laser couldn't cut the strips as they're drawn.
pub type KerfFault = fills_the_slots | leaves_the_board

pub fn kerf_faults(design: Design) -> List<KerfFault> {
  var faults = List<KerfFault>()
  if design.stock.kerf >= design.slot_width() { faults.push(:fills_the_slots) }
  if design.stock.kerf > 2 * design.stock.margin { faults.push(:leaves_the_board) }
  faults
}

// The corners of the line round a strip, from the top left corner of its board.
pub fn line_round(strip: Placed, kerf: Kerf) -> List<Point> {
  (left, top) = (2 * strip.x - kerf, 2 * strip.y - kerf)
  grown(strip.template, kerf)
    .outline()
    .map(corner => Point { x: left + corner.x, y: top + corner.y })
}

// The template in twentieths, with half the kerf more wood all round.
fn grown(template: Template, kerf: Kerf) -> Template {
  Template {
    ..template,
    length: 2 * (template.length + kerf),
    height: 2 * (template.height + kerf),
    notches: template.notches.map(notch => narrowed(notch, template.length, kerf)),
  }
}

// A notch's floor moves as far as the edge that it's in, and one at the very end stays open there.
fn narrowed(notch: Notch, length: Int, kerf: Kerf) -> Notch {
  from = if notch.span.from == 0 { 0 } else { notch.span.from + kerf }
  to = if notch.span.to == length { length + kerf } else { notch.span.to }
  Notch { ..notch, span: Span { from: 2 * from, to: 2 * to }, depth: 2 * notch.depth }
}

pub fn board_as_svg(strips: [Placed], stock: Stock) -> Text {
  var shapes = ""
  for strip in strips {
    corners =
      line_round(strip, stock.kerf).map(it => "{twentieths_in_mm(it.x)},{twentieths_in_mm(it.y)}")
    shapes.add("""
        <g>
          {line_to_cut(corners.join(" "))}
          {strip.template.letter_to_engrave(strip.x, strip.y)}
        </g>

      """)
  }

  svg_page(Extent { width: stock.length, depth: stock.width }, shapes)
}

fn twentieths_in_mm(length: Int) -> Text {
  if length % 2 == 0 { in_mm(length / 2) } else { (F64(length) / 20.0).to_fixed(2) }
}
