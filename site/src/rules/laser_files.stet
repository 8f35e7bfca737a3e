// The SVG files for a laser cutter: a single one of all the strips, or one for each board.
import ./boards { StripOnBoard }
import ./geometry { Extent }
import ./laser { line_round }
import ./stock { StockBoard }
import ./templates { Template }
import ./units { in_mm, mm }

const engraved_letter_size = 6 * mm

// All the strips at full size, one below another, with no allowance for the kerf.
pub fn single_svg(templates: [Template]) -> Text {
  margin = 4 * mm
  var shapes = "", y = margin
  for template in templates {
    shapes.add("""
        <g transform="translate({in_mm(margin)} {in_mm(y)})">
          {line_to_cut(template.points())}
          {letter_to_engrave(template, 0, 0)}
        </g>

      """)
    y += template.height + margin
  }

  svg_page(
    Extent { width: (templates.map(it => it.length).max() else 0) + 2 * margin, depth: y },
    shapes,
  )
}

// The strips of one board where they lie, each with its line half the kerf outside the wood.
pub fn board_svg(strips: [StripOnBoard], stock: StockBoard) -> Text {
  var shapes = ""
  for strip in strips {
    corners =
      line_round(strip, stock.kerf).map(it => "{twentieths_in_mm(it.x)},{twentieths_in_mm(it.y)}")
    shapes.add("""
        <g>
          {line_to_cut(corners.join(" "))}
          {letter_to_engrave(strip.template, strip.x, strip.y)}
        </g>

      """)
  }

  svg_page(Extent { width: stock.length, depth: stock.width }, shapes)
}

fn twentieths_in_mm(length: Int) -> Text {
  if length % 2 == 0 { in_mm(length / 2) } else { (F64(length) / 20.0).to_fixed(2) }
}

// Red lines are cut, and blue letters are engraved.
fn line_to_cut(points: Str) -> Text {
  "<polygon points=\"{points}\" fill=\"none\" stroke=\"red\" stroke-width=\"0.1\"/>"
}

// `left` and `top` are where the strip's corner is. Under 10 mm, the letter shrinks with the strip,
// or it would be engraved on the next one.
fn letter_to_engrave(template: Template, left: Int, top: Int) -> Text {
  em = min(template.height * 3 / 5, engraved_letter_size)
  (x, y) = (left + template.label_x(), top + template.height / 2 + em / 3)
  size = if em == engraved_letter_size { "" } else { " font-size=\"{in_mm(em)}\"" }
  "<text x=\"{in_mm(x)}\" y=\"{in_mm(y)}\"{size} fill=\"blue\">{template.letter}</text>"
}

fn svg_page(size: Extent, shapes: Str) -> Text {
  (width, height) = (in_mm(size.width), in_mm(size.depth))
  """
    <svg xmlns="http://www.w3.org/2000/svg" width="{width}mm" height="{height}mm" viewBox="0 0 {width} {height}"
      font-family="sans-serif" font-size="{in_mm(engraved_letter_size)}" text-anchor="middle">
    {shapes}</svg>

    """
}
