// Why the beam leaves just the template. All that's near its wood is inside the line, and each
// point of a notch is near a point of the narrowed notch, which is outside.
part of laser

spec fn is_grown(larger: Template, template: Template, kerf: Int) -> Bool {
  larger.length == 2 * (template.length + kerf)
    and larger.height == 2 * (template.height + kerf)
    and larger.notches.size == template.notches.size
    and every i, notch in template.notches {
      narrower = larger.notches[i]
      narrower.opens == notch.opens
        and narrower.depth == 2 * notch.depth
        and narrower.span.from
          == (if notch.span.from == 0 { 0 } else { 2 * (notch.span.from + kerf) })
        and narrower.span.to
          == (if notch.span.to == template.length { larger.length } else { 2 * notch.span.to })
    }
}

proof fn burning_undoes_growing(
  strip: StripOnBoard,
  larger: Template,
  line: [Point],
  kerf: Kerf,
  x: Int,
  y: Int,
) {
  spec template = strip.template
  spec left = 2 * strip.x - kerf
  spec top = 2 * strip.y - kerf
  spec along = x.floor_div(2) - strip.x
  spec down = y.floor_div(2) - strip.y

  require has_room_for_beam(template, kerf) and is_grown(larger, template, kerf)
  require every near_x in x - kerf..=x + kerf {
    every near_y in y - kerf..=y + kerf {
      is_inside(line, near_x, near_y) == larger.has_wood(near_x - left, near_y - top)
    }
  }

  claim is_left(line, kerf, x, y) == template.has_wood(along, down)

  // The beam reaches any point beyond the strip's edges.
  prove if along < 0 or down < 0 { not is_inside(line, x - kerf, y - kerf) }

  // It reaches one in a notch from the side of the notch's mouth.
  if template.notches.find_where(notch => takes_away(notch, template.height, along, down))
      is some(i) {
    near_x = max(x - kerf, left + larger.notches[i].span.from)
    near_y = if larger.notches[i].opens == :top { y - kerf } else { y + kerf }
    prove near_x <= x + kerf and not is_inside(line, near_x, near_y)
  }
}

spec fn takes_away(notch: Notch, height: Int, x: Int, y: Int) -> Bool {
  notch.span.from <= x < notch.span.to
    and if notch.opens == :top { y < notch.depth } else { y >= height - notch.depth }
}
