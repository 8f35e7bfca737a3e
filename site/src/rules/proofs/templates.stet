// Why an outline goes round the wood. Its top and its underside each cross every column once, and
// the wood is what lies between them.
part of templates

// The path goes from one end to `to`, crossing each column once, at the depth of any notch there.
spec fn traces(path: [Point], notches: [Notch], to: Int) -> Bool {
  path.size > 0
    and path[0].x == 0
    and path[path.size - 1].x == to
    and has_square_edges(path)
    and every x: Int {
      levels(path, x) == if 0 <= x < to { [depth_at(notches, x)] } else { [] }
    }
}

spec fn depth_at(notches: [Notch], x: Int) -> Int {
  notches.first_where(notch => notch.is_at(x))?.depth else 0
}

proof fn wood_is_between(
  template: Template,
  top: [Point],
  bottom: [Point],
  underside: [Point],
  x: Int,
  y: Int,
) {
  spec uppers = template.notches.filter(notch => notch.opens == :top)
  spec lowers = template.notches.filter(notch => notch.opens == :bottom)

  require template.can_be_cut() and is_underside(underside, bottom, template.height)
  require traces(top, uppers, template.length) and traces(bottom, lowers, template.length)

  claim is_inside(top + underside, x, y) == template.has_wood(x, y)

  levels_of_underside(underside, bottom, template.height, x)
  levels_of_joined(top, underside, x)
  levels_of_joined(top + underside, top[..1], x)
  prove closed(top + underside) == top + underside + top[..1]
  prove levels(closed(top + underside), x)
    == if 0 <= x < template.length {
      [depth_at(uppers, x), template.height - depth_at(lowers, x)]
    } else {
      []
    }

  prove if template.notches.first_where(it => it.is_at(x)) is some(notch) {
    (every other in template.notches { other == notch or not other.is_at(x) })
      and depth_at(uppers, x) == (if notch.opens == :top { notch.depth } else { 0 })
      and depth_at(lowers, x) == (if notch.opens == :top { 0 } else { notch.depth })
  } else {
    depth_at(uppers, x) == 0 and depth_at(lowers, x) == 0
  }
}
