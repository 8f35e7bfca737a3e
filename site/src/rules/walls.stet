// What it means for a strip to wall something in. Only claims use this file.
import ./geometry { Rect, Side }
import ./strips { Strip }

// Where one side of a rectangle is, along that side's axis.
pub spec fn side_of(area: Rect, side: Side) -> Int {
  if side.is_first { area.span(side.axis).from } else { area.span(side.axis).to }
}

// The strip stands right against this side of `area`, for all of its length.
pub spec fn borders(strip: Strip, area: Rect, side: Side) -> Bool {
  face = if side.is_first { strip.edge().to } else { strip.edge().from }
  strip.runs != side.axis
    and face == side_of(area, side)
    and strip.span().contains(area.span(strip.runs))
}

// It borders `area`, and still would if it were butted.
pub spec fn borders_amply(strip: Strip, area: Rect, side: Side, thickness: Int) -> Bool {
  borders(strip, area, side) and strip.span().from + thickness <= area.span(strip.runs).from
}

// Each side of `area` has a strip against it, or else the drawer's own wall if there's no frame.
pub spec fn is_walled_in(area: Rect, strips: [Strip], bounds: Rect, has_frame: Bool) -> Bool {
  every side: Side {
    (not has_frame and side_of(area, side) == side_of(bounds, side))
      or any strip in strips { borders(strip, area, side) }
  }
}

// The strip is the side of a frame, which runs all along the inside of this side of `bounds`.
pub spec fn lines(strip: Strip, bounds: Rect, side: Side, thickness: Int) -> Bool {
  back = if side.is_first { strip.edge().from } else { strip.edge().to }
  strip.runs != side.axis
    and back == side_of(bounds, side)
    and strip.edge().to - strip.edge().from == thickness
    and strip.span().contains(bounds.span(strip.runs))
}
