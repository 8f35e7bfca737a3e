// The lines that a laser follows on a board. Its beam burns half the kerf on each side of a line,
// so each line runs that far outside the wood. Half a kerf may be half a tenth, so lines here are
// measured in twentieths of a millimeter. In those, half the kerf is the same number as `kerf`.
import ./boards { StripOnBoard }
import ./design { Design }
import ./geometry { Point, Span }
import ./polygons { closed, has_square_edges, is_inside, levels_of_moved }
import ./stock { Kerf }
import ./templates { Notch, Template }

part proofs/laser

// Why a laser couldn't cut the strips as they're drawn.
pub type KerfFault = fills_the_slots | leaves_the_board

pub fn kerf_faults(design: Design) -> List<KerfFault> {
  spec slot_width = design.dividers.thickness + 2 * design.dividers.fit.play
  claim result.has(:fills_the_slots) == not (design.stock.kerf < slot_width)
  claim result.has(:leaves_the_board) == not (design.stock.kerf <= 2 * design.stock.margin)

  var faults = List<KerfFault>()
  if design.stock.kerf >= design.slot_width() { faults.push(:fills_the_slots) }
  if design.stock.kerf > 2 * design.stock.margin { faults.push(:leaves_the_board) }
  faults
}

// Every slot that has wood on both sides is wider than the beam.
pub spec fn has_room_for_beam(template: Template, kerf: Int) -> Bool {
  template.can_be_cut() and every notch in template.notches {
    notch.span.from == 0
      or notch.span.to == template.length
      or kerf < notch.span.to - notch.span.from
  }
}

// Whether the smallest square at this point is inside a line, and the beam never reaches it. The
// beam is taken to be square.
pub spec fn is_left(line: [Point], kerf: Int, x: Int, y: Int) -> Bool {
  every near_x in x - kerf..=x + kerf {
    every near_y in y - kerf..=y + kerf { is_inside(line, near_x, near_y) }
  }
}

// The corners of the line round a strip, from the top left corner of its board.
pub fn line_round(strip: StripOnBoard, kerf: Kerf) -> List<Point> {
  spec template = strip.template

  // Once the laser has burned half the kerf on each side of it, what's left is just the template.
  claim if has_room_for_beam(template, kerf) { has_square_edges(closed(result)) }
  claim if has_room_for_beam(template, kerf) {
    every x: i32 {
      every y: i32 {
        is_left(result, kerf, x, y)
          == template.has_wood(x.floor_div(2) - strip.x, y.floor_div(2) - strip.y)
      }
    }
  }

  // It goes round nothing that's more than half the kerf from the strip.
  claim if has_room_for_beam(template, kerf) {
    every x: i32 {
      every y: i32 {
        if is_inside(result, x, y) {
          2 * strip.x - kerf <= x < 2 * (strip.x + template.length) + kerf
            and 2 * strip.y - kerf <= y < 2 * (strip.y + template.height) + kerf
        }
      }
    }
  }

  (left, top) = (2 * strip.x - kerf, 2 * strip.y - kerf)
  larger = grown(strip.template, kerf)
  outline = larger.outline()
  line = outline.map(corner => Point { x: left + corner.x, y: top + corner.y })
  prove every x: Int {
    every y: Int {
      is_inside(line, x, y) == is_inside(outline, x - left, y - top)
    }
  } by {
    levels_of_moved(closed(line), closed(outline), left, top, x, y)
  }

  prove every x: i32 {
    every y: i32 {
      if has_room_for_beam(template, kerf) {
        is_left(line, kerf, x, y)
          == template.has_wood(x.floor_div(2) - strip.x, y.floor_div(2) - strip.y)
      }
    }
  } by {
    if has_room_for_beam(template, kerf) { burning_undoes_growing(strip, larger, line, kerf, x, y) }
  }

  line
}

// The template in twentieths, with half the kerf more wood all round.
fn grown(template: Template, kerf: Kerf) -> Template {
  claim is_grown(result, template, kerf)
  claim if has_room_for_beam(template, kerf) { result.can_be_cut() }

  Template {
    ..template,
    length: 2 * (template.length + kerf),
    height: 2 * (template.height + kerf),
    notches: template.notches.map(notch => narrowed(notch, template.length, kerf)),
  }
}

// A notch's floor moves as far as the edge that it's in, and one at the very end stays open there.
fn narrowed(notch: Notch, length: Int, kerf: Kerf) -> Notch {
  from = if notch.span.from == 0 { 0 } else { notch.span.from + kerf }
  to = if notch.span.to == length { length + kerf } else { notch.span.to }
  Notch { ..notch, span: Span { from: 2 * from, to: 2 * to }, depth: 2 * notch.depth }
}
