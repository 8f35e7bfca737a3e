// What she cuts along is the outline, so these proofs carry the plan's promises all the way to it.
import ../boards { board_layout_for }
import ../design { Design }
import ../geometry { Point }
import ../joints { SlottedStrip, has_one_slot_per_joint, slots_match }
import ../laser { has_room_for_beam, is_left, kerf_faults, line_round }
import ../plan { Plan, plan_for }
import ../polygons { closed, has_square_edges, is_inside }
import ../templates { templates_for }

// Whether the plan keeps wood this far along a strip from its start, and this far down from its
// top. A slot takes `play` more on each side.
spec fn keeps_wood(slotted: SlottedStrip, height: Int, play: Int, along: Int, down: Int) -> Bool {
  at = slotted.strip.span().from + along
  along >= 0
    and at < slotted.strip.span().to
    and 0 <= down < height
    and every slot in slotted.slots {
      is_that_deep = if slot.opens == :top {
        down < slot.depth
      } else {
        down >= height - slot.depth
      }

      not (is_that_deep and slot.span.from - play <= at < slot.span.to + play)
    }
}

proof fn templates_keep_the_wood(plan: Plan, play: Size, index: Size, along: Int, down: Int) {
  claim if templates_for(plan, play) returns templates and index < templates.size {
    templates[index].has_wood(along, down)
      == keeps_wood(plan.slotted_strips[index], plan.strip_height, play, along, down)
  }
}

// Each strip's outline goes round the wood that the plan keeps, and nothing else.
pub proof fn outlines_follow_the_plan(design: Design, index: Size, along: Int, down: Int) {
  spec play = design.dividers.fit.play
  claim if plan_for(design) returns plan
      and templates_for(plan, play) returns templates
      and index < templates.size
      and templates[index].outline() returns outline {
    has_square_edges(closed(outline))
      and is_inside(outline, along, down)
        == keeps_wood(plan.slotted_strips[index], plan.strip_height, play, along, down)
  }

  if plan_for(design) returns plan { templates_keep_the_wood(plan, play, index, along, down) }
}

// How far along a strip a point of the floor is.
spec fn distance_along(slotted: SlottedStrip, point: Point) -> Int {
  (if slotted.strip.runs == :x { point.x } else { point.y }) - slotted.strip.span().from
}

// The harm would be two strips that are cut as drawn, and won't go together. Above any point of the
// floor, all of a later strip's wood is higher than all of an earlier one's. So nothing is in its
// way, either in place or as it's lowered. `low` and `high` are measured down from the top.
pub proof fn cut_strips_go_together(
  design: Design,
  earlier: Size,
  later: Size,
  point: Point,
  low: Int,
  high: Int,
) {
  spec play = design.dividers.fit.play
  claim if plan_for(design) returns plan
      and templates_for(plan, play) returns templates
      and earlier < later < templates.size
      and templates[earlier].outline() returns under
      and templates[later].outline() returns over {
    (first, second) = (plan.slotted_strips[earlier], plan.slotted_strips[later])
    if first.strip.area.has_point(point.x, point.y)
        and second.strip.area.has_point(point.x, point.y)
        and is_inside(under, distance_along(first, point), low)
        and is_inside(over, distance_along(second, point), high) {
      high < low
    }
  }

  if plan_for(design) returns plan and earlier < later < plan.slotted_strips.size {
    (first, second) = (plan.slotted_strips[earlier], plan.slotted_strips[later])
    if first.strip.area.has_point(point.x, point.y)
        and second.strip.area.has_point(point.x, point.y) {
      outlines_follow_the_plan(design, earlier, distance_along(first, point), low)
      outlines_follow_the_plan(design, later, distance_along(second, point), high)
      kept_wood_goes_together(
        plan.slotted_strips, plan.strip_height, play, earlier, later, point, low, high,
      )
    }
  }
}

proof fn kept_wood_goes_together(
  slotted_strips: [SlottedStrip],
  height: Int,
  play: Size,
  earlier: Size,
  later: Size,
  point: Point,
  low: Int,
  high: Int,
) {
  require has_one_slot_per_joint(slotted_strips)
    and slots_match(slotted_strips, height)
    and earlier < later < slotted_strips.size

  spec first = slotted_strips[earlier]
  spec second = slotted_strips[later]

  require first.strip.runs != second.strip.runs
  require first.strip.area.has_point(point.x, point.y)
    and second.strip.area.has_point(point.x, point.y)

  claim if keeps_wood(first, height, play, distance_along(first, point), low)
      and keeps_wood(second, height, play, distance_along(second, point), high) {
    high < low
  }
}

// While the downloads are offered, a laser leaves just the wood that the plan keeps for each strip,
// where that lies on its board. x and y are in twentieths of a millimeter.
pub proof fn lasered_strips_follow_the_plan(design: Design, index: Size, x: i32, y: i32) {
  spec play = design.dividers.fit.play
  claim if plan_for(design) returns plan
      and templates_for(plan, play) returns templates
      and board_layout_for(templates, design.stock) returns board_layout
      and kerf_faults(design) returns faults
      and faults.is_empty()
      and index < board_layout.strips.size
      and line_round(board_layout.strips[index], design.stock.kerf) returns line {
    (along, down) =
      (x.floor_div(2) - board_layout.strips[index].x, y.floor_div(2) - board_layout.strips[index].y)
    has_square_edges(closed(line))
      and is_left(line, design.stock.kerf, x, y)
        == keeps_wood(plan.slotted_strips[index], plan.strip_height, play, along, down)
  }

  beam_fits_the_slots(design, index)
  if plan_for(design) returns plan
      and templates_for(plan, play) returns templates
      and board_layout_for(templates, design.stock) returns board_layout
      and index < board_layout.strips.size {
    strip = board_layout.strips[index]
    templates_keep_the_wood(plan, play, index, x.floor_div(2) - strip.x, y.floor_div(2) - strip.y)
  }
}

proof fn beam_fits_the_slots(design: Design, index: Size) {
  claim if plan_for(design) returns plan
      and templates_for(plan, design.dividers.fit.play) returns templates
      and design.stock.kerf < design.slot_width()
      and index < templates.size {
    has_room_for_beam(templates[index], design.stock.kerf)
  }
}

// The harm would be a line that runs off the board, or whose beam burns another strip. So whatever
// a line goes round is on the board, and further than the beam reaches from every other strip
// there.
pub proof fn lines_harm_nothing_else(design: Design, index: Size, x: i32, y: i32) {
  spec stock = design.stock
  claim if plan_for(design) returns plan
      and templates_for(plan, design.dividers.fit.play) returns templates
      and board_layout_for(templates, stock) returns board_layout
      and kerf_faults(design) returns faults
      and faults.is_empty()
      and index < board_layout.strips.size
      and line_round(board_layout.strips[index], stock.kerf) returns line
      and is_inside(line, x, y) {
    0 <= x < 2 * stock.length
      and 0 <= y < 2 * stock.width
      and every j, other in board_layout.strips {
        j == index
          or other.board != board_layout.strips[index].board
          or not 2 * other.x - stock.kerf <= x < 2 * (other.x + other.template.length) + stock.kerf
          or not 2 * other.y - stock.kerf <= y < 2 * (other.y + other.template.height) + stock.kerf
      }
  }

  beam_fits_the_slots(design, index)
}
