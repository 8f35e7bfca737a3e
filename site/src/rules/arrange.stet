// Searches for layouts that suit the drawer. It only proposes them: whichever it picks is measured
// and checked by the plan, like one that was made by hand.
import random
import ./design { Design }
import ./edits
import ./fitting { Shortfall, fits, is_closer_to_fitting, shortfall_of }
import ./geometry { Side }
import ./group { Group, most_rows }
import ./layout { Layout, Spot }
import ./partition { floor_needed, need }
import ./plan { plan_for }

const steps_per_search = 700

// Gives a new group a compartment wherever that suits best, without disturbing the others' order.
pub fn with_group_added(design: Design, fresh: Group) -> Design {
  // The set isn't made too large if there's a spot where the group fits, turned or not.
  spec added = edits.numbered(design, fresh)
  claim every way in [added, added.turned()] {
    if design.layout is some(layout) {
      every spot in layout.spots() {
        if has_floor_for(layout.with_group(way, spot), design) { fits(result) }
      }
    } else {
      if has_floor_for(:group(way), design) { fits(result) }
    }
  }

  group = edits.numbered(design, fresh)
  ways = [group, group.turned()]
  options = match design.layout {
    some(layout) => layout.spots().flat_map(spot => ways.map(way => layout.with_group(way, spot)))
    none => ways.map(way => Layout.group(way))
  }

  Design { ..design, layout: options.min_by(option => cost(option, design).rank()) }
}

spec fn has_floor_for(layout: Layout, design: Design) -> Bool {
  design.floor().can_hold(floor_needed(layout, design.spacing()))
}

// One search by simulated annealing. Each seed gives another answer.
pub fn searched(design: Design, seed: Int) -> Design {
  var current = design.layout else return design
  var rng = random.new(seed), current_cost = cost(current, design).amount

  // The layout that it begins with isn't in the running, since she has asked for another.
  var best = current, best_cost: Cost? = none
  for step in 0..steps_per_search {
    // Early on, a worse layout is often taken, so that the search leaves where it began.
    tolerance = 300 * (steps_per_search - step) / steps_per_search
    tried = varied(current, edit rng)
    tried_cost = cost(tried, design)
    is_best = if best_cost is some(least) { tried_cost.rank() < least.rank() } else { true }
    if is_best { (best, best_cost) = (copy tried, tried_cost) }
    if tried_cost.amount > current_cost + rng.below(tolerance + 1) { continue }
    (current, current_cost) = (tried, tried_cost.amount)
  }

  Design { ..design, layout: best }
}

// What to have in the drawer once the searches are over.
pub fn chosen(before: Design, found: [Design]) -> Design {
  // Her arrangement gives way only to one that fits, or that's closer to fitting.
  claim result == before
    or fits(result)
    or shortfall_of(result).total() < shortfall_of(before).total()

  best =
    found.filter(design => design != before).min_by(design => rating(design)) else return before
  if fits(best) or is_closer_to_fitting(best, before) { best } else { before }
}

// Less is better. Fitting comes first, then strips that hold without glue, and then the cost, to
// which each strip adds a little.
fn rating(design: Design) -> (Int, Int, Int) {
  layout = design.layout else return (0, 0, 0)
  plan = plan_for(design)
  unheld = plan.slotted_strips.count(slotted => slotted.slots.is_empty() or plan.is_butted(slotted))
    + plan.sliding().size
  (plan.shortfall.total(), unheld, cost(layout, design).amount + 40 * plan.slotted_strips.size)
}

data Cost { shortfall: Shortfall, amount: Int }

// Less is better. A near miss can have a lower amount than a layout that fits, but it's never the
// better answer.
fn Cost.rank(self) -> (Bool, Int) { (not @shortfall.is_nothing(), @amount) }

// Less is better. It's low when a layout is compact and has the drawer's proportions, since the
// spare space then spreads evenly. Lengths are in thousandths of the floor's.
fn cost(layout: Layout, design: Design) -> Cost {
  claim result.shortfall.is_nothing() == has_floor_for(layout, design)

  (needed, floor) = (need(layout, design.spacing()), design.floor())
  (width, depth) = (1000 * needed.width / floor.width, 1000 * needed.depth / floor.depth)
  overflow = max(width - 1000, 0) + max(depth - 1000, 0)
  shortfall = Shortfall.between(needed, floor)
  penalty = if shortfall.is_nothing() { 0 } else { 100 + 4 * overflow }

  // Things lie unturned and in one row, unless there's something to gain.
  fuss = layout.count(group => group.is_turned) + layout.count(group => group.rows > 1)
  Cost { shortfall, amount: (width * width + depth * depth) / 1000 + penalty + 15 * fuss }
}

fn varied(layout: Layout, edit rng: random.Rng) -> Layout {
  groups = layout.groups()
  (one, other) = (groups[rng.below(groups.size)], groups[rng.below(groups.size)])

  // Rows make no difference to a lone thing, and more rows than things would stay empty.
  useful_rows = min(one.things.sum(thing => thing.pile_count()), most_rows)
  match rng.below(if useful_rows > 1 { 6 } else { 5 }) {
    0 => layout.replacing(one.id, one.turned())
    1 => layout.swapping(one, other)
    5 => layout.replacing(one.id, Group {
      ..one,
      rows: 1 + rng.below(useful_rows),
      is_turned: rng.below(2) == 0,
    })
    else => {
      rest = layout.without(one.id) else return layout
      neighbors: List<Int> = if rng.below(3) == 0 {
        [other.id, groups[rng.below(groups.size)].id]
      } else {
        [other.id]
      }

      spot = Spot { side: Side.all[rng.below(Side.all.size)], neighbors }
      rest.with_group(if rng.below(3) == 0 { one.turned() } else { one }, spot)
    }
  }
}
