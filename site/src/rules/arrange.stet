// Searches for layouts that suit the drawer. It only proposes them: whichever it picks is measured
// and checked by the plan, like one that was made by hand.
import random
import ./design { Design }
import ./edits
import ./fitting { Shortfall, fits, is_closer_to_fitting, shortfall_of }
import ./geometry { Side }
import ./group { Group, most_rows }
import ./layout { Layout, Spot }
import ./partition { floor_needed, need }
import ./plan { plan_for }

const steps_per_search = 700

// A cost measures lengths in thousandths of the floor's, so a layout that just fills the floor both
// ways costs 2000. The weights below are on that scale.
const whole_floor = 1000

// What a layout that doesn't fit pays, and what it pays for each thousandth that sticks out.
const misfit_cost = 100
const overflow_cost = 4

// What a group pays for being turned, and again for having more than one row.
const fuss_cost = 15

// What a layout pays for each strip, when the searches' answers are compared.
const strip_cost = 40

// How much costlier a layout a search may move to at first. It falls to nothing by the end.
const first_tolerance = 300

// Gives a new group a compartment wherever that suits best, without disturbing the others' order.
pub fn with_group_added(design: Design, fresh: Group) -> Design {
  // The set isn't made too large if there's a spot where the group fits, turned or not.
  spec added = edits.numbered(design, fresh)
  claim every way in [added, added.turned()] {
    if design.layout is some(layout) {
      every spot in layout.spots() {
        if has_floor_for(layout.with_group(way, spot), design) { fits(result) }
      }
    } else {
      if has_floor_for(:group(way), design) { fits(result) }
    }
  }

  group = edits.numbered(design, fresh)
  ways = [group, group.turned()]
  options = match design.layout {
    some(layout) => layout.spots().flat_map(spot => ways.map(way => layout.with_group(way, spot)))
    none => ways.map(way => Layout.group(way))
  }

  Design { ..design, layout: options.min_by(option => cost(option, design).rank()) }
}

spec fn has_floor_for(layout: Layout, design: Design) -> Bool {
  design.floor().can_hold(floor_needed(layout, design.spacing()))
}

// One search by simulated annealing. Each seed gives another answer.
pub fn searched(design: Design, seed: Int) -> Design {
  var current = design.layout else return design
  var rng = random.new(seed), current_cost = cost(current, design).amount

  // The layout that it begins with isn't in the running, since she has asked for another.
  var best = current, best_cost: Cost? = none
  for step in 0..steps_per_search {
    // Early on, a worse layout is often taken, so that the search leaves where it began.
    tolerance = first_tolerance * (steps_per_search - step) / steps_per_search
    tried = varied(current, edit rng)
    tried_cost = cost(tried, design)
    is_best = if best_cost is some(least) { tried_cost.rank() < least.rank() } else { true }
    if is_best { (best, best_cost) = (copy tried, tried_cost) }
    if tried_cost.amount > current_cost + rng.below(tolerance + 1) { continue }
    (current, current_cost) = (tried, tried_cost.amount)
  }

  Design { ..design, layout: best }
}

// Whether a search that began with `before` has to be given up. Any change ends it, except one to
// the boards that she buys, which a search doesn't look at.
pub fn is_out_of_date(before: Design, now: Design) -> Bool {
  now != Design { ..before, stock: now.stock }
}

// What to have in the drawer once the searches are over.
pub fn chosen(before: Design, found: [Design]) -> Design {
  // Her arrangement gives way only to one that fits, or that's closer to fitting.
  claim result == before
    or fits(result)
    or shortfall_of(result).total() < shortfall_of(before).total()

  best =
    found.filter(design => design != before).min_by(design => rating(design)) else return before
  if fits(best) or is_closer_to_fitting(best, before) { best } else { before }
}

// Less is better. Fitting comes first, then strips that hold without glue, and then the cost.
data Rating { shortfall: Int, unheld_strips: Int, cost: Int }
Rating is Ordered

fn rating(design: Design) -> Rating {
  layout = design.layout else return Rating { shortfall: 0, unheld_strips: 0, cost: 0 }
  plan = plan_for(design)
  Rating {
    shortfall: plan.shortfall.total(),
    unheld_strips: plan.loose().size + plan.to_glue().size + plan.sliding().size,
    cost: cost(layout, design).amount + strip_cost * plan.slotted_strips.size,
  }
}

data Cost { shortfall: Shortfall, amount: Int }

// Less is better. A near miss can have a lower amount than a layout that fits, but it's never the
// better answer.
fn Cost.rank(self) -> (Bool, Int) { (not @shortfall.is_nothing(), @amount) }

// The amount is low when a layout is compact and has the drawer's proportions, since the spare
// space then spreads evenly.
fn cost(layout: Layout, design: Design) -> Cost {
  claim result.shortfall.is_nothing() == has_floor_for(layout, design)

  (needed, floor) = (need(layout, design.spacing()), design.floor())
  width = whole_floor * needed.width / floor.width
  depth = whole_floor * needed.depth / floor.depth
  overflow = max(width - whole_floor, 0) + max(depth - whole_floor, 0)
  shortfall = Shortfall.between(needed, floor)
  penalty = if shortfall.is_nothing() { 0 } else { misfit_cost + overflow_cost * overflow }

  // Things lie unturned and in one row, unless there's something to gain.
  fuss = layout.count(group => group.is_turned) + layout.count(group => group.rows > 1)
  bulk = (width * width + depth * depth) / whole_floor
  Cost { shortfall, amount: bulk + penalty + fuss_cost * fuss }
}

type Variation = turn | swap | move | change_rows

// A move is three times as likely as each of the others.
const usual_variations: List<Variation> = [:turn, :swap, :move, :move, :move]
const variations_with_rows: List<Variation> = usual_variations + [:change_rows]

// The layout with one group changed at random.
fn varied(layout: Layout, edit rng: random.Rng) -> Layout {
  groups = layout.groups()
  (one, other) = (one_of(groups, edit rng), one_of(groups, edit rng))

  // Rows make no difference to a lone thing, and more rows than things would stay empty.
  useful_rows = min(one.things.sum(thing => thing.pile_count()), most_rows)
  match one_of(if useful_rows > 1 { variations_with_rows } else { usual_variations }, edit rng) {
    :turn => layout.replacing(one.id, one.turned())
    :swap => layout.swapping(one, other)
    :move => {
      rest = layout.without(one.id) else return layout

      // With two neighbors, it goes along a whole branch and not just one compartment.
      neighbors: List<Int> = if is_one_in(3, edit rng) {
        [other.id, one_of(groups, edit rng).id]
      } else {
        [other.id]
      }

      spot = Spot { side: one_of(Side.all, edit rng), neighbors }
      rest.with_group(if is_one_in(3, edit rng) { one.turned() } else { one }, spot)
    }
    :change_rows => layout.replacing(one.id, Group {
      ..one,
      rows: 1 + rng.below(useful_rows),
      is_turned: is_one_in(2, edit rng),
    })
  }
}

fn one_of<T: Copy>(choices: [T], edit rng: random.Rng) -> T { choices[rng.below(choices.size)] }

fn is_one_in(times: Int, edit rng: random.Rng) -> Bool { rng.below(times) == 0 }
