// Two dividers often come at the same divider from opposite sides. If they're in line, they can be
// one strip that crosses it, which is stronger and is one fewer to cut. If they're only
// nearly in line, their slots would run together. So this file nudges them into line, or else well
// apart.
//
// It only makes wishes, and `divide` decides. A mistake here can't squeeze a compartment.
import ./geometry { Rect }
import ./layout { Layout }
import ./partition { Divider, Partition, Spacing, divide, floor_needed }
import ./units { mm }

// The least board that's left standing between two slots.
pub const bridge = 5 * mm

// Dividers that are further apart than this aren't brought into line.
const reach = 30 * mm

pub fn divide_neatly(layout: Layout, area: Rect, spacing: Spacing) -> Partition {
  proved require area.has_area() and area.can_hold(floor_needed(layout, spacing))

  divide(layout, area, spacing, neat_positions(layout, area, spacing))
}

fn neat_positions(layout: Layout, area: Rect, spacing: Spacing) -> Map<Int, Int> {
  proved require area.has_area() and area.can_hold(floor_needed(layout, spacing))

  var wishes = Map<Int, Int>()
  var dividers = divide(layout, area, spacing, wishes).dividers
  clearance = spacing.thickness + bridge

  // Each round that goes on has made the dividers neater, so there can't be many.
  loop {
    before = neatness(dividers, clearance)
    better = nudges(dividers, clearance).first_where(nudge => {
      tried = divide(layout, area, spacing, nudge.added_to(copy wishes, dividers))
      neatness(tried.dividers, clearance) > before
    }) else return wishes

    wishes = better.added_to(wishes, dividers)
    dividers = divide(layout, area, spacing, wishes).dividers
  }
}

// The pairs that reach into the same divider from opposite sides, and are near each other.
fn facing_pairs(dividers: [Divider]) -> List<(Divider, Divider)> {
  dividers.flat_map(a => dividers.filter(b => faces(a, b)).map(b => (a, b)))
}

fn faces(a: Divider, b: Divider) -> Bool {
  (one, other) = (a.area.span(a.runs), b.area.span(b.runs))
  thickness = a.area.span(a.runs.other()).length()
  a.runs == b.runs and one.to - thickness == other.from and distance(a, b) <= reach
}

fn distance(a: Divider, b: Divider) -> Int { (a.position() - b.position()).abs() }

// More is better. Slots that run together count first, and then crossings.
fn neatness(dividers: [Divider], clearance: Int) -> (Int, Int) {
  distances = facing_pairs(dividers).map(((a, b)) => distance(a, b))
  (-distances.count(apart => 0 < apart < clearance), distances.count(apart => apart == 0))
}

data Nudge { a: Divider, a_to: Int, b: Divider, b_to: Int }

// What might help, with the nearest pairs first.
fn nudges(dividers: [Divider], clearance: Int) -> List<Nudge> {
  pairs = facing_pairs(dividers)
    .filter(((a, b)) => distance(a, b) > 0)
    .sorted_by(((a, b)) => distance(a, b))
  crowded = pairs.filter(((a, b)) => distance(a, b) < clearance)
  pairs.flat_map(((a, b)) => together(a, b))
    + pairs.flat_map(((a, b)) => apart(a, b, clearance))
    + crowded.map(((a, b)) => both_apart(a, b, clearance))
}

fn together(a: Divider, b: Divider) -> List<Nudge> {
  halfway = (a.position() + b.position()) / 2 / mm * mm
  shared = min(max(halfway, max(a.leeway.from, b.leeway.from)), min(a.leeway.to, b.leeway.to))
  [shared, a.position(), b.position()].map(to => Nudge { a, a_to: to, b, b_to: to })
}

fn apart(a: Divider, b: Divider, clearance: Int) -> List<Nudge> {
  step = if a.position() < b.position() { clearance } else { -clearance }
  [
    Nudge { a, a_to: a.position(), b, b_to: a.position() + step },
    Nudge { a, a_to: b.position() - step, b, b_to: b.position() },
  ]
}

// `a` goes as far as it can, and `b` goes the rest of the way.
fn both_apart(a: Divider, b: Divider, clearance: Int) -> Nudge {
  step = if a.position() < b.position() { clearance } else { -clearance }
  a_to = (b.position() - step).clamp(a.leeway.from, a.leeway.to)
  Nudge { a, a_to, b, b_to: a_to + step }
}

// Dividers that are already in line move as one.
fn Nudge.added_to(self, take wishes: Map<Int, Int>, dividers: [Divider]) -> Map<Int, Int> {
  for divider in dividers {
    if divider.runs != @a.runs { continue }
    if divider.position() == @a.position() { wishes[divider.id] = @a_to }
    if divider.position() == @b.position() { wishes[divider.id] = @b_to }
  }

  wishes
}
