// Layouts, designs and strips for the other tests.
import random
import ./boards { BoardLayout, board_layout_for }
import ./design {
  Design, DividerSettings, Drawer, DrawerSide, Fit, drawer_heights, drawer_sides, ease, liners,
  most_compartments, strip_heights, thicknesses,
}
import ./geometry { Axis, Extent, Rect }
import ./group { Appetite, Group }
import ./layout { Layout }
import ./partition { need }
import ./plan { plan_for }
import ./strips { Strip }
import ./templates { templates_for }
import ./thing { Thing }
import ./units { mm }

// A group of one box, measured in whole millimeters.
pub fn box(id: Int, width: Int, depth: Int, appetite: Appetite = :fair) -> Layout {
  thing = Thing {
    id: 100 + id,
    name: "Box {id}",
    length: depth * mm,
    width: width * mm,
    height: 10 * mm,
  }

  :group(Group { id, things: [thing], appetite })
}

pub fn beside(left: Layout, right: Layout) -> Layout { :split(:x, left, right) }
pub fn behind(back: Layout, front: Layout) -> Layout { :split(:y, back, front) }

// Boxes that are alike, side by side. Their ids count from 0.
pub fn row_of_boxes(count: Int, width: Int, depth: Int) -> Layout {
  var layout = box(0, width, depth)
  for id in 1..count { layout = beside(layout, box(id, width, depth)) }
  layout
}

// The floor is 203 mm square. Boxes 1 and 2 are on the left, and each compartment is 100 mm wide.
// Strip A runs from back to front. B comes from the left wall, and ends in the middle of A.
pub const three_boxes = Design {
  drawer: Drawer { width: 2040, depth: 2040 },
  layout: beside(behind(box(1, 50, 50), box(2, 50, 50)), box(3, 50, 50)),
}

// A strip that's 3 mm thick, and runs from left to right.
pub fn across(from: Int, to: Int, y: Int) -> Strip {
  Strip { runs: :x, area: Rect.at(from, y, Extent { width: to - from, depth: 30 }) }
}

pub fn board_layout_of(design: Design) -> BoardLayout {
  board_layout_for(templates_for(plan_for(design), design.dividers.fit.play), design.stock)
}

type SmallSide = Int where 1 <= it <= 90

// One step in building a generated layout.
pub data Addition { width: SmallSide, depth: SmallSide, appetite: Appetite, spot: u8 }

pub fn built_from(additions: [Addition]) -> Layout {
  var layout = box(0, 30, 30)
  for i, addition in additions[..min(additions.size, 12)] {
    spots = layout.spots()
    group = box(i + 1, addition.width, addition.depth, appetite: addition.appetite).groups()[0]
    layout = layout.with_group(group, spots[Int(addition.spot) % spots.size])
  }

  layout
}

// A whole design, from a seed. One in four has the most compartments that a drawer may have. Many
// have no floor to spare along one side or both, which is when dividers crowd each other.
pub fn random_design(seed: u32) -> Design {
  var rng = random.new(Int(seed))
  count = if rng.below(4) == 0 { most_compartments } else { 1 + rng.below(most_compartments) }
  dividers = DividerSettings {
    thickness: one_of([thicknesses.from, 3 * mm, 32, 6 * mm, thicknesses.to], edit rng),
    height: strip_heights.from + rng.below(strip_heights.length() + 1),
    fit: one_of(Fit.all, edit rng),
    has_frame: rng.below(2) == 0,
  }

  // Things that are nearly alike give dividers that are nearly in line.
  variety = one_of([3, 8 * mm, 40 * mm], edit rng)
  layout = random_layout(0, count, one_of(Axis.all, edit rng), variety, edit rng)
  design = Design { dividers, finger_room: one_of([0, 1, 6 * mm], edit rng), layout }
  needed = need(layout, design.spacing())
  lost = ease + 2 * design.frame_thickness()
  drawer = Drawer {
    width: random_side(needed.width + lost, edit rng),
    depth: random_side(needed.depth + lost, edit rng),
    height: drawer_heights.from + rng.below(150 * mm),
    liner: one_of([0, rng.below(liners.to + 1), liners.to], edit rng),
  }

  Design { ..design, drawer }
}

fn one_of<T: Copy>(choices: [T], edit rng: random.Rng) -> T { choices[rng.below(choices.size)] }

fn random_side(least: Int, edit rng: random.Rng) -> DrawerSide {
  spare = one_of([0, rng.below(10 * mm), rng.below(400 * mm)], edit rng)
  (least + spare).clamp(drawer_sides.from, drawer_sides.to)
}

fn random_layout(id: Int, count: Int, axis: Axis, variety: Int, edit rng: random.Rng) -> Layout {
  if count == 1 { return :group(random_group(id, variety, edit rng)) }
  before = if rng.below(2) == 0 { count / 2 } else { 1 + rng.below(count - 1) }
  next = if rng.below(4) == 0 { axis } else { axis.other() }
  first = random_layout(id, before, next, variety, edit rng)
  :split(axis, first, random_layout(id + before, count - before, next, variety, edit rng))
}

fn random_group(id: Int, variety: Int, edit rng: random.Rng) -> Group {
  var things = List<Thing>()
  for i in 0..one_of([0, 1, 1, 1, 2, 3], edit rng) {
    things.push(Thing {
      id: 100 + 10 * id + i,
      name: "Thing {id}.{i}",
      length: 20 * mm + rng.below(variety),
      width: one_of([4 * mm, 20 * mm], edit rng) + rng.below(variety),
      height: 1 + rng.below(30 * mm),
      count: one_of([1, 1, 2, 3], edit rng),
      is_stacked: rng.below(2) == 0,
    })
  }

  Group { id, things, is_turned: rng.below(2) == 0, appetite: one_of(Appetite.all, edit rng) }
}
