// Which groups are beside which. The drawer is cut in two by a divider, and so is each half, until
// every group has a compartment. A layout has no measurements, so any layout can be built.
import json { Json }
import ./geometry { Axis, Side }
import ./group { Group }

// A split along x has `first` on the left, and one along y has it at the back.
pub type Layout = group(Group) | split(axis: Axis, first: Layout, second: Layout)

pub Layout is Json

pub spec fn groups_in(layout: Layout) -> [Group] {
  match layout {
    :group(group) => [group]
    :split(_, first, second) => groups_in(first) + groups_in(second)
  }
}

pub fn Layout.groups(self) -> List<Group> {
  claim result == groups_in(self)

  match self {
    :group(group) => [group]
    :split(_, first, second) => first.groups() + second.groups()
  }
}

pub fn Layout.ids(self) -> List<Int> { @groups().map(group => group.id) }

// The group's neighbor grows into its place. This is none if there was no other group.
pub fn Layout.without(self, id: Int) -> Layout? {
  spec others = groups_in(self).filter(group => group.id != id)
  claim if result is some(rest) { groups_in(rest) == others } else { others.is_empty() }

  match self {
    :group(group) => if group.id == id { none } else { self }
    :split(axis, first, second) => match (first.without(id), second.without(id)) {
      (some(one), some(other)) => Layout.split(axis, one, other)
      (some(only), none) | (none, some(only)) => only
      (none, none) => none
    }
  }
}

// Puts the group in the place of the one that has this id.
pub fn Layout.replacing(self, id: Int, group: Group) -> Layout {
  claim groups_in(result)
    == groups_in(self).map(other => if other.id == id { group } else { other })

  match self {
    :group(other) => :group(if other.id == id { copy group } else { other })
    :split(axis, first, second) =>
      :split(axis, first.replacing(id, group), second.replacing(id, group))
  }
}

pub fn Layout.swapping(self, one: Group, other: Group) -> Layout {
  match self {
    :group(group) if group.id == one.id => :group(copy other)
    :group(group) if group.id == other.id => :group(copy one)
    :group(_) => self
    :split(axis, first, second) =>
      :split(axis, first.swapping(one, other), second.swapping(one, other))
  }
}

// A place for a new compartment: along one side of the smallest branch that has all of `neighbors`.
// With no neighbors, that's the whole drawer.
pub data Spot { side: Side, neighbors: List<Int> = [] }

pub fn Layout.with_group(self, take group: Group, spot: Spot) -> Layout {
  claim is_permutation(groups_in(result), groups_in(self) + [group])

  if self is :split(axis, first, second) and not spot.neighbors.is_empty() {
    if first.has_all(spot.neighbors) { return :split(axis, first.with_group(group, spot), second) }
    if second.has_all(spot.neighbors) { return :split(axis, first, second.with_group(group, spot)) }
  }

  if spot.side.is_first {
    :split(spot.side.axis, :group(group), self)
  } else {
    :split(spot.side.axis, self, :group(group))
  }
}

fn Layout.has_all(self, ids: [Int]) -> Bool { ids.all(id => @has(id)) }

pub fn Layout.has(self, id: Int) -> Bool {
  match self {
    :group(group) => group.id == id
    :split(_, first, second) => first.has(id) or second.has(id)
  }
}

pub fn Layout.count(self, is_counted: fn(Group) -> Bool) -> Int {
  match self {
    :group(group) => if is_counted(group) { 1 } else { 0 }
    :split(_, first, second) => first.count(is_counted) + second.count(is_counted)
  }
}

// Every spot where a new compartment could go.
pub fn Layout.spots(self) -> List<Spot> {
  around = Side.all.map(side => Spot { side, neighbors: @ids() })
  match self {
    :group(_) => around
    :split(_, first, second) => around + first.spots() + second.spots()
  }
}
