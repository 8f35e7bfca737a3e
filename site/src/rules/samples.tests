// Layouts for the other tests. Lengths here are in whole millimeters.
import ./group { Appetite, Group }
import ./layout { Layout }
import ./thing { Thing }
import ./units { mm }

// A group of one box.
pub fn box(id: Int, width: Int, depth: Int, appetite: Appetite = :fair) -> Layout {
  thing = Thing {
    id: 100 + id,
    name: "Box {id}",
    length: depth * mm,
    width: width * mm,
    height: 10 * mm,
  }

  :group(Group { id, things: [thing], appetite })
}

pub fn beside(left: Layout, right: Layout) -> Layout { :split(:x, left, right) }
pub fn behind(back: Layout, front: Layout) -> Layout { :split(:y, back, front) }

type SmallSide = Int where 1 <= it <= 90

// One step in building a generated layout.
pub data Addition { width: SmallSide, depth: SmallSide, appetite: Appetite, spot: u8 }

pub fn built_from(additions: [Addition]) -> Layout {
  var layout = box(0, 30, 30)
  for i, addition in additions[..min(additions.size, 12)] {
    spots = layout.spots()
    group = box(i + 1, addition.width, addition.depth, appetite: addition.appetite).groups()[0]
    layout = layout.with_group(group, spots[Int(addition.spot) % spots.size])
  }

  layout
}
