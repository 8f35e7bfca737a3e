// The things that share one compartment, and how much floor they need.
import json { Json }
import ./geometry { Extent, Rect, are_apart }
import ./packing
import ./thing { Thing }
import ./units { mm }

// Nothing could be fished out of a narrower compartment than this.
pub const narrowest_compartment = 20 * mm

pub const most_rows = 24

pub type Rows = Int where 1 <= it <= most_rows

// How much of the drawer's spare space a compartment takes.
pub table Appetite | label: Str | weight: Int {
  snug             | "Snug"     | 0
  fair             | "Fair"     | 1
  roomy            | "Roomy"    | 3
}

pub data Group {
  key id: Int,
  // If this is blank, the group goes by the names of its things.
  name: Text = "",
  things: List<Thing> = [],
  // Things lie from back to front, unless they're turned.
  is_turned: Bool = false,
  appetite: Appetite = :fair,
  // How many times over the longest thing may lie end to end.
  rows: Rows = 1,
}

pub Group is Json

pub fn Group.title(self) -> Text {
  if not @name.is_blank() { return @name }
  match @things {
    [] => "Spare"
    [only] => only.name
    [first, second] => "{first.name} & {second.name}"
    [first, ..] => "{first.name} & {@things.size - 1} more"
  }
}

pub fn Group.turned(self) -> Group { Group { ..copy self, is_turned: not @is_turned } }

// One thing, or one stack of them, where it lies.
pub data Pile { thing: Thing, area: Rect }

// How many places on the floor these things take for `thing`: one for a stack, or else one each.
pub spec fn places_for(thing: Thing, things: [Thing]) -> Int {
  things.sum(other => if other != thing { 0 } else if other.is_stacked { 1 } else { other.count })
}

// The thing in each pile. The longest come first, since that packs best.
fn Group.piled_things(self) -> List<Thing> {
  claim every thing in @things { result.has(thing) }
  claim result.size == @things.sum(thing => thing.pile_count())
  claim every thing: Thing {
    result.count(other => other == thing) == places_for(thing, @things)
  }

  var things = List<Thing>()
  for thing in @things { things.grow_by(thing.pile_count(), thing) }
  things.sort_by(thing => -thing.length)
  things
}

fn Group.pack(self) -> packing.Packing {
  packing.pack(
    @piled_things().map(thing => Extent { width: thing.width, depth: thing.length }),
    @rows,
  )
}

// The smallest compartment that holds the group, with `finger_room` on every side.
pub fn Group.need(self, finger_room: Size) -> Extent {
  claim result.width >= narrowest_compartment and result.depth >= narrowest_compartment
  claim result.width >= 20 * mm and result.depth >= 20 * mm

  packed = @pack().size
  size = if @is_turned { packed.flipped() } else { packed }
  Extent {
    width: max(size.width + 2 * finger_room, narrowest_compartment),
    depth: max(size.depth + 2 * finger_room, narrowest_compartment),
  }
}

// Where the things lie, in the middle of this compartment.
pub fn Group.piles_in(self, compartment: Rect) -> List<Pile> {
  claim result.map(pile => pile.thing) == @piled_things()

  // Three forks and an eraser get floor for just that, and not for a fork and three erasers.
  claim every thing: Thing {
    result.count(pile => pile.thing == thing) == places_for(thing, @things)
  }

  claim every pile in result {
    size = Extent { width: pile.thing.width, depth: pile.thing.length }
    pile.area.size() == if @is_turned { size.flipped() } else { size }
  }

  // Things in a group are at least 2 mm apart.
  claim every i, pile in result {
    every earlier in 0..i { are_apart(pile.area, result[earlier].area, 2 * mm) }
  }

  // If the compartment is as large as `need` asks, fingers can get round every pile.
  claim every finger_room: Size {
    if compartment.can_hold(@need(finger_room)) {
      every pile in result { compartment.contains(pile.area.grown(finger_room)) }
    }
  }

  (things, packed) = (@piled_things(), @pack())
  size = if @is_turned { packed.size.flipped() } else { packed.size }
  left = compartment.x.from + (compartment.x.length() - size.width) / 2
  back = compartment.y.from + (compartment.y.length() - size.depth) / 2
  List.filled_by(things.size, i => {
    area = if @is_turned { packed.areas[i].flipped() } else { packed.areas[i] }
    Pile { thing: things[i], area: area.moved(left, back) }
  })
}
