// Common things at typical sizes, to start from, and some drawers that are made of them.
import ./design { Design, DividerSettings, Drawer }
import ./group { Group }
import ./layout { Layout }
import ./thing { Shape, Thing }
import ./units { mm }

pub table Shelf | label: Str {
  kitchen       | "Kitchen"
  desk          | "Desk"
  workshop      | "Workshop"
}

// Sizes are in millimeters. Several that have a `rise` come stacked, and each adds that much.
pub table Kind | shelf: Shelf | label: Str | shape: Shape | length: Int | width: Int | height: Int
    | count: Int | rise: Int? {
  forks         | :kitchen  | "Forks"         | :fork          | 200 | 26  | 20 | 8 | 4
  knives        | :kitchen  | "Knives"        | :knife         | 220 | 20  | 7  | 6 | 7
  spoons        | :kitchen  | "Spoons"        | :spoon         | 195 | 42  | 22 | 8 | 4
  teaspoons     | :kitchen  | "Teaspoons"     | :spoon         | 135 | 30  | 15 | 8 | 3
  kitchen_knife | :kitchen  | "Chef's knife"  | :kitchen_knife | 330 | 48  | 22 | 1 | none
  spatula       | :kitchen  | "Spatula"       | :spatula       | 310 | 70  | 35 | 1 | none
  whisk         | :kitchen  | "Whisk"         | :whisk         | 270 | 62  | 62 | 1 | none
  ladle         | :kitchen  | "Ladle"         | :spoon         | 300 | 85  | 80 | 1 | none
  peeler        | :kitchen  | "Peeler"        | :peeler        | 120 | 60  | 15 | 1 | none
  rolling_pin   | :kitchen  | "Rolling pin"   | :rolling_pin   | 380 | 50  | 50 | 1 | none
  spice_jars    | :kitchen  | "Spice jars"    | :jar           | 105 | 45  | 45 | 2 | none
  pens          | :desk     | "Pens"          | :pen           | 145 | 11  | 11 | 4 | none
  pencils       | :desk     | "Pencils"       | :pencil        | 180 | 8   | 8  | 5 | none
  markers       | :desk     | "Markers"       | :marker        | 125 | 18  | 18 | 3 | none
  ruler         | :desk     | "Ruler"         | :ruler         | 310 | 32  | 3  | 1 | none
  scissors      | :desk     | "Scissors"      | :scissors      | 200 | 75  | 12 | 1 | none
  tape          | :desk     | "Tape"          | :tape          | 65  | 65  | 19 | 2 | 19
  eraser        | :desk     | "Eraser"        | :eraser        | 60  | 22  | 12 | 1 | none
  notes         | :desk     | "Sticky notes"  | :notes         | 76  | 76  | 10 | 3 | 10
  stapler       | :desk     | "Stapler"       | :stapler       | 150 | 38  | 52 | 1 | none
  screwdrivers  | :workshop | "Screwdrivers"  | :screwdriver   | 210 | 28  | 28 | 3 | none
  drivers       | :workshop | "Small drivers" | :screwdriver   | 130 | 14  | 14 | 4 | none
  pliers        | :workshop | "Pliers"        | :pliers        | 180 | 55  | 20 | 1 | none
  batteries     | :workshop | "AA batteries"  | :battery       | 51  | 15  | 15 | 6 | none
  duct_tape     | :workshop | "Duct tape"     | :tape          | 115 | 115 | 48 | 1 | none
  screws        | :workshop | "Box of screws" | :box           | 90  | 60  | 40 | 1 | none
}

pub fn Kind.thing(self) -> Thing {
  Thing {
    name: @label,
    shape: @shape,
    length: @length * mm,
    width: @width * mm,
    height: @height * mm,
    count: @count,
    is_stacked: @rise is not none,
    nesting_rise: if @rise is some(rise) and rise < @height { rise * mm } else { none },
  }
}

pub fn Kind.group(self) -> Group { Group { id: 0, things: [@thing()] } }

pub table Example | label: Str {
  kitchen         | "Kitchen drawer"
  desk            | "Desk drawer"
  workshop        | "Workshop drawer"
}

pub fn Example.design(self) -> Design {
  match self {
    :kitchen => Design {
      drawer: Drawer { width: 560 * mm, depth: 480 * mm, height: 75 * mm },
      dividers: DividerSettings { has_frame: true },
      layout: column([
        of([:rolling_pin], is_turned: true),
        row([
          column([of([:teaspoons]), of([:forks])]),
          column([of([:peeler]), of([:knives])]),
          column([of([:spice_jars]), of([:spoons])]),
          of([:kitchen_knife]),
          of([:whisk, :spatula]),
        ]),
      ]),
    }
    :desk => Design {
      drawer: Drawer { width: 380 * mm, depth: 380 * mm, height: 60 * mm },
      dividers: DividerSettings { height: 40 * mm, has_frame: true },
      layout: column([
        of([:ruler], is_turned: true),
        row([
          column([of([:notes]), of([:pens, :pencils])]),
          column([of([:tape]), of([:scissors])]),
          column([of([:eraser], is_turned: true), of([:markers, :stapler])]),
        ]),
      ]),
    }
    :workshop => Design {
      drawer: Drawer { width: 450 * mm, depth: 400 * mm, height: 65 * mm },
      dividers: DividerSettings { thickness: 6 * mm, height: 45 * mm },
      layout: row([
        column([of([:duct_tape]), of([:screwdrivers])]),
        column([of([:screws]), of([:pliers])]),
        column([of([:batteries]), of([:drivers])]),
      ]),
    }
  }
}

// A drawer with no compartments, or one that's just as an example comes, can go without a question.
pub fn holds_her_work(design: Design) -> Bool {
  design.layout is not none
    and not Example.all.any(example => design == Design { ..example.design(), unit: design.unit })
}

// No example has a kind twice, so the ids can come from the kinds.
fn of(kinds: [Kind], is_turned: Bool = false) -> Layout {
  things = kinds.map(kind => Thing { ..kind.thing(), id: 2 * Int(kind) + 2 })
  :group(Group { id: things[0].id - 1, things, is_turned })
}

fn row(layouts: [Layout]) -> Layout {
  if layouts.size == 1 { layouts[0] } else { :split(:x, layouts[0], row(layouts[1..])) }
}

fn column(layouts: [Layout]) -> Layout {
  if layouts.size == 1 { layouts[0] } else { :split(:y, layouts[0], column(layouts[1..])) }
}
