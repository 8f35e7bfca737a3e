// All that the drawer's owner has measured and chosen. This is what's saved, and the plan is worked
// out from it afresh after each change.
import json { Json }
import ./geometry { Extent, Span }
import ./group { Group }
import ./layout { Layout, groups_in }
import ./partition { Spacing }
import ./stock { StockBoard }
import ./thing { Thing, safe_headroom }
import ./units { Unit, mm }

pub const drawer_sides = Span { from: 50 * mm, to: 1500 * mm }
pub const drawer_heights = Span { from: 15 * mm, to: 600 * mm }
pub const liners = Span { from: 0, to: 10 * mm }
pub const thicknesses = Span { from: mm / 2, to: 20 * mm }
pub const finger_rooms = Span { from: 0, to: 50 * mm }

// The tallest strip's template just fits on a sheet of paper.
pub const strip_heights = Span { from: 10 * mm, to: 150 * mm }

pub type DrawerSide = Int where drawer_sides.from <= it <= drawer_sides.to
pub type DrawerHeight = Int where drawer_heights.from <= it <= drawer_heights.to
pub type Liner = Int where liners.from <= it <= liners.to
pub type Thickness = Int where thicknesses.from <= it <= thicknesses.to
pub type FingerRoom = Int where finger_rooms.from <= it <= finger_rooms.to
pub type StripHeight = Int where strip_heights.from <= it <= strip_heights.to

// A layout is saved as nested JSON, and readers limit how deep that may be.
pub const most_compartments = 40

// The set and the liner are this much smaller than the drawer each way, or they wouldn't drop in.
pub const ease = mm

// These are inside measurements. The height is from the bare floor to whatever the drawer has to
// pass under.
pub data Drawer {
  width: DrawerSide = 400 * mm,
  depth: DrawerSide = 450 * mm,
  height: DrawerHeight = 70 * mm,
  // The thickness of what covers the floor, or 0 if it's bare.
  liner: Liner = 0,
}

// The room above the liner, which everything in the drawer stands on.
pub fn Drawer.clear_height(self) -> Size { @height - @liner }

// The size to cut the liner, if there is one.
pub fn Drawer.liner_size(self) -> Extent? {
  claim (result is none) == (@liner == 0)
  claim if result is some(size) {
    size.width + 1 * mm == @width and size.depth + 1 * mm == @depth
  }

  if @liner == 0 { none } else { Extent { width: @width - ease, depth: @depth - ease } }
}

// `play` is how much wider a slot is than the board, on each side.
pub table Fit | label: Str                    | play: Size {
  exact       | "Exact, for foam or card"     | 0
  easy        | "Easy, for wood or plastic"   | 1
  loose       | "Loose, for paint or varnish" | 2
}

// No fit widens a slot by more than 0.4 mm, so at least 4.6 mm of board is left between two.
claim every fit: Fit { 2 * fit.play <= 4 }

pub data DividerSettings {
  thickness: Thickness = 3 * mm,
  height: StripHeight = 50 * mm,
  fit: Fit = :easy,
  // A frame is four more strips round the outside, for the dividers' ends to lock into.
  has_frame: Bool = false,
}

pub data Design {
  unit: Unit = :millimeters,
  drawer: Drawer = Drawer {},
  dividers: DividerSettings = DividerSettings {},
  finger_room: FingerRoom = 6 * mm,
  layout: Layout? = none,
  stock: StockBoard = StockBoard {},
}

// Saved drawers have always called the dividers' settings "board".
pub Design is Json { dividers as "board" }

pub spec fn groups_of(design: Design) -> [Group] {
  if design.layout is some(layout) { groups_in(layout) } else { [] }
}

pub fn Design.groups(self) -> List<Group> {
  claim result == groups_of(self)

  if @layout is some(layout) { layout.groups() } else { [] }
}

pub fn Design.things(self) -> List<Thing> { @groups().flat_map(group => group.things) }

// Groups and things draw their ids from one series.
pub fn Design.ids(self) -> List<Int> {
  @groups().map(group => group.id) + @things().map(thing => thing.id)
}

pub fn Design.spacing(self) -> Spacing {
  Spacing { thickness: @dividers.thickness, finger_room: @finger_room }
}

pub fn Design.frame_thickness(self) -> Size {
  if @dividers.has_frame { @dividers.thickness } else { 0 }
}

pub fn Design.slot_width(self) -> Size { @dividers.thickness + 2 * @dividers.fit.play }

// The floor that's left for compartments and the dividers between them.
pub fn Design.floor(self) -> Extent {
  lost = ease + 2 * @frame_thickness()
  Extent { width: @drawer.width - lost, depth: @drawer.depth - lost }
}

// The strips are cut down if they would stop the drawer themselves.
pub fn Design.strip_height(self) -> Size {
  claim result == @dividers.height or result == @drawer.height - @drawer.liner - safe_headroom
  claim result <= @dividers.height and @drawer.liner + result + 3 * mm <= @drawer.height

  min(@dividers.height, @drawer.clear_height() - safe_headroom)
}
