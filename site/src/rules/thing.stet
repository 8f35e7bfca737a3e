// An object that belongs in the drawer, or several that are alike, and whether the drawer will
// close over it.
import json { Json }
import ./geometry { Span }
import ./units { mm }

pub const measures = Span { from: 1, to: 1500 * mm }
pub const most_alike = 24

// A drawer sags, and a ruler is never exact, so less room than this is worth a warning.
pub const safe_headroom = 3 * mm

pub type Measure = Int where measures.from <= it <= measures.to
pub type Count = Int where 1 <= it <= most_alike, "There can be from 1 to 24."

// Which picture stands for a thing. It has no effect on the plan.
pub type Shape =
  | box
  | fork
  | knife
  | spoon
  | kitchen_knife
  | spatula
  | whisk
  | peeler
  | rolling_pin
  | pen
  | pencil
  | marker
  | ruler
  | scissors
  | tape
  | eraser
  | notes
  | stapler
  | screwdriver
  | pliers
  | battery
  | jar

pub data Thing {
  key id: Int = 0,
  name: Text,
  shape: Shape = :box,
  length: Measure,
  width: Measure,
  height: Measure,
  count: Count = 1,
  is_stacked: Bool = false,
  // What each further one adds to a stack, if that's less than its height, as with spoons that
  // nest.
  nesting_rise: Measure? = none,
}

pub Thing is Json

pub fn Thing.pile_count(self) -> Int {
  if @is_stacked { 1 } else { @count }
}

pub fn Thing.rise(self) -> Int { @nesting_rise else @height }

// Things that don't nest go on adding their whole height, even if that's changed later.
pub fn Thing.set_rise(edit self, rise: Measure) {
  @nesting_rise = if rise == @height { none } else { rise }
}

pub fn Thing.pile_height(self) -> Int {
  claim result >= @height
  claim if not @is_stacked { result == @height }
  claim if @is_stacked and @nesting_rise is none { result == @count * @height }
  claim if @is_stacked and @nesting_rise is some(rise) { result + rise == @height + @count * rise }

  if @is_stacked { @height + (@count - 1) * @rise() } else { @height }
}

pub type Headroom = clear | tight | too_tall

// `clear_height` is measured from what the thing lies on. This is negative if it's too tall.
pub fn Thing.spare_height(self, clear_height: Int) -> Int { clear_height - @pile_height() }

pub fn Thing.headroom(self, clear_height: Int) -> Headroom {
  claim (result == :too_tall) == (@pile_height() > clear_height)

  // Less than 3 mm over a thing or a stack gets a warning.
  claim (result == :clear) == (@pile_height() + 3 * mm <= clear_height)

  // However it's stacked, nothing is called clear unless the drawer passes well over it.
  claim if result == :clear { @height + safe_headroom <= clear_height }

  spare = @spare_height(clear_height)
  if spare < 0 { :too_tall } else if spare < safe_headroom { :tight } else { :clear }
}

// A way to make a thing lower.
pub type Remedy = unstack | lay_on_side

pub fn Thing.remedied(self, remedy: Remedy) -> Thing {
  // It's the same thing another way up. If it shrank, its compartment wouldn't hold it.
  claim (result.id, result.count, result.length) == (@id, @count, @length)
  claim min(result.width, result.height) == min(@width, @height)
  claim max(result.width, result.height) == max(@width, @height)

  match remedy {
    :unstack => Thing { ..self, is_stacked: false }
    :lay_on_side => Thing {
      ..self,
      width: @height,
      height: @width,
      is_stacked: false,
      nesting_rise: none,
    }
  }
}

// A change that would let the drawer close, if there is one.
pub fn Thing.remedy(self, clear_height: Int) -> Remedy? {
  claim if result is some(remedy) { @remedied(remedy).headroom(clear_height) == :clear }

  if @headroom(clear_height) == :clear { return none }
  if @remedied(:unstack).headroom(clear_height) == :clear { return :unstack }
  if @remedied(:lay_on_side).headroom(clear_height) == :clear { return :lay_on_side }
  none
}
