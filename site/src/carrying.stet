// What's being dragged, and where it would land. Nothing changes until it's dropped, so a drag
// that's interrupted leaves nothing to put right.
import page
import extra/sortable/dragging
import ./arranging
import ./rules/aiming { Aim, aim_at }
import ./rules/edits { Cargo }
import ./rules/geometry { Point }
import ./state

// How many pixels the pointer may miss a divider by.
const slack_pixels = 5.0

pub var cargo: Cargo? = none
pub var aim: Aim? = none

live drag = dragging.drag<Cargo>(
  on.lift: lift(value),
  on.follow: follow(),
  on.drop: drop(),
  on.cancel: let_go(),
)

pub live pointer = @drag.pointer
pub live carried = if @cargo is some(cargo) { edits.lifted(state.design, cargo)?.1 } else { none }

// The design as it would be after the drop.
pub live outcome = if @cargo is some(cargo) and @aim is some(aim) {
  edits.moved(state.design, cargo, aim.target)
} else {
  state.design
}

pub fn press(pressed: Cargo, event: PointerEvent) { @drag.begin(pressed, event.handle) }

fn lift(lifted: Cargo) {
  @cargo = lifted
  follow()
}

fn follow() {
  box = page.rect("#floor") else return
  scale = F64(state.plan.bounds.x.length()) / box.width
  point = Point { x: to_length(@pointer.x - box.x, scale), y: to_length(@pointer.y - box.y, scale) }
  @aim = aim_at(point, state.design.layout, state.plan, to_length(slack_pixels, scale))
}

fn to_length(pixels: F64, scale: F64) -> Int {
  (pixels * scale).to_int_clamped(-1_000_000_000, 1_000_000_000)
}

fn drop() {
  if @cargo is some(cargo) and @aim is some(aim) { arranging.move(cargo, aim.target) }
  let_go()
}

pub fn give_up() {
  @drag.stop()
  let_go()
}

fn let_go() { (@cargo, @aim) = (none, none) }
