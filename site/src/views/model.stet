// The set as it's put together, in a drawer whose near walls are cut away.
import ../rules/geometry { Rect, Span }
import ../rules/plan { letter }
import ../rules/scene { blocks_of, faces_of, projected, x_across, x_down, y_across, y_down, z_down }
import ../rules/units { mm }
import ../state
import ./pictures { Picture }

const wall = 10 * mm

// The first `placed` strips are in, and the next one hangs above its place.
pub view Model(placed: Int) {
  live lift =
    state.plan.strip_height + max(state.plan.strip_height, state.plan.bounds.x.length() / 8)
  live blocks = blocks_of(state.plan)
  live outer = state.plan.bounds.grown(2 * wall)
  live left = projected(@outer.x.from, @outer.y.to, 0).0
  live top = projected(
    @outer.x.from,
    @outer.y.from,
    max(@lift + state.plan.strip_height, state.design.drawer.height),
  ).1
  live width = projected(@outer.x.to, @outer.y.from, 0).0 - @left
  live height = projected(@outer.x.to, @outer.y.to, -wall).1 - @top

  <svg
    class="model"
    role="img"
    aria-label="The dividers, with {placed} of {state.plan.slotted_strips.size} strips in"
    viewBox="{@left} {@top} {@width} {@height}"
    style.--lift="{F64(@lift) * z_down}px"
  >
    <Carcass/>
    if placed == state.plan.slotted_strips.size { <ThingsOnTheFloor/> }
    if state.plan.slotted_strips.get(placed) is some(slotted) {
      <polygon class="shadow" points={faces_of(slotted.strip.area, Span { from: 0, to: 0 }).top}/>
    }
    for i, block in @blocks key i {
      <g
        class="block"
        class.next={block.strip == placed}
        class.waiting={block.strip > placed}
        data-strip={letter(block.strip)}
      >
        <Solid area={block.area} z={block.z}/>
      </g>
    }
  </svg>
}

view Solid(area: Rect, z: Span) {
  faces = faces_of(area, z)

  <polygon class="front" points={faces.front}/>
  <polygon class="right" points={faces.right}/>
  <polygon class="top" points={faces.top}/>
}

view Carcass() {
  floor = state.plan.bounds
  z = Span { from: -wall, to: state.design.drawer.height }

  <g class="carcass">
    <Solid
      area={Rect { x: Span { ..floor.x, from: -wall }, y: Span { from: -wall, to: 0 } }}
      z={z}
    />
    <Solid area={Rect { x: Span { from: -wall, to: 0 }, y: floor.y }} z={z}/>
    <g class="lining"><Solid area={floor} z={Span { ..z, to: 0 }}/></g>
  </g>
}

view ThingsOnTheFloor() {
  <g class="things" transform="matrix({x_across} {x_down} {y_across} {y_down} 0 0)">
    for compartment in state.plan.compartments key compartment.group.id {
      for i, pile in compartment.group.piles_in(compartment.area) key i {
        area = pile.area
        <svg x={area.x.from} y={area.y.from} width={area.x.length()} height={area.y.length()}>
          <Picture shape={pile.thing.shape} is_turned={compartment.group.is_turned}/>
        </svg>
      }
    }
  </g>
}
