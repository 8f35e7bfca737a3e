// The drawer as seen from above, with everything in it to scale.
import ../arranging
import ../carrying
import ../rules/geometry { Extent, Rect, Span }
import ../rules/group { Pile }
import ../rules/design { ease }
import ../rules/partition { Compartment }
import ../state
import ./pictures { Picture }

pub view DrawerFromAbove() {
  live bounds = state.plan.bounds
  live inside = Rect.at(0, 0, Extent {
    width: state.design.drawer.width - ease,
    depth: state.design.drawer.depth - ease,
  })

  <div class="stage" style.--ratio={F64(@bounds.x.length()) / F64(@bounds.y.length())}>
    <div id="floor" role="group" aria-label="The drawer from above">
      <FloorBox class="carcass" area={@inside}><span class="drawer-front"></span></FloorBox>
      for i, compartment in state.plan.compartments key compartment.group.id {
        <CompartmentFloor number={i + 1} compartment={compartment}/>
      }
      for lying in lying_piles(state.plan.compartments) key (lying.pile.thing.id, lying.nth) {
        <ThingInPlace pile={lying.pile} group_id={lying.group_id} is_turned={lying.is_turned}/>
      }
      if state.plan.compartments.is_empty() {
        <p class="vacant">
          <b>"An empty drawer"</b>"Add things, and compartments will grow round them."
        </p>
      }
      <StripsFromAbove/>
      <Overflow inside={@inside}/>
      if carrying.aim is some(aim) and carrying.outcome != state.design {
        <FloorBox class="landing" area={aim.area}></FloorBox>
      }
    </div>
  </div>
}

// A box that covers this area of the floor.
pub view FloorBox(area: Rect, children: view(), ...div) {
  live size = state.plan.bounds.size()

  <div
    data-floor-box
    role="presentation"
    style.left="{percent(area.x.from, @size.width)}%"
    style.top="{percent(area.y.from, @size.depth)}%"
    style.width="{percent(area.x.length(), @size.width)}%"
    style.height="{percent(area.y.length(), @size.depth)}%"
    ...
  >
    children()
  </div>
}

fn percent(length: Int, whole: Int) -> F64 { F64(length) * 100.0 / F64(whole) }

view CompartmentFloor(number: Int, compartment: Compartment) {
  <FloorBox
    class="compartment"
    class.selected={arranging.selected?.group.id == compartment.group.id}
    area={compartment.area}
    on.click={arranging.select(compartment.group.id)}
    on.pointerdown={carrying.press(:group(compartment.group.id), event)}
  >
    <span class="tag"><b>"{number}"</b><span>{compartment.group.title()}</span></span>
  </FloorBox>
}

// `nth` tells alike things apart, so that each slides to its own new place.
data Lying { pile: Pile, nth: Int, group_id: Int, is_turned: Bool }

fn lying_piles(compartments: [Compartment]) -> List<Lying> {
  var all = List<Lying>(), seen = Map<Int, Int>()
  for compartment in compartments {
    for pile in compartment.group.piles_in(compartment.area) {
      edit nth = seen.get_or_insert(pile.thing.id, 0)
      nth += 1
      all.push(Lying {
        pile,
        nth,
        group_id: compartment.group.id,
        is_turned: compartment.group.is_turned,
      })
    }
  }

  // An element that changes its place in the page loses its transition.
  all.sorted_by(lying => lying.pile.thing.id)
}

view ThingInPlace(pile: Pile, group_id: Int, is_turned: Bool) {
  live is_lifted = carrying.carried is some(group) and group.things.has(pile.thing)
  live is_too_tall = state.plan.too_tall.has(pile.thing)

  <FloorBox
    class="pile"
    class.too-tall={@is_too_tall}
    area={pile.area}
    data-thing={pile.thing.name}
    class.lifted={@is_lifted}
    on.click={arranging.select(group_id)}
    on.pointerdown={carrying.press(:thing(pile.thing.id), event)}
  >
    <Picture shape={pile.thing.shape} is_turned={is_turned}/>
    if @is_too_tall {
      <span class="note">"Too tall"</span>
    } else if pile.thing.is_stacked and pile.thing.count > 1 {
      <span class="note">"×{pile.thing.count}"</span>
    }
  </FloorBox>
}

// These are kept by direction and position, so that a strip slides sideways and never swings round.
view StripsFromAbove() {
  for runs in geometry.Axis.all {
    strips =
      state.plan.slotted_strips.map(slotted => slotted.strip).filter(strip => strip.runs == runs)
    for i, strip in strips.sorted_by(strip => strip.edge().from) key i {
      <FloorBox class="strip" area={strip.area}></FloorBox>
    }
  }
}

// Hatches whatever sticks out past the drawer's walls.
view Overflow(inside: Rect) {
  live bounds = state.plan.bounds

  if state.plan.shortfall.width > 0 {
    <FloorBox
      class="overflow"
      area={Rect { x: Span { from: inside.x.to, to: @bounds.x.to }, y: @bounds.y }}
    ></FloorBox>
  }
  if state.plan.shortfall.depth > 0 {
    <FloorBox
      class="overflow"
      area={Rect { x: inside.x, y: Span { from: inside.y.to, to: @bounds.y.to } }}
    ></FloorBox>
  }
}
