// What's wrong with the plan, and a way to mend each thing where there is one.
import icons { Icon }
import ../arranging
import ../rules/phrases { shortfall_in_words, strips_in_words }
import ../rules/plan { CloseShave, letter }
import ../rules/templates { Template }
import ../rules/thing { Thing }
import ../state

pub view Warnings() {
  live loose = state.plan.loose().map(letter)
  live sliding = state.plan.sliding().map(letter)
  live butted = state.plan.to_glue().map(letter)

  <div class="warnings" aria-live="polite">
    if state.is_unreadable {
      <Warning
        is_serious={true}
        text="The drawer that was kept in this browser can't be read, so this is an example. Changing it replaces that drawer."
      ></Warning>
    }
    for thing in state.plan.too_tall {
      <Warning is_serious={true} text={too_tall_in_words(thing)}>
        <RemedyButton thing={thing}/>
      </Warning>
    }
    if not state.plan.fits() {
      <Warning
        is_serious={true}
        text="This arrangement is {shortfall_in_words(state.plan.shortfall, state.unit)} for the drawer."
      >
        <button
          class="small"
          aria-busy={arranging.arrange_for_me.running}
          on.click={arranging.arrange_for_me()}
        >
          "Find one that fits"
        </button>
      </Warning>
    }
    if not state.board_layout.too_long.is_empty() {
      <Warning is_serious={true} text={too_long_in_words(state.board_layout.too_long)}></Warning>
    }
    if state.board_layout.is_too_narrow {
      <Warning is_serious={true} text={too_narrow_in_words()}></Warning>
    }
    for shave in state.plan.close_shaves key shave.thing.id {
      <Warning text={close_shave_in_words(shave)}>
        <RemedyButton thing={shave.thing}/>
      </Warning>
    }
    if state.plan.fits() and not @loose.is_empty() {
      <Warning text="Nothing holds {strips_in_words(@loose)} upright."><FrameButton/></Warning>
    }
    if state.plan.fits() and not @sliding.is_empty() {
      <Warning text="Only glue or a frame will stop {strips_in_words(@sliding)} from sliding off.">
        <FrameButton/>
      </Warning>
    }
    if state.plan.fits() and not @butted.is_empty() {
      <Warning text="There's no room for a slot at one end of {strips_in_words(@butted)}, so that needs glue."></Warning>
    }
  </div>
}

view Warning(text: Str, is_serious: Bool = false, children: view()) {
  <div class="alert" class.danger={is_serious} class.warning={not is_serious}>
    <Icon name={icons.triangle_alert}/>
    <p>{text}</p>
    children()
  </div>
}

view FrameButton() {
  <button class="small" on.click={state.change(it => it.dividers.has_frame = true)}>
    "Add a frame"
  </button>
}

view RemedyButton(thing: Thing) {
  remedy = thing.remedy(state.design.drawer.clear_height()) else return

  // With the key, a press on one remedy can't end as a click on the other.
  <button
    key={remedy}
    class="small"
    on.click={arranging.change_thing(thing.id, it => it = it.remedied(remedy))}
  >
    match remedy {
      :unstack => "Spread them out"
      :lay_on_side => "Lay it on its side"
    }
  </button>
}

fn too_tall_in_words(thing: Thing) -> Text {
  (height, limit) = (thing.pile_height(), state.design.drawer.clear_height())
  "Too tall: {thing.name}, at {state.unit.show_against(height, limit)}. "
    + "The drawer won't close over more than {state.unit.show_against(limit, height)}."
}

fn close_shave_in_words(shave: CloseShave) -> Text {
  spare = state.unit.show_gap(shave.spare_height)
  "A close shave: {shave.thing.name}, with {spare} to spare overhead."
}

fn too_long_in_words(strips: [Template]) -> Text {
  shortest = strips.map(strip => strip.length).min() else panic("there's a strip to warn of")
  room = state.unit.show_against(state.design.stock.room_along(), shortest)
  named = strips_in_words(strips.map(strip => strip.letter))
  "The board has room for {room}, so {named} {if strips.size == 1 { "is" } else { "are" }} too long."
}

fn too_narrow_in_words() -> Text {
  (room, height) = (state.design.stock.room_across(), state.plan.strip_height)
  "The board has room for {state.unit.show_against(room, height)} across, "
    + "and the strips are {state.unit.show_against(height, room)} high."
}
