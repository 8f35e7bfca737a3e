// The last step: putting the strips together, one at a time.
import icons { Icon }
import ../rules/joints { JointKind, joint_kind }
import ../rules/phrases { listed }
import ../rules/plan { GluedJoint, Plan, letter }
import ../state
import ./key_map { KeyMap }
import ./model { Model }
import ./nothing_to_make { NothingToMake }
import ./warnings { Warnings }

pub view AssembleStep() {
  if state.templates.is_empty() {
    <div class="bench papers"><Warnings/><NothingToMake/></div>
  } else {
    // A different set of strips is begun from the start.
    <Assembly key={state.plan.slotted_strips}/>
  }
}

view Assembly() {
  var placed = 0
  var is_playing = false
  live count = state.plan.slotted_strips.size

  task play {
    run while @is_playing

    while @placed < @count {
      await sleep(400ms)
      @placed += 1
      await sleep(900ms)
    }

    @is_playing = false
  }

  fn go_to(step: Int) { (@placed, @is_playing) = (step, false) }

  fn toggle_playing() {
    if @placed == @count and not @is_playing { @placed = 0 }
    @is_playing = not @is_playing
  }

  <div class="making">
    <aside class="panel" aria-label="Instructions">
      <section class="map"><KeyMap current={@placed}/></section>
      <section class="instructions">
        <h2>"In this order"</h2>
        <ol>
          for i, _ in state.plan.slotted_strips key i {
            <li class.done={i < @placed}>
              <button
                class="plain"
                aria-current={if i == @placed { "step" } else { "false" }}
                on.click={go_to(i)}
              >
                <b>{letter(i)}</b>
                <span>{instruction(state.plan, i)}</span>
              </button>
            </li>
          }
        </ol>
        <small>
          "Turn each strip so that its template's left end is at the left or the back. A dab of glue where one ends in another makes the set permanent."
        </small>
      </section>
    </aside>
    <div class="bench">
      <Warnings/>
      <div class="bench-top screen-only"><Model placed={@placed}/></div>
      <p class="caption screen-only" role="status">
        if state.plan.slotted_strips.get(@placed) is some(slotted) {
          <b>"Strip {letter(@placed)}, {state.unit.show(slotted.strip.length())}. "</b>
          {instruction(state.plan, @placed)}
        } else {
          <b>"That's all of them. "</b>
          "Everything has its place."
        }
      </p>
      <footer class="screen-only">
        <button disabled={@placed == 0} on.click={go_to(@placed - 1)}>
          <Icon name={icons.chevron_left}/>"Back"
        </button>
        <button on.click={toggle_playing()}>
          if @is_playing {
            <Icon name={icons.pause}/>"Pause"
          } else {
            <Icon name={icons.play}/>"Play"
          }
        </button>
        <button class="primary" disabled={@placed == @count} on.click={go_to(@placed + 1)}>
          "Next"<Icon name={icons.chevron_right}/>
        </button>
      </footer>
    </div>
  </div>
}

table joint_words(kind: JointKind) -> Str {
  :crossing => "crosses"
  :tee      => "meets"
  :corner   => "makes a corner with"
}

// A strip's slots from below are the joints that it makes as it goes in.
fn instruction(plan: Plan, step: Int) -> Text {
  slotted = plan.slotted_strips[step]
  var joins = List<Text>()
  for kind in JointKind.all {
    partners = slotted.slots
      .filter(
        slot => slot.opens == :bottom
          and joint_kind(slotted.strip, plan.slotted_strips[slot.partner].strip) == kind
      )
      .map(slot => letter(slot.partner))
    if not partners.is_empty() { joins.push("{joint_words(kind)} {listed(partners)}") }
  }

  way = if slotted.strip.runs == :x { "left to right" } else { "back to front" }
  glue = plan.glued_at(step).map(joint => " {glue_in_words(plan, joint)}").join("")
  if not joins.is_empty() {
    return "It runs {way}. Lower it so that it {joins.join(", and ")}.{glue}"
  }

  "It runs {way}. Stand it in place{if slotted.slots.is_empty() { "" } else { ", slots up" }}.{glue}"
}

fn glue_in_words(plan: Plan, joint: GluedJoint) -> Text {
  end = if plan.slotted_strips[joint.strip].strip.runs == :x { "left" } else { "back" }
  "Glue the {end} end of {letter(joint.strip)} to {letter(joint.host)}."
}
