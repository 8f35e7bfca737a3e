// The list of compartments, or all about the one that's selected.
import icons { Icon }
import ../arranging
import ../rules/group { Appetite, most_rows }
import ../rules/partition { Compartment }
import ../state
import ./count_field { CountField }
import ./move_menu { MoveMenu }
import ./thing_form { ThingForm }

pub view Inspector() {
  <aside class="panel" aria-label="Compartments" tabindex="-1">
    if arranging.selected is some(compartment) {
      <CompartmentDetails key={compartment.group.id} compartment={compartment}/>
    } else {
      <CompartmentList/>
    }
  </aside>
}

view CompartmentList() {
  <section>
    <h2>"Compartments"</h2>
    if state.plan.compartments.is_empty() {
      <small>"Each will be listed here, with its size between the dividers."</small>
    } else {
      <small>"Width × depth, between the dividers. Choose one to measure what's in it."</small>
      <ol class="compartments">
        for i, compartment in state.plan.compartments key compartment.group.id {
          <li>
            <button
              class="plain"
              aria-label="Edit {compartment.group.title()}"
              on.click={arranging.select(compartment.group.id)}
            >
              <b>"{i + 1}"</b>
              <span>{compartment.group.title()}</span>
              <small>{state.unit.show_extent(compartment.area.size())}</small>
            </button>
          </li>
        }
      </ol>
    }
  </section>
}

view CompartmentDetails(compartment: Compartment) {
  live group = compartment.group

  <section>
    <header>
      <h2>{@group.title()}</h2>
      <button class="small" on.click={arranging.select(none)}>"Done"</button>
    </header>
    <dl class="sizes">
      <div><dt>"Compartment"</dt><dd>{state.unit.show_extent(compartment.area.size())}</dd></div>
      <div>
        <dt>"Least it needs"</dt>
        <dd>{state.unit.show_extent(@group.need(state.design.finger_room))}</dd>
      </div>
    </dl>
    <div class="actions">
      <button on.click={arranging.turn(@group.id)}><Icon name={icons.rotate_ccw}/>"Turn"</button>
      <MoveMenu cargo={:group(@group.id)} home={@group} name="Move compartment">
        <Icon name={icons.move}/>"Move"
      </MoveMenu>
      <button aria-label="Remove compartment" on.click={arranging.remove_group(@group.id)}>
        <Icon name={icons.trash}/>"Remove"
      </button>
    </div>
    <label class="setting">
      "Rows"
      <CountField
        label="Rows"
        count={@group.rows}
        most={most_rows}
        on.change={arranging.change_group(@group.id, it => it.rows = value)}
      />
    </label>
    <div class="setting">
      "Spare space"
      <div class="segmented" role="group" aria-label="Spare space">
        for appetite in Appetite.all {
          <button
            class="small"
            aria-pressed={@group.appetite == appetite}
            on.click={arranging.change_group(@group.id, it => it.appetite = appetite)}
          >
            {appetite.label}
          </button>
        }
      </div>
    </div>
    <label class="setting">
      "Label"
      <input
        placeholder="Optional"
        maxlength="40"
        value={@group.name}
        on.change={arranging.change_group(@group.id, it => it.name = value.trim())}
      />
    </label>
  </section>
  for thing in @group.things { <ThingForm thing={thing} home={@group}/> }
}
