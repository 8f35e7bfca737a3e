// The measurements of one thing.
import icons { Icon }
import ../arranging { change_thing }
import ../rules/group { Group }
import ../rules/thing { Shape, Thing, measures, most_alike }
import ../state
import ./count_field { CountField }
import ./length_field { LengthField }
import ./move_menu { MoveMenu }

pub view ThingForm(thing: Thing, home: Group) {
  live id = thing.id

  fn rename(name: Str) {
    if not name.is_blank() { change_thing(@id, it => it.name = name.trim()) }
  }

  <section aria-label={thing.name}>
    <header>
      <input
        id="name-{@id}"
        class="name"
        aria-label="Name of {thing.name}"
        maxlength="40"
        value={thing.name}
        on.change={rename(value)}
      />
      if home.things.size > 1 {
        <MoveMenu cargo={:thing(@id)} home={home} name="Move {thing.name}" is_icon={true}>
          <Icon name={icons.move}/>
        </MoveMenu>
        <button
          class="ghost icon"
          aria-label="Remove {thing.name}"
          data-tip="Remove"
          on.click={arranging.remove_thing(@id)}
        >
          <Icon name={icons.trash}/>
        </button>
      }
    </header>
    <div class="fields">
      <LengthField
        label="Length"
        full_label="Length of {thing.name}"
        length={thing.length}
        limits={measures}
        on.change={change_thing(@id, it => it.length = value)}
      />
      <LengthField
        label="Width"
        full_label="Width of {thing.name}"
        length={thing.width}
        limits={measures}
        on.change={change_thing(@id, it => it.width = value)}
      />
      <LengthField
        label="Height"
        full_label="Height of {thing.name}"
        length={thing.height}
        limits={measures}
        on.change={change_thing(@id, it => it.height = value)}
      />
      <label>
        "How many"
        <CountField
          label="How many {thing.name}"
          count={thing.count}
          most={most_alike}
          on.change={change_thing(@id, it => it.count = value)}
        />
      </label>
      <ShapeChoice thing={thing}/>
    </div>
    if thing.count > 1 { <Stacking thing={thing}/> }
  </section>
}

view ShapeChoice(thing: Thing) {
  <label style.grid-column="span 2">
    "Looks like"
    <select
      aria-label="Picture of {thing.name}"
      value={thing.shape}
      on.change={change_thing(thing.id, it => it.shape = value)}
    >
      for shape in Shape.all {
        <option value={shape.name}>{shape.name.replace("_", " ")}</option>
      }
    </select>
  </label>
}

view Stacking(thing: Thing) {
  <label>
    <input
      type="checkbox"
      role="switch"
      aria-label="Stack {thing.name}"
      checked={thing.is_stacked}
      on.change={change_thing(thing.id, it => it.is_stacked = checked)}
    />
    "Stacked"
  </label>
  if thing.is_stacked {
    <div class="fields">
      <LengthField
        label="Each adds"
        full_label="Rise of {thing.name}"
        length={thing.rise()}
        limits={measures}
        on.change={change_thing(thing.id, it => it.set_rise(value))}
      />
      <small class="stack-height" style.grid-column="span 2">
        "The stack is {state.unit.show(thing.pile_height())} tall."
      </small>
    </div>
  }
}
