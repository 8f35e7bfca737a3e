// Things to put in the drawer.
import icons { Icon }
import widgets/tabs
import ../arranging
import ../carrying
import ../rules/catalog { Kind, Shelf }
import ../rules/group { Group }
import ../rules/thing { Thing }
import ../rules/units { mm }
import ./pictures { Picture }

const empty_space = Group { id: 0 }

const unmeasured = Group {
  id: 0,
  things: [Thing { name: "New thing", length: 100 * mm, width: 40 * mm, height: 20 * mm }],
}

pub view ThingShelf() {
  var shelf = Shelf.kitchen

  <section>
    <h2>"Add things"</h2>
    <div class="own">
      <button on.click={add_own_thing()} on.pointerdown={carrying.press(:fresh(unmeasured), event)}>
        <Icon name={icons.ruler}/>
        "Your own thing"
      </button>
      <button
        on.click={arranging.add(empty_space)}
        on.pointerdown={carrying.press(:fresh(empty_space), event)}
      >
        <Icon name={icons.square_dashed}/>"Empty space"
      </button>
    </div>
    <tabs.Tabs
      id="shelves"
      aria-label="Kinds of thing"
      items={Shelf.all}
      selected={@shelf}
      on.select={@shelf = value}
    >
      view label(choice) { {choice.label} }
    </tabs.Tabs>
    <tabs.Panel id="shelves">
      <div class="tiles">
        for kind in Kind.all.filter(it => it.shelf == @shelf) { <Tile kind={kind}/> }
      </div>
    </tabs.Panel>
  </section>
}

// It has no real name or size yet, so its form is where to go next.
fn add_own_thing() {
  if not arranging.add(unmeasured) { return }
  thing = arranging.selected?.group.things.first() else return
  Window.focus("name-{thing.id}")
}

view Tile(kind: Kind) {
  <button
    class="plain tile"
    aria-label="Add {kind.label}"
    on.click={arranging.add(kind.group())}
    on.pointerdown={carrying.press(:fresh(kind.group()), event)}
  >
    <span class="swatch"><Thumbnail thing={kind.thing()}/></span>
    {kind.label}
  </button>
}

// A thing lying on its side, as large as fits in 72 by 30 pixels.
pub view Thumbnail(thing: Thing) {
  scale = min(72.0 / F64(thing.length), 30.0 / F64(thing.width))

  <span
    class="thumbnail"
    style.width="{F64(thing.length) * scale}px"
    style.height="{F64(thing.width) * scale}px"
  >
    <Picture shape={thing.shape} is_turned={true}/>
  </span>
}
