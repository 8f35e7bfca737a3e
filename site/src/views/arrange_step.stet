// The first step, where things are measured and put in their places.
import icons { Icon }
import ../arranging
import ../carrying
import ../state
import ./carried { CarriedCard }
import ./drawer { DrawerFromAbove }
import ./inspector { Inspector }
import ./settings { DividerForm, DrawerForm }
import ./shelf { ThingShelf }
import ./warnings { Warnings }

pub view ArrangeStep() {
  // A finger that has lifted something mustn't scroll the page too.
  <div class="arrange" on.touchmove={if carrying.cargo is not none { event.prevent_default() }}>
    <aside class="panel" aria-label="Measurements and things">
      <DrawerForm/><DividerForm/><ThingShelf/>
    </aside>
    <div class="bench">
      <Warnings/>
      <div class="bench-top"><DrawerFromAbove/></div>
      <footer>
        <small class="muted">
          "Drag a thing onto another to group them, or to an edge to give it its own compartment."
        </small>
        <button
          disabled={state.design.layout is none}
          aria-busy={arranging.arrange_for_me.running}
          on.click={arranging.arrange_for_me()}
        >
          <Icon name={icons.wand_sparkles}/>
          "Arrange for me"
        </button>
      </footer>
    </div>
    <Inspector/>
    <CarriedCard/>
  </div>
}
