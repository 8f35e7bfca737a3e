// The first step, where things are measured and put in their places.
import icons { Icon }
import ../arranging
import ../state
import ./drawer { DrawerFromAbove }
import ./inspector { Inspector }
import ./settings { DividerSettings, DrawerSettings }
import ./shelf { ThingShelf }
import ./warnings { Warnings }

pub view ArrangeStep() {
  <div class="arrange">
    <aside class="panel" aria-label="Measurements and things">
      <DrawerSettings/><DividerSettings/><ThingShelf/>
    </aside>
    <div class="bench">
      <Warnings/>
      <div class="bench-top"><DrawerFromAbove/></div>
      <footer>
        <button
          disabled={state.design.layout is none}
          aria-busy={arranging.arrange_for_me.running}
          on.click={arranging.arrange_for_me()}
        >
          <Icon name={icons.wand_sparkles}/>
          "Arrange for me"
        </button>
      </footer>
    </div>
    <Inspector/>
  </div>
}
