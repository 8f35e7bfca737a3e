import icons { Icon }
import ./state
import ./views/drawer { DrawerFromAbove }

view Page() {
  <div class="app">
    <header class="top-bar">
      <h1><Icon name={icons.layout_dashboard}/><span>"Drawer Divider Maker"</span></h1>
    </header>
    <main class="arrange"><section class="bench"><DrawerFromAbove/></section></main>
  </div>
}
