// The measurements of the drawer, of its dividers, and of the boards that they're cut from.
import ../rules/design {
  drawer_heights, drawer_sides, finger_rooms, liners, strip_heights, thicknesses,
}
import ../rules/stock { board_lengths, board_widths, kerfs, margins }
import ../rules/units { Unit }
import ../state { change }
import ./length_field { LengthField }

pub view DrawerForm() {
  live drawer = state.design.drawer

  <section>
    <header>
      <h2>"Your drawer"</h2>
      <div class="segmented" role="group" aria-label="Units">
        for unit in Unit.all {
          <button
            class="small"
            aria-label={unit.label}
            aria-pressed={state.unit == unit}
            on.click={change(it => it.unit = unit)}
          >
            {unit.symbol}
          </button>
        }
      </div>
    </header>
    <div class="fields pairs">
      <LengthField
        label="Width"
        full_label="Drawer width"
        length={@drawer.width}
        limits={drawer_sides}
        on.change={change(it => it.drawer.width = value)}
      />
      <LengthField
        label="Depth"
        full_label="Drawer depth"
        length={@drawer.depth}
        limits={drawer_sides}
        on.change={change(it => it.drawer.depth = value)}
      />
      <LengthField
        label="Height"
        full_label="Drawer height"
        length={@drawer.height}
        limits={drawer_heights}
        on.change={change(it => it.drawer.height = value)}
      />
      <LengthField
        label="Liner"
        full_label="Liner"
        length={@drawer.liner}
        limits={liners}
        on.change={change(it => it.drawer.liner = value)}
      />
    </div>
    <small>
      "Measure inside. The height is from the bare floor to whatever the drawer slides under."
    </small>
  </section>
}

pub view DividerForm() {
  live dividers = state.design.dividers

  <section>
    <h2>"Dividers"</h2>
    <div class="fields">
      <LengthField
        label="Thickness"
        full_label="Board thickness"
        length={@dividers.thickness}
        limits={thicknesses}
        on.change={change(it => it.dividers.thickness = value)}
      />
      <LengthField
        label="Height"
        full_label="Divider height"
        length={@dividers.height}
        limits={strip_heights}
        on.change={change(it => it.dividers.height = value)}
      />
      <LengthField
        label="Finger room"
        full_label="Finger room"
        length={state.design.finger_room}
        limits={finger_rooms}
        on.change={change(it => it.finger_room = value)}
      />
    </div>
    if state.plan.strip_height < @dividers.height {
      <small class="warning">
        "They're cut down to {state.unit.show(state.plan.strip_height)}, so that the drawer closes."
      </small>
    }
    <label>
      <input
        type="checkbox"
        role="switch"
        checked={@dividers.has_frame}
        on.change={change(it => it.dividers.has_frame = checked)}
      />
      "Frame round the outside"
    </label>
  </section>
}

pub view StockForm() {
  live stock = state.design.stock

  <section>
    <label>
      <input
        type="checkbox"
        role="switch"
        checked={@stock.is_used}
        on.change={change(it => it.stock.is_used = checked)}
      />
      "Lay out on boards"
    </label>
    if @stock.is_used {
      <div class="fields pairs">
        <LengthField
          label="Board length"
          full_label="Board length"
          length={@stock.length}
          limits={board_lengths}
          on.change={change(it => it.stock.length = value)}
        />
        <LengthField
          label="Board width"
          full_label="Board width"
          length={@stock.width}
          limits={board_widths}
          on.change={change(it => it.stock.width = value)}
        />
        <LengthField
          label="Margin"
          full_label="Margin"
          length={@stock.margin}
          limits={margins}
          on.change={change(it => it.stock.margin = value)}
        />
        <LengthField
          label="Kerf"
          full_label="Kerf"
          length={@stock.kerf}
          limits={kerfs}
          inch_decimals={3}
          on.change={change(it => it.stock.kerf = value)}
        />
      </div>
      <small>
        "The length runs with the grain. The margin is left unused along every edge, and the kerf is the width that a cut takes away."
      </small>
    }
  </section>
}
