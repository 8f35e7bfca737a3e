// The second step: the cut list, and the templates to print.
import browser
import icons { Icon }
import ../rules/design { Fit }
import ../rules/laser { KerfFault, kerf_faults }
import ../rules/laser_files { board_svg, single_svg }
import ../rules/sheets { sheets_for }
import ../state
import ./board_drawing { BoardDrawing }
import ./cut_list { CutList }
import ./key_map { KeyMap }
import ./nothing_to_make { NothingToMake }
import ./settings { DividerForm, StockForm }
import ./sheet { Sheet }
import ./warnings { Warnings }

pub view CutStep() {
  live has_strips = not state.templates.is_empty()

  <div class="making">
    <aside class="panel" aria-label="The board">
      <DividerForm/>
      <StockForm/>
      <section>
        <FitChoice/>
        <button class="primary" disabled={not @has_strips} on.click={Window.print()}>
          <Icon name={icons.printer}/>"Print the templates"
        </button>
        if not state.design.stock.is_used {
          <button
            disabled={not @has_strips}
            on.click={Files.download(File([single_svg(state.templates)], "dividers.svg"))}
          >
            <Icon name={icons.download}/>"SVG for a laser cutter"
          </button>
        } else if state.board_layout.board_count > 0 {
          <BoardDownloads/>
        }
        <small>
          "Measure the board itself, since it's seldom just what its label says, and try one joint on a scrap first."
        </small>
      </section>
      if @has_strips { <section class="map"><KeyMap/></section> }
    </aside>
    <div class="bench papers">
      <Warnings/>
      if @has_strips {
        <CutListWithTotals/>
        for board in 0..state.board_layout.board_count { <BoardDrawing board={board}/> }
        <Sheets/>
      } else {
        <NothingToMake/>
      }
    </div>
  </div>
}

view FitChoice() {
  <label>
    "Slots"
    <select
      value={state.design.dividers.fit}
      on.change={state.change(it => it.dividers.fit = value)}
    >
      for fit in Fit.all { <option value={fit.name}>{fit.label}</option> }
    </select>
  </label>
}

table fault_in_words(fault: KerfFault) -> Str {
  :fills_the_slots  => "For a laser, the kerf has to be under the slot width."
  :leaves_the_board => "For a laser, the kerf has to be at most twice the margin."
}

view BoardDownloads() {
  live faults = kerf_faults(state.design)

  fn download(board: Int) {
    svg = board_svg(state.board_layout.strips_on(board), state.design.stock)
    Files.download(File([svg], "board-{board + 1}.svg"))
  }

  <div class="downloads" role="group" aria-label="For a laser cutter">
    for fault in @faults {
      <small class="warning" role="status">{fault_in_words(fault)}</small>
    }
    for board in 0..state.board_layout.board_count {
      <button disabled={not @faults.is_empty()} on.click={download(board)}>
        <Icon name={icons.download}/>"Board {board + 1} SVG"
      </button>
    }
  </div>
}

view CutListWithTotals() {
  live height = state.plan.strip_height

  <section>
    <h2>"Cut list"</h2>
    <dl class="stats">
      <div><dt>"Strips"</dt><dd>"{state.templates.size}"</dd></div>
      <div>
        <dt>"Length in all"</dt><dd>{state.unit.show(state.templates.sum(it => it.length))}</dd>
      </div>
      <div><dt>"Strip height"</dt><dd>{state.unit.show(@height)}</dd></div>
      <div>
        <dt>"Slot width"</dt><dd>{state.unit.show(state.design.slot_width())}</dd>
      </div>
      if state.board_layout.board_count > 0 {
        <div><dt>"Boards"</dt><dd>"{state.board_layout.board_count}"</dd></div>
      }
      if state.design.drawer.liner_size() is some(size) {
        <div class="liner"><dt>"Liner"</dt><dd>{state.unit.show_extent(size)}</dd></div>
      }
    </dl>
    <p class="muted">
      "Every slot goes halfway through the strip's height. They're measured from its left or back end, and the letter is the strip that goes in."
    </p>
    <CutList/>
  </section>
}

view Sheets() {
  live sheets = sheets_for(state.templates)

  <section>
    <div class="screen-only">
      <h2>"Full-size templates"</h2>
      <p class="muted">
        "{@sheets.size.with_noun("sheet", "sheets")} of A4 or Letter. Where a strip is in parts, lay one dashed line on the other and tape them."
      </p>
    </div>
    <div class="sheets">
      for i, parts in @sheets key i {
        <Sheet parts={parts} number={i + 1} count={@sheets.size}/>
      }
    </div>
  </section>
}
