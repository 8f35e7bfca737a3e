// Every strip's measurements, for someone who would rather mark the board with a ruler.
import fields
import extra/data_table
import ../rules/plan { letter }
import ../rules/templates { Notch }
import ../rules/units { in_mm }
import ../state

data Row { strip: Text, length: Int, board: Int?, above: Text, below: Text }
Row is fields.Fields

pub view CutList() {
  live rows = state.templates.map(template => Row {
    strip: template.letter,
    length: template.length,
    board: state.board_layout.number_for(template.letter),
    above: in_words(template.notches_in(:top)),
    below: in_words(template.notches_in(:bottom)),
  })

  live columns = [
    data_table.column("strip", "Strip", sortable: false),
    data_table.column("shape", "Shape", has_data: false),
    data_table.column("length", "Length", sortable: false),
    data_table.column(
      "board",
      "Board",
      sortable: false,
      hidden: state.board_layout.board_count == 0,
    ),
    data_table.column("above", "Slots from above", sortable: false),
    data_table.column("below", "Slots from below", sortable: false),
  ]

  // There are always fewer strips than this, so they're all on one page.
  live table =
    data_table.table(@rows, row => row.strip, @columns, query: data_table.Query { page_size: 100 })

  <data_table.Table table={@table} label="Cut list" class="cut-list">
    view cell(row, field) {
      match field {
        "strip" => <b>{row.strip}</b>
        "shape" => <Outline strip={row.strip}/>
        "length" => "{state.unit.show(row.length)}"
        else => <span class="slots">{@table.cell_text(row, field)}</span>
      }
    }
  </data_table.Table>
}

fn in_words(notches: [Notch]) -> Text {
  if notches.is_empty() { return "none" }
  notches
    .map(
      notch => "{state.unit.number(notch.span.from)}–{state.unit.number(notch.span.to)} ({letter(notch.partner)})"
    )
    .join("\n")
}

// All of the outlines are to the same scale.
view Outline(strip: Str) {
  longest = state.templates.map(template => template.length).max() else return
  template = state.templates.first_where(it => it.letter == strip) else return

  <svg
    class="outline"
    aria-hidden="true"
    viewBox="0 0 {in_mm(longest)} {in_mm(template.height)}"
    preserveAspectRatio="xMinYMid"
  >
    <polygon points={template.points()}/>
  </svg>
}
