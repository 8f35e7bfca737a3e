// One of her boards, to scale, with the strips that are cut from it.
import ../rules/boards { StripOnBoard }
import ../rules/phrases { listed }
import ../rules/units { in_mm }
import ../state

pub view BoardDrawing(board: Int) {
  live stock = state.design.stock
  live title = "Board {board + 1} of {state.board_layout.board_count}"
  live strips = state.board_layout.strips_on(board)
  live letters = @strips.sorted_by(strip => (strip.y, strip.x)).map(strip => strip.template.letter)

  <section class="board-drawing">
    <header>
      <h2>{@title}</h2>
      <p>{state.unit.show_pair(@stock.length, @stock.width)}</p>
      <p class="muted">"Not full size"</p>
    </header>
    <svg
      role="img"
      aria-label={@title}
      viewBox="0 0 {in_mm(@stock.length)} {in_mm(@stock.width)}"
      preserveAspectRatio="xMinYMin"
    >
      <rect width={in_mm(@stock.length)} height={in_mm(@stock.width)}/>
      for strip in @strips key strip.template.letter {
        <StripDrawing strip={strip}/>
      }
    </svg>
    // Low strips on a large board have letters that are too small to read.
    <small class="muted">"From the top left: {listed(@letters)}"</small>
  </section>
}

view StripDrawing(strip: StripOnBoard) {
  template = strip.template

  // The letter is as large as the wood allows, since a long board is drawn small.
  em = min(template.height * 2 / 3, template.stretches()[0].length() / template.letter.size)

  <g transform="translate({in_mm(strip.x)} {in_mm(strip.y)})">
    <polygon points={template.points()}/>
    <text x={in_mm(template.label_x())} y={in_mm(template.height / 2)} font-size={in_mm(em)}>
      {template.letter}
    </text>
  </g>
}
