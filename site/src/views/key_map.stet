// A small plan that says which strip is which.
import ../rules/strips { Strip }
import ../state

pub view KeyMap(current: Int? = none) {
  live size = state.plan.bounds.size()

  // Letters and margins keep their size on the screen, whatever the drawer's is.
  live em = max(@size.width, @size.depth) / 22

  <svg
    class="key-map"
    role="img"
    aria-label="Where each strip goes"
    viewBox="{-@em} {-@em} {@size.width + 2 * @em} {@size.depth + 3 * @em}"
    font-size={@em}
  >
    <rect class="floor" width={@size.width} height={@size.depth}/>
    for i, part in state.plan.parts key i {
      area = part.strip.area
      <rect
        class="strip"
        class.current={current == i}
        x={area.x.from}
        y={area.y.from}
        width={area.x.length()}
        height={area.y.length()}
      />
    }
    for i, template in state.templates {
      if state.plan.parts.get(i) is some(part) {
        <Letter
          text={template.letter}
          strip={part.strip}
          along={template.label_x()}
          em={@em}
          is_current={current == i}
        />
      }
    }
    <text class="front" x={@size.width / 2} y={@size.depth + @em * 3 / 2}>"front"</text>
  </svg>
}

view Letter(text: Str, strip: Strip, along: Int, em: Int, is_current: Bool) {
  (run, across) = (strip.span().from + along, strip.edge().middle())
  (x, y) = if strip.runs == :x { (run, across) } else { (across, run) }

  <g class="letter" class.current={is_current} transform="translate({x} {y})">
    <circle r={em * 4 / 5}/>
    <text>{text}</text>
  </g>
}
