// A small plan that says which strip is which.
import ../rules/key { Label, disc_radius, full_em, labels_for }
import ../rules/plan { letter }
import ../state

pub view KeyMap(current: Int? = none) {
  live size = state.plan.bounds.size()
  live em = full_em(state.plan)
  live labels = labels_for(state.plan, state.templates)

  <svg
    class="key-map"
    role="img"
    aria-label="Where each strip goes"
    viewBox="{-@em} {-@em} {@size.width + 2 * @em} {@size.depth + 3 * @em}"
    font-size={@em}
  >
    <rect class="floor" width={@size.width} height={@size.depth}/>
    for i, slotted in state.plan.slotted_strips key i {
      area = slotted.strip.area
      <rect
        class="strip"
        class.current={current == i}
        x={area.x.from}
        y={area.y.from}
        width={area.x.length()}
        height={area.y.length()}
      />
    }
    for i, label in @labels key i {
      <Letter text={letter(i)} label={label} is_current={current == i}/>
    }
    <text class="front" x={@size.width / 2} y={@size.depth + @em * 3 / 2}>"front"</text>
  </svg>
}

view Letter(text: Str, label: Label, is_current: Bool) {
  Label { middle, em } = label

  <g class="letter" class.current={is_current} transform="translate({middle.x} {middle.y})">
    <circle r={disc_radius(em)}/>
    <text font-size={em}>{text}</text>
  </g>
}
