// One sheet of templates. It's measured in millimeters, so it prints at full size.
import ../rules/plan { letter }
import ../rules/sheets { TemplatePart, paper }
import ../rules/templates { Notch, Template }
import ../rules/units { in_mm, mm }
import ../state

// All of the text but the headings is 3.2 mm high, unless it has to shrink.
const small_print_size = 32

pub view Sheet(parts: List<TemplatePart>, number: Int, count: Int) {
  live drawer = state.design.drawer

  <svg
    class="sheet"
    role="img"
    aria-label="Sheet {number} of {count}"
    width="{in_mm(paper.width)}mm"
    height="{in_mm(paper.depth)}mm"
    viewBox="0 0 {in_mm(paper.width)} {in_mm(paper.depth)}"
    font-size={in_mm(small_print_size)}
  >
    <text class="heading" x="1" y="5">"Sheet {number} of {count}"</text>
    <text x="42" y="5">
      "For a drawer of {state.unit.show_pair(@drawer.width, @drawer.depth)}, in {state.unit.show(state.design.dividers.thickness)} board"
    </text>
    <text x="1" y="10.5">
      "Print at 100%, and check a ruler against these lines before you cut."
    </text>
    <Ruler y={5} length={100 * mm} marks={10} caption="100 mm"/>
    <Ruler y={11} length={1016} marks={4} caption="4 in"/>
    for i, part in parts key i {
      if state.templates.get(part.template) is some(template) {
        <PartDrawing part={part} template={template}/>
      }
    }
  </svg>
}

view Ruler(y: Int, length: Int, marks: Int, caption: Str) {
  <g transform="translate(152 {y})">
    <text x="-2" y="0" text-anchor="end">{caption}</text>
    <line class="ruler" x2={in_mm(length)}/>
    for mark in 0..=marks {
      <path d="M{in_mm(length * mark / marks)} 0v-2.5"/>
    }
  </g>
}

view PartDrawing(part: TemplatePart, template: Template) {
  live height = in_mm(template.height)

  <g class="part" transform="translate({in_mm(part.x)} {in_mm(part.y)})">
    <text class="caption" y="-1.5">
      <tspan class="heading">{template.letter}</tspan>" {caption(part, template)}"
    </text>
    // The inner picture shows only this part's stretch, and half a millimeter more for the line.
    <svg
      x="-0.5"
      y="-0.5"
      width={in_mm(part.shown.length() + mm)}
      height={in_mm(template.height + mm)}
      viewBox="0 0 {in_mm(part.shown.length() + mm)} {in_mm(template.height + mm)}"
    >
      <g transform="translate({0.5 - F64(part.shown.from) / 10.0} 0.5)">
        <polygon points={template.points()}/>
        for notch in template.notches key notch.partner {
          <NotchLabel notch={notch} template={template}/>
        }
        if part.number > 1 { <path class="join" d="M{in_mm(part.own.from)} 0v{@height}"/> }
        if part.number < part.count { <path class="join" d="M{in_mm(part.own.to)} 0v{@height}"/> }
      </g>
    </svg>
  </g>
}

fn caption(part: TemplatePart, template: Template) -> Text {
  size = state.unit.show_pair(template.length, template.height)
  if part.count == 1 { size } else { "{size}, part {part.number} of {part.count}" }
}

// The letter of the strip that goes in a slot, on the wood that's left beyond its end. It
// takes 5 mm of that with its margins, and shrinks if there's less.
view NotchLabel(notch: Notch, template: Template) {
  x = notch.span.middle().clamp(3 * mm, template.length - 3 * mm)
  wood = template.height - notch.depth
  room = min(wood, 5 * mm)
  baseline = room * 4 / 5
  y = baseline + if notch.opens == :top { notch.depth } else { wood - room }
  em = min(baseline, small_print_size)

  <text class="partner" x={in_mm(x)} y={in_mm(y)} font-size={in_mm(em)} text-anchor="middle">
    {letter(notch.partner)}
  </text>
}
