// A picture of each shape of thing, as seen from above. Each is drawn upright in a square of 100,
// which is then stretched to the thing's real size.
import ../rules/thing { Shape }

data Layer { color: Literal, path: Literal }

const steel: Literal = "#dde3e6"
const shaded_steel: Literal = "#aab5bb"
const beech: Literal = "#dba86b"
const walnut: Literal = "#9c6b3f"
const charcoal: Literal = "#2c3236"
const red: Literal = "#e2604a"
const yellow: Literal = "#f5cb4e"
const blue: Literal = "#5b9bd8"
const cream: Literal = "#f6efdc"

pub view Picture(shape: Shape, is_turned: Bool = false) {
  <svg viewBox="0 0 100 100" preserveAspectRatio="none" aria-hidden="true">
    <g transform="rotate({if is_turned { -90 } else { 0 }} 50 50)">
      for i, layer in layers(shape) key i {
        <path d={layer.path} fill={layer.color} fill-rule="evenodd"/>
      }
    </g>
  </svg>
}

fn layer(color: Literal, path: Literal) -> Layer { Layer { color, path } }

fn layers(shape: Shape) -> List<Layer> {
  match shape {
    :box => [
      layer(beech, "M0 0H100V100H0Z"),
      layer(cream, "M18 30H82V70H18Z"),
      layer(walnut, "M28 42H72V46H28ZM28 54H60V58H28Z"),
    ]
    :fork => [
      layer(
        steel,
        "M4 0H15L18 20H29L32 0H43L45 20H55L57 0H68L71 20H82L85 0H96L100 25Q98 34 62 38L61 52L82 93Q82 100 50 100T18 93L39 52L38 38Q2 34 0 25Z",
      ),
      layer(shaded_steel, "M50 62L60 93Q50 96 40 93Z"),
    ]
    :knife => [
      layer(steel, "M85 0Q0 5 0 30V48L35 52L15 95Q15 100 55 100T95 95L92 50V2Z"),
      layer(shaded_steel, "M35 52H92L95 95Q95 100 55 100T15 95Z"),
    ]
    :spoon => [
      layer(
        steel,
        "M50 0C80 0 100 9 100 18S80 32 58 36L57 52L70 93Q70 100 50 100T30 93L43 52L42 36C20 32 0 27 0 18S20 0 50 0Z",
      ),
      layer(shaded_steel, "M50 4C72 4 86 11 86 18S70 30 50 30S14 25 14 18S28 4 50 4Z"),
    ]
    :kitchen_knife => [
      layer(steel, "M96 0Q5 16 0 62H100V4Z"),
      layer(shaded_steel, "M96 0Q5 16 0 62H14Q18 20 96 0Z"),
      layer(walnut, "M50 62H100V97Q100 100 70 100T38 96Q54 90 50 62Z"),
      layer(cream, "M70 70H82V72H70ZM70 80H82V82H70ZM70 90H82V92H70Z"),
    ]
    :spatula => [
      layer(
        red,
        "M6 0H94Q100 0 100 2L92 28Q88 34 58 37H42Q12 34 8 28L0 2Q0 0 6 0ZM24 5L27 25H34L33 5ZM46 5V25H54V5ZM67 5L66 25H73L76 5Z",
      ),
      layer(beech, "M42 36H58L64 96Q64 100 50 100T36 96Z"),
    ]
    :whisk => [
      layer(
        steel,
        "M50 0C125 0 105 30 56 62H44C-5 30-25 0 50 0ZM50 1.2C-18 1.2 0 30 47 61H53C100 30 118 1.2 50 1.2Z",
      ),
      layer(
        steel,
        "M50 0C92 0 78 32 54 62H46C22 32 8 0 50 0ZM50 1.2C14 1.2 26 32 49 61H51C74 32 86 1.2 50 1.2Z",
      ),
      layer(steel, "M48 0H52V62H48Z"),
      layer(shaded_steel, "M38 61H62L66 97Q66 100 50 100T34 97Z"),
    ]
    :peeler => [
      layer(
        yellow,
        "M0 0H12Q14 32 50 35Q86 32 88 0H100Q100 40 66 48L70 92Q70 100 50 100T30 92L34 48Q0 40 0 0Z",
      ),
      layer(steel, "M10 4H90V14H10ZM18 8V10H82V8Z"),
    ]
    :rolling_pin => [
      layer(walnut, "M50 0Q76 0 76 4L64 18V82L76 96Q76 100 50 100T24 96L36 82V18L24 4Q24 0 50 0Z"),
      layer(beech, "M12 17H88Q100 17 100 19V81Q100 83 88 83H12Q0 83 0 81V19Q0 17 12 17Z"),
      layer("#ecc592", "M62 19H78V81H62Z"),
    ]
    :pen => [
      layer(steel, "M50 0L90 12H10Z"),
      layer(blue, "M5 12H95V97Q50 103 5 97Z"),
      layer(steel, "M38 66H62V96H38Z"),
    ]
    :pencil => [
      layer(cream, "M50 0L100 12H0Z"),
      layer(charcoal, "M50 0L68 4H32Z"),
      layer(yellow, "M0 12H100V90H0Z"),
      layer(steel, "M0 90H100V94H0Z"),
      layer(red, "M0 94H100V100H0Z"),
    ]
    :marker => [
      layer(cream, "M8 30H92V94H8Z"),
      layer(red, "M12 0H88L100 34H0ZM14 94H86V100H14ZM8 56H92V68H8Z"),
    ]
    :ruler => [
      layer(yellow, "M0 0H100V100H0Z"),
      layer(
        charcoal,
        "M0 5H45v.4H0ZM0 15H28v.4H0ZM0 25H45v.4H0ZM0 35H28v.4H0ZM0 45H45v.4H0ZM0 55H28v.4H0ZM0 65H45v.4H0ZM0 75H28v.4H0ZM0 85H45v.4H0ZM0 95H28v.4H0Z",
      ),
    ]
    :scissors => [
      layer(shaded_steel, "M58 0Q64 30 56 56L40 70L34 66Q42 40 58 0Z"),
      layer(steel, "M42 0Q36 30 44 56L60 70L66 66Q58 40 42 0Z"),
      layer(
        red,
        "M24 66A24 17 0 1 0 24.1 66ZM24 71A13 12 0 1 0 24.1 71ZM76 66A24 17 0 1 0 76.1 66ZM76 71A13 12 0 1 0 76.1 71Z",
      ),
    ]
    :tape => [
      layer(shaded_steel, "M50 0A50 50 0 1 0 50.1 0ZM50 22A28 28 0 1 0 50.1 22Z"),
      layer(cream, "M50 17A33 33 0 1 0 50.1 17ZM50 22A28 28 0 1 0 50.1 22Z"),
    ]
    :eraser => [
      layer(cream, "M15 0H85Q100 0 100 6V100H0V6Q0 0 15 0Z"),
      layer(blue, "M0 35H100V100H0Z"),
    ]
    :notes => [layer(yellow, "M0 0H100V78L78 100H0Z"), layer("#d9a92c", "M100 78L78 100V78Z")]
    :stapler => [
      layer(charcoal, "M25 0H75Q100 0 100 7V95Q100 100 80 100H20Q0 100 0 95V7Q0 0 25 0Z"),
      layer(red, "M30 4H70Q86 4 86 10V86H14V10Q14 4 30 4Z"),
      layer(steel, "M14 86H86V94H14Z"),
    ]
    :screwdriver => [
      layer(steel, "M42 0H58L64 7L59 11V54H41V11L36 7Z"),
      layer(red, "M15 52H85L78 60Q100 63 100 70V93Q100 100 50 100T0 93V70Q0 63 22 60Z"),
      layer(charcoal, "M24 68H38V92H24ZM62 68H76V92H62Z"),
    ]
    :pliers => [
      layer(steel, "M44 0H49V20H51V0H56Q74 16 70 32L76 44H60L50 37L40 44H24L30 32Q26 16 44 0Z"),
      layer(blue, "M22 42H42Q14 70 24 99H6Q-10 68 22 42ZM78 42H58Q86 70 76 99H94Q110 68 78 42Z"),
    ]
    :battery => [
      layer(steel, "M32 0H68V5H32Z"),
      layer(beech, "M0 4H100V36H0Z"),
      layer(charcoal, "M0 36H100V100H0Z"),
    ]
    :jar => [
      layer("#c8703a", "M14 16H86Q100 20 100 27V95Q100 100 86 100H14Q0 100 0 95V27Q0 20 14 16Z"),
      layer(shaded_steel, "M8 0H92V17H8Z"),
      layer(cream, "M0 45H100V78H0Z"),
    ]
  }
}
