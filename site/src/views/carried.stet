// The card that follows the pointer during a drag, and says what dropping would do.
import ../carrying
import ../rules/edits { Target }
import ../rules/fitting { shortfall_of }
import ../rules/phrases { shortfall_in_words }
import ../state
import ./move_menu { beside_words }
import ./shelf { Thumbnail }

pub view CarriedCard() {
  live shortfall = shortfall_of(carrying.outcome)

  group = carrying.carried else return

  <div class="carried" style.left="{carrying.pointer.x}px" style.top="{carrying.pointer.y}px">
    if group.things.first() is some(thing) { <Thumbnail thing={thing}/> }
    <div>
      <b>{group.title()}</b>
      if carrying.aim is some(aim) and carrying.outcome != state.design {
        <span>{in_words(aim.target)}</span>
        if not @shortfall.is_nothing() {
          <span class="problem">{shortfall_in_words(@shortfall, state.unit)}</span>
        }
      } else {
        <span>"Let go to leave it"</span>
      }
    </div>
  </div>
}

fn in_words(target: Target) -> Text {
  if state.design.layout is none { return "Into the drawer" }
  match target {
    :into(id) => "In with {title_of(id)}"
    :beside(spot) => match spot.neighbors {
      [] => "Along the {spot.side.name}"
      [id] => "{beside_words(spot.side)} {title_of(id)}"
      else => "Along this divider"
    }
  }
}

fn title_of(id: Int) -> Text { edits.find_group(state.design, id)?.title() else "" }
