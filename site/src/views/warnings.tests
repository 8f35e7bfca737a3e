import test_tabs { css, open_tab, role }
import ../pages { enter, four_boxes, open_at, open_on_boards, open_with, warnings }
import ../rules/catalog { Example }
import ../rules/design { Design, DividerSettings, Drawer, Liner }
import ../rules/geometry { Span }
import ../rules/group { Group }
import ../rules/layout { Layout }
import ../rules/phrases { listed }
import ../rules/plan { Plan, plan_for }
import ../rules/samples { Addition, behind, beside, box, built_from, random_design }
import ../rules/thing { Thing }
import ../rules/units { Unit }

with test_tabs

test "lowering the drawer flags whatever is then too tall, in words and in the picture" {
  tab = open_tab("/")
  expect warnings(tab).is_empty()
  enter(tab, "Drawer height", "49")
  expect warnings(tab) == [
    "Too tall: Rolling pin, at 50 mm. The drawer won't close over more than 49 mm.",
    "Too tall: Spoons, at 50 mm. The drawer won't close over more than 49 mm.",
    "Too tall: Whisk, at 62 mm. The drawer won't close over more than 49 mm.",
    "A close shave: Forks, with 1 mm to spare overhead.",
  ]
  expect tab.count(css(".too-tall")) == 3
}

test "things lie on the liner, so it can be what makes one too tall" {
  tab = open_tab("/")
  enter(tab, "Drawer height", "67")
  (liner, expected, marked) = each<(Text, List<Text>, Int)>(
    ("2", [], 0),
    ("2.1", ["A close shave: Whisk, with 2.9 mm to spare overhead."], 0),
    ("5", ["A close shave: Whisk, with 0 mm to spare overhead."], 0),
    ("5.1", ["Too tall: Whisk, at 62 mm. The drawer won't close over more than 61.9 mm."], 1),
  )

  enter(tab, "Liner", liner)
  expect warnings(tab) == expected and tab.count(css(".too-tall")) == marked
}

test "a remedy is offered only if it would work on the liner" {
  tab = open_with(Design { layout: box(1, 60, 50) })
  tab.click("Edit Box 1")
  enter(tab, "Height of Box 1", "90")
  enter(tab, "Liner", "7.1")
  expect warnings(tab).size == 1 and not tab.is_visible("Lay it on its side")
  enter(tab, "Liner", "7")
  tab.click("Lay it on its side")
  expect warnings(tab).is_empty()
}

test "in inches, a warning shows even the least difference" {
  tab = open_with(Design { layout: box(1, 50, 50) })
  tab.click("Inches")
  tab.click("Edit Box 1")
  enter(tab, "Height of Box 1", "2.76")
  enter(tab, "Width of Box 1", "15.24")
  expect warnings(tab) == [
    "Too tall: Box 1, at 2.760 in. The drawer won't close over more than 2.756 in.",
    "This arrangement is 0.004 in too wide for the drawer.",
  ]
}

// The numbers in some text, in order.
fn figures(text: Str) -> List<F64> { text.words().list().filter_map(word => word.to_float()) }

type Hair = Int where 1 <= it <= 4
type LowDrawer = Int where 200 <= it <= 1400

test "the figures in a warning bear it out, in either unit" (
  unit: Unit,
  height: LowDrawer,
  hair: Hair,
  liner: Liner,
) {
  set_time_limit(120s)
  things: List<Thing> = [
    Thing { id: 2, name: "Over", length: 4490 + hair, width: 1970, height: height + hair },
    Thing { id: 3, name: "Under", length: 4490, width: 2000 + hair, height: height - hair },
  ]
  tab = open_with(Design {
    unit,
    drawer: Drawer { height: height + liner, liner },
    finger_room: 0,
    layout: Layout.group(Group { id: 1, things }),
  })

  [too_tall, too_large, tight] =
    warnings(tab).map(text => figures(text)) else panic("there are three")
  expect too_tall[0] > too_tall[1]
  expect too_large.size == 2 and too_large.all(excess => excess > 0.0)
  expect tight[0] > 0.0
}

test "a stack that's too tall can be spread out" {
  tab = open_tab("/")
  enter(tab, "Drawer height", "49")
  tab.click(css(".alert.danger button", text: "Spread them out"))
  expect tab.count(css("[data-thing=Spoons]")) == 8
  expect not warnings(tab).any(text => text.contains("Spoons"))
}

test "a thing that's laid on its side takes the floor that it then needs" {
  tab = open_with(Design { layout: box(1, 40, 50) })
  tab.click("Edit Box 1")
  enter(tab, "Height of Box 1", "90")
  tab.click("Lay it on its side")
  expect warnings(tab).is_empty() and tab.value("Height of Box 1") == "40"
  expect tab.texts(css(".sizes dd"))[1] == "102 × 62 mm"
}

test "strips that lock into nothing are pointed out, until there's a frame" {
  tab = open_with(Design { layout: beside(box(1, 50, 50), beside(box(2, 50, 50), box(3, 50, 50))) })
  expect warnings(tab) == ["Nothing holds strips A and B upright."]
  tab.click("Add a frame")
  expect warnings(tab).is_empty() and tab.is_checked("Frame round the outside")
}

fn unframed(example: Example) -> Design {
  design = example.design()
  Design { ..design, dividers: DividerSettings { ..design.dividers, has_frame: false } }
}

const a_slides = "Only glue or a frame will stop strip A from sliding off."

test "a strip that can slide off the others is pointed out, until there's a frame" {
  tab = open_with(unframed(each(Example.kitchen, Example.desk)))
  expect warnings(tab) == [a_slides]
  tab.click("Add a frame")
  expect warnings(tab).is_empty() and tab.is_checked("Frame round the outside")
}

test "the kitchen example has a frame, and the same strips as ever without it" {
  tab = open_tab("/")
  tab.click(role(:tab, "Cut"))
  expect warnings(tab).is_empty() and tab.texts(css(".stats dd"))[0] == "10"
  tab.click("Frame round the outside")
  expect warnings(tab) == [a_slides]
  expect tab.texts(css(".cut-list td:nth-child(3)"))
    == ["559 mm", "402 mm", "402 mm", "402 mm", "402 mm", "300 mm"]
}

test "a strip that another crosses can't slide" {
  expect warnings(open_with(Example.workshop.design())).is_empty()
}

fn space(id: Int) -> Layout { :group(Group { id }) }

test "each strip that's met from just one side is named" {
  layout = beside(behind(space(1), space(2)), beside(space(3), behind(space(4), space(5))))
  expect plan_for(Design { layout }).slotted_strips.map(slotted => slotted.strip.runs)
    == [:y, :x, :y, :x]
  expect warnings(open_with(Design { layout }))
    == ["Only glue or a frame will stop strips A and C from sliding off."]
}

test "a strip that's met from both sides can't slide" {
  layout = beside(behind(box(1, 50, 50), box(2, 50, 150)), behind(box(3, 50, 150), box(4, 50, 50)))
  depths = plan_for(Design { layout }).compartments.map(it => it.area.y.length())
  expect depths[2] - depths[0] == 1000 and warnings(open_with(Design { layout })).is_empty()
}

test "a strip with no joint gets only its own warning" {
  expect warnings(open_with(Design { layout: beside(space(1), space(2)) }))
    == ["Nothing holds strip A upright."]
}

test "the warning about sliding is at every step and on paper, beside the templates" {
  tab = open_at("Assemble", unframed(:kitchen))
  expect warnings(tab) == [a_slides]
  tab.click(role(:tab, "Cut"))
  expect tab.is_enabled("Print the templates")
  tab.set_printing(true)
  expect warnings(tab) == [a_slides] and tab.count(css(".sheet")) > 0
}

test "a set that doesn't fit isn't warned of sliding" {
  tab = open_with(unframed(:kitchen))
  enter(tab, "Drawer depth", "400")
  expect warnings(tab) == ["This arrangement is 33 mm too deep for the drawer."]
}

// The strips that rest against others, and come away if they're pushed sideways by a hair. This
// looks only at what's in the way, and knows nothing of frames or kinds of joint.
fn pushed_off(plan: Plan) -> List<Text> {
  var letters = List<Text>()
  for i, slotted in plan.slotted_strips {
    (strip, edge) = (slotted.strip, slotted.strip.edge())
    free_ways = [edge.from - 1, edge.to].count(at => {
      ahead = strip.area.with_span(strip.runs.other(), Span { from: at, to: at + 1 })
      plan.bounds.contains(ahead)
        and not plan.slotted_strips.any(other => other.strip.area.overlaps(ahead))
    })

    // A strip that's glued by its own end stays put, and one that's free both ways rests on
    // nothing.
    if free_ways == 1 and not plan.is_butted(slotted) { letters.push(letter(i)) }
  }

  letters
}

test "the warning names just the strips that can be pushed off the others" (
  additions: [Addition],
  has_frame: Bool,
) {
  set_time_limit(120s)
  design = Design {
    drawer: Drawer { width: 15_000, depth: 15_000 },
    dividers: DividerSettings { has_frame },
    layout: built_from(additions),
  }

  expected: List<Text> = match pushed_off(plan_for(design)) {
    [] => []
    letters => ["Only glue or a frame will stop {strips_in_words(letters)} from sliding off."]
  }

  expect warnings(open_with(design)).filter(text => text.contains("sliding")) == expected
}

test "an end that has no room for a slot is pointed out" {
  layout = beside(behind(box(1, 50, 100), box(2, 50, 100)), behind(box(3, 50, 102), box(4, 50, 98)))
  tab = open_with(Design { finger_room: 0, layout })
  enter(tab, "Drawer depth", "204")
  expect warnings(tab) == ["There's no room for a slot at one end of strip C, so that needs glue."]
}

// The strips with an end that's neither at the drawer's wall nor inside another strip. This looks
// only at where the strips stand, and not at their slots.
fn with_a_free_end(plan: Plan, has_frame: Bool) -> List<Text> {
  var letters = List<Text>()
  for i, slotted in plan.slotted_strips {
    (strip, walls) = (slotted.strip, plan.bounds.span(slotted.strip.runs))
    has_free_end = [strip.span().from, strip.span().to - 1].any(at => {
      tip = strip.area.with_span(strip.runs, Span { from: at, to: at + 1 })
      is_at_wall = not has_frame and (at == walls.from or at == walls.to - 1)
      not is_at_wall and plan.slotted_strips.count(other => other.strip.area.contains(tip)) == 1
    })

    if has_free_end { letters.push(letter(i)) }
  }

  letters
}

// Each of these designs has from two to four such strips. Two have a frame, and some go on past Z.
test "every strip with a free end is named for glue, at each step and in the instructions" {
  design = random_design(each(6, 63, 109, 251))
  free = with_a_free_end(plan_for(design), design.dividers.has_frame)
  expect free.size >= 2
  tab = open_with(design)
  for step in ["Arrange", "Cut", "Assemble"] {
    tab.click(role(:tab, step))
    expect warnings(tab).filter(text => text.contains("glue"))
      == ["There's no room for a slot at one end of strips {listed(free)}, so that needs glue."]
  }

  (letters, steps) = (tab.texts(css(".instructions li b")), tab.texts(css(".instructions li span")))
  expect letters.size == plan_for(design).slotted_strips.size
  for strip in letters {
    expect steps.count(step => step.contains(" end of {strip} to "))
      == if free.has(strip) { 1 } else { 0 }
  }
}

test "strips that are too long for the board are named at every step, and the templates stay" {
  tab = open_on_boards(Example.kitchen.design())
  (length, room) = each(("500", "490"), ("568.9", "558.9"))
  enter(tab, "Board length", length)
  for step in ["Arrange", "Assemble", "Cut"] {
    tab.click(role(:tab, step))
    expect warnings(tab) == ["The board has room for {room} mm, so strips A, C and E are too long."]
  }

  expect tab.count(css(".sheet")) == 7 and tab.count(css(".cut-list tbody tr")) == 10
  if each(true, false) { enter(tab, "Board length", "569") } else { tab.click("Lay out on boards") }
  expect warnings(tab).is_empty()
}

test "a board that's too narrow is warned of, unless the set doesn't fit the drawer" {
  tab = open_on_boards(Example.kitchen.design())
  enter(tab, "Board width", "60")
  expect warnings(tab).is_empty()
  enter(tab, "Board width", "59.9")
  expect warnings(tab) == ["The board has room for 49.9 mm across, and the strips are 50 mm high."]
  tab.click(role(:tab, "Arrange"))
  enter(tab, "Drawer depth", "400")
  expect warnings(tab).size == 1 and warnings(tab)[0].ends_with("too deep for the drawer.")
}

test "a board can be too small both ways, on paper too, and its room is never under nothing" {
  tab = open_on_boards(four_boxes)
  enter(tab, "Divider height", "90")
  enter(tab, "Board length", "380")
  enter(tab, "Board width", "10")
  enter(tab, "Margin", "50")
  tab.set_printing(each(false, true))
  expect warnings(tab) == [
    "The board has room for 280 mm, so strip A is too long.",
    "The board has room for 0 mm across, and the strips are 67 mm high.",
  ]
}

test "in inches, the board's warnings show even the least difference" {
  tab = open_on_boards(Design { ..four_boxes, unit: :inches })
  enter(tab, "Board length", "312.9 mm")
  enter(tab, "Board width", "60 mm")
  enter(tab, "Divider height", "50.1 mm")
  expect warnings(tab) == [
    "The board has room for 11.925 in, so strip A is too long.",
    "The board has room for 1.969 in across, and the strips are 1.972 in high.",
  ]
}
