import test_tabs { BrowserTab, css, open_tab, role, wait }
import ../pages { enter, four_boxes, open_at, open_with }
import ../rules/design { Design, DividerSettings, Drawer }
import ../rules/geometry { Span }
import ../rules/plan { plan_for }
import ../rules/samples { behind, beside, box, random_design }

with test_tabs

fn caption(tab: BrowserTab) -> Text { tab.texts(css(".caption")).join("") }

test "the instructions name each joint as it's made" {
  tab = open_at("Assemble", Design { ..four_boxes, dividers: DividerSettings { has_frame: true } })
  expect tab.texts(css(".instructions li span")) == [
    "It runs left to right. Stand it in place, slots up.",
    "It runs back to front. Lower it so that it makes a corner with A.",
    "It runs left to right. Lower it so that it makes a corner with B.",
    "It runs back to front. Lower it so that it makes a corner with A and C.",
    "It runs left to right. Lower it so that it meets B and D.",
    "It runs back to front. Lower it so that it crosses E, and meets A and C.",
  ]
}

// A and C come at B from opposite sides, 2 mm out of line, with no room to move.
test "a strip isn't glued until the one that it's glued to is in" {
  layout =
    beside(behind(box(1, 50, 100), box(2, 50, 100)), behind(box(3, 300, 102), box(4, 300, 98)))
  tab = open_at("Assemble", Design { drawer: Drawer { depth: 2040 }, finger_room: 0, layout })
  expect tab.texts(css(".instructions li span")) == [
    "It runs left to right. Stand it in place.",
    "It runs back to front. Stand it in place, slots up. Glue the left end of A to B.",
    "It runs left to right. Lower it so that it meets B.",
  ]
}

// What has to be glued once the first `count` strips are in: each end that touches the face of
// another of them, and is inside none. This looks only at where the strips stand.
fn to_glue_among(plan: Plan, count: Int) -> List<Text> {
  var joints = List<Text>()
  for i, slotted in plan.slotted_strips[..count] {
    (strip, span) = (slotted.strip, slotted.strip.span())
    (first, last) = if strip.runs == :x { ("left", "right") } else { ("back", "front") }
    for (end, at) in [(first, span.from - 1), (last, span.to)] {
      beyond = strip.area.with_span(strip.runs, Span { from: at, to: at + 1 })
      for j, other in plan.slotted_strips[..count] {
        if other.strip.runs != strip.runs and other.strip.area.contains(beyond) {
          joints.push("the {end} end of {letter(i)} to {letter(j)}.")
        }
      }
    }
  }

  joints
}

test "after every step, she has been told to glue just the ends that then touch a face" (
  seed: u32,
) {
  plan = plan_for(random_design(seed))
  var told = List<Text>()
  for i in 0..plan.slotted_strips.size {
    told += instruction(plan, i).split_text(" Glue ").list()[1..].map(it => Text(it))
    expect told.sorted() == to_glue_among(plan, i + 1).sorted()
  }
}

test "the model follows Next and Back, and ends with the things in place" {
  tab = open_at("Assemble", four_boxes)
  expect caption(tab) == "Strip A, 303 mm. It runs left to right. Stand it in place, slots up."
  expect tab.is_disabled("Back") and tab.count(css(".next[data-strip=A]")) == 3
  expect tab.attribute(css(".shadow + [data-strip=B]"), "class") == "block waiting"
  tab.click("Next")
  expect caption(tab) == "Strip B, 263 mm. It runs back to front. Lower it so that it crosses A."
  expect tab.count(css(".next[data-strip=B]")) == 3 and tab.count(css(".next")) == 3
  tab.click("Next")
  wait(2s)
  expect tab.is_disabled("Next") and tab.count(css(".things > svg")) == 4
  tab.click("Back")
  expect tab.count(css(".things > svg")) == 0
}

test "playing can be paused, stops at the end, and starts over from there" {
  tab = open_tab("/")
  tab.click(role(:tab, "Assemble"))
  tab.click("Play")
  wait(2s)
  tab.click("Pause")
  wait(5s)
  expect caption(tab).starts_with("Strip C")
  tab.click("Play")
  wait(10s)
  expect caption(tab) == "That's all of them. Everything has its place."
  tab.click("Play")
  wait(100ms)
  expect caption(tab).starts_with("Strip A")
}

test "undoing partway through starts the new set from its first strip" {
  tab = open_with(four_boxes)
  tab.click("Frame round the outside")
  tab.click(role(:tab, "Assemble"))
  for _ in 0..5 { tab.click("Next") }
  tab.click("Undo")
  expect caption(tab).starts_with("Strip A")
}

test "there are no instructions for a set that doesn't fit" {
  tab = open_with(four_boxes)
  enter(tab, "Drawer width", "100")
  tab.click(role(:tab, "Assemble"))
  expect tab.is_visible("Nothing to make yet")
}
