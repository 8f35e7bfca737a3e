import test_tabs { BrowserTab, css, open_tab, wait }
import ../pages { compartments, four_boxes, names, open_with }
import ../rules/design { Design }
import ../rules/group { Group }
import ../rules/thing { Thing }

with test_tabs

const floor = css("#floor")

fn thing(name: Str) -> Text { css("[data-thing='{name}']") }

// Points at a place that's given in millimeters from the back left corner of `four_boxes`.
fn point_at(tab: BrowserTab, x: F64, y: F64) {
  scale = tab.bounding_box(floor).width / 303.0
  tab.point_at(floor, x * scale, y * scale)
}

fn carry(tab: BrowserTab, target: Str, x: F64, y: F64) {
  tab.hover(target)
  tab.pointer_down()
  point_at(tab, x, y)
}

// The left, top, width and height of each, to the nearest millimeter.
fn measured(tab: BrowserTab, target: Str) -> List<Text> {
  outer = tab.bounding_box(floor)
  tab.bounding_boxes(target).map(
    box => [box.x - outer.x, box.y - outer.y, box.width, box.height]
      .map(pixels => (pixels * 303.0 / outer.width).abs().to_fixed(0))
      .join(" ")
  )
}

fn card(tab: BrowserTab) -> List<Text> { tab.texts(css(".carried > div > *")) }

test "compartments, things and strips are drawn to scale" {
  tab = open_with(four_boxes)
  expect measured(tab, css(".compartment"))
    == ["0 0 130 110", "0 113 130 150", "133 0 170 110", "133 113 170 150"]
  expect measured(tab, css(".pile"))
    == ["40 15 50 80", "40 128 50 120", "173 15 90 80", "173 128 90 120"]
  expect measured(tab, css(".strip")) == ["0 110 303 3", "130 0 3 263"]
}

test "three forks and an eraser are drawn as that, 2 mm apart" {
  forks = Thing { id: 2, name: "Forks", length: 2010, width: 250, height: 100, count: 3 }
  eraser = Thing { id: 3, name: "Eraser", length: 600, width: 200, height: 100 }
  tab = open_with(Design {
    ..four_boxes,
    layout: some(:group(Group { id: 1, things: [eraser, forks] })),
  })

  expect measured(tab, thing("Forks")) == ["101 31 25 201", "128 31 25 201", "155 31 25 201"]
  expect measured(tab, thing("Eraser")) == ["182 31 20 60"]
}

test "a stack says how many are in it" {
  tab = open_tab("/")
  expect tab.texts(thing("Knives")) == ["×6"] and tab.texts(thing("Forks")) == ["×8"]
}

test "a thing that's dropped on another shares its compartment" {
  tab = open_with(four_boxes)
  carry(tab, thing("Box 1"), 218.0, 188.0)
  expect card(tab) == ["Box 1", "In with Box 4"]
  tab.pointer_up()
  expect tab.texts(css(".selected .tag span")) == ["Box 4 & Box 1"]
  expect names(tab) == ["Box 2", "Box 3", "Box 4 & Box 1"]
}

test "a thing from the shelf goes where it's dropped, once" {
  tab = open_with(four_boxes)
  carry(tab, "Add Teaspoons", 131.5, 50.0)
  expect card(tab) == ["Teaspoons", "Along this divider"]
  tab.pointer_up()
  expect names(tab) == ["Box 1", "Box 2", "Teaspoons", "Box 3", "Box 4"]
}

test "the card warns of a drop that wouldn't fit" {
  tab = open_with(four_boxes)
  carry(tab, thing("Box 3"), 150.0, 262.0)
  expect card(tab) == ["Box 3", "Along the front", "53 mm too deep"]
}

test "a drag that's given up changes nothing" {
  tab = open_with(four_boxes)
  carry(tab, thing("Box 1"), 218.0, 188.0)
  expect tab.count(css(".landing")) == 1
  match each("escape", "outside", "home") {
    "escape" => tab.press("escape")
    "outside" => point_at(tab, -60.0, 100.0)
    else => point_at(tab, 65.0, 55.0)
  }

  expect tab.count(css(".landing")) == 0
  tab.pointer_up()
  expect card(tab).is_empty() and tab.is_disabled("Undo")
}

test "a finger lifts a thing by resting on it, and a canceled touch drops nothing" {
  tab = open_with(four_boxes)
  scale = tab.bounding_box(floor).width / 303.0
  tab.finger_down(floor, 65.0 * scale, 55.0 * scale)
  wait(1s)
  tab.finger_move(floor, 218.0 * scale, 188.0 * scale)
  expect card(tab) == ["Box 1", "In with Box 4"]
  tab.cancel_touch()
  expect card(tab).is_empty() and compartments(tab).size == 4
}
