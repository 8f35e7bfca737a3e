import random
import test_tabs { BrowserTab, css, open_tab, role }
import ./pages { compartments, enter, four_boxes, names, open_with, warnings }
import ./rules/catalog { Example }
import ./rules/design { Board, Design, Drawer }
import ./rules/edits
import ./rules/reading { outlines_in }
import ./rules/saving
import ./rules/stock { Stock }

with test_tabs

fn start(tab: BrowserTab, choice: Str) {
  tab.click("New drawer")
  tab.click(role(:menuitem, choice))
}

fn open_file(tab: BrowserTab, contents: Str) {
  tab.add_file("drawer.json", "application/json", contents.bytes)
  tab.type(css("input[type=file]"), "drawer.json")
}

const question = "Replace your drawer?"

test "the first visit shows a kitchen drawer" {
  tab = open_tab("/")
  expect tab.count(css(".compartment")) == 9
  expect tab.count(css(".piece")) == 11
}

test "emptying the drawer keeps its measurements, and can be undone" {
  tab = open_with(four_boxes)
  start(tab, "Empty drawer")
  tab.click("Replace")
  expect names(tab).is_empty() and tab.value("Drawer width") == "304"
  tab.press("ctrl+z")
  expect names(tab).size == 4
}

test "an example opens at the first step, in the units that were chosen" {
  tab = open_with(four_boxes)
  tab.click("Inches")
  tab.click(role(:tab, "Cut"))
  start(tab, "Desk drawer")
  tab.click("Replace")
  expect tab.value("Drawer width") == "14.96" and names(tab)[0] == "Ruler"
}

fn open_widened_desk() -> BrowserTab {
  tab = open_with(Example.desk.design())
  enter(tab, "Drawer width", "390")
  tab
}

test "her drawer outlasts a click on an example, and a reload" {
  tab = open_widened_desk()
  start(tab, "Workshop drawer")
  tab.reload()
  expect tab.value("Drawer width") == "390"
}

test "a drawer is replaced once she agrees, and Undo brings it back" {
  tab = open_widened_desk()
  is_from_file = each(false, true)
  for answer in ["Cancel", "Replace"] {
    if is_from_file {
      open_file(tab, saving.write(Example.workshop.design()))
    } else {
      start(tab, "Workshop drawer")
    }

    expect tab.is_visible(question)
    tab.click(answer)
    expect tab.value("Drawer width") == if answer == "Cancel" { "390" } else { "450" }
  }

  expect names(tab)[0] == "Duct tape"
  tab.click("Undo")
  expect tab.value("Drawer width") == "390" and names(tab)[0] == "Ruler"
}

fn hold_up(tab: BrowserTab, field: Str, presses: Int) {
  tab.focus(field)
  for _ in 0..presses { tab.press("up") }
}

test "Undo brings back her kitchen, after 300 changes to each drawer that followed it" {
  set_time_limit(120s)
  tab = open_tab("/")
  tab.click("Edit Forks")
  enter(tab, "Label", "Mine")
  for (example, width) in [("Workshop drawer", "750"), ("Desk drawer", "680")][..each(1, 2)] {
    start(tab, example)
    tab.click("Replace")
    hold_up(tab, "Drawer width", 300)
    expect tab.value("Drawer width") == width
  }

  while not tab.is_visible("Edit Mine") and tab.is_enabled("Undo") { tab.click("Undo") }
  expect tab.is_visible("Edit Mine") and tab.value("Drawer width") == "560"
}

type Deed = empty | example | open | change | undo | redo

// Does each deed in turn, and gives the drawers that were replaced, as they were saved.
fn replaced_by(tab: BrowserTab, deeds: [Deed]) -> List<Text?> {
  var replaced = List<Text?>()
  for deed in deeds {
    before = tab.stored(:local, "design")
    match deed {
      :empty => start(tab, "Empty drawer")
      :example => start(tab, "Workshop drawer")
      :open => open_file(tab, saving.write(four_boxes))
      :change => hold_up(tab, "Drawer depth", 1)
      :undo => if tab.is_enabled("Undo") { tab.click("Undo") }
      :redo => if tab.is_enabled("Redo") { tab.click("Redo") }
    }

    if tab.is_visible(question) { tab.click("Replace") }
    if deed is :empty | :example | :open { replaced.push(before) }
  }

  replaced
}

// What's saved now, and after each press of Undo until that's disabled.
fn undo_all(tab: BrowserTab) -> List<Text?> {
  var seen: List<Text?> = [tab.stored(:local, "design")]
  while tab.is_enabled("Undo") {
    tab.click("Undo")
    seen.push(tab.stored(:local, "design"))
  }

  seen
}

test "whatever she does, and however long she goes on, Undo reaches each drawer that was replaced" {
  set_time_limit(120s)
  seed = each(0..20)
  var rng = random.new(seed)
  deeds = List.filled_by(12, _ => Deed.all[rng.below(Deed.all.size)])
  tab = open_with(four_boxes)
  replaced = replaced_by(tab, deeds + [:empty])
  hold_up(tab, "Drawer width", if seed < 3 { 210 } else { 1 })
  seen = undo_all(tab)
  expect replaced.all(drawer => seen.has(drawer))
}

test "a change after undoing past a replaced drawer doesn't lose it" {
  tab = open_with(four_boxes)
  replaced = replaced_by(tab, [:change, each(Deed.empty, :example, :open), :undo, :undo])
  hold_up(tab, "Drawer width", 1)
  expect tab.is_disabled("Redo")
  expect undo_all(tab)[1..] == [some(saving.write(four_boxes))] + replaced
}

test "no key changes the drawer or the selection while she's asked, and Escape cancels" {
  tab = open_widened_desk()
  tab.click("Edit Ruler")
  hers = tab.stored(:local, "design")
  start(tab, "Workshop drawer")
  for key in [each("r", "delete", "ctrl+z"), "escape"] {
    expect tab.is_visible(question)
    tab.press(key)
  }

  expect not tab.is_visible(question) and tab.stored(:local, "design") == hers
  expect tab.is_visible(role(:heading, "Ruler"))
}

test "there's no question over an example in either unit, or over an empty drawer" {
  tab = open_with(each(Example.all.map(it => it.design()) + [Design { finger_room: 0 }]))
  tab.click(each("Millimeters", "Inches"))
  if each(true, false) {
    start(tab, "Empty drawer")
    expect not tab.is_visible(question) and names(tab).is_empty()
  } else {
    open_file(tab, saving.write(four_boxes))
    expect not tab.is_visible(question) and names(tab).size == 4
  }
}

test "what another tab changes while she's asked isn't lost" {
  (first, second) = (open_with(four_boxes), open_tab("/"))
  start(first, "Empty drawer")
  enter(second, "Drawer width", "500")
  first.click("Replace")
  expect first.value("Drawer width") == "500" and names(first).is_empty()
  first.click("Undo")
  expect first.value("Drawer width") == "500" and names(first).size == 4
}

// The desk example, with one small change of each kind.
fn reworked_desks() -> List<Design> {
  desk = Example.desk.design()
  (group, thing) = (desk.groups()[1].id, desk.things()[0].id)
  [
    Design { ..desk, drawer: Drawer { ..desk.drawer, height: 601 } },
    Design { ..desk, drawer: Drawer { ..desk.drawer, liner: 1 } },
    Design { ..desk, board: Board { ..desk.board, fit: :loose } },
    Design { ..desk, finger_room: 59 },
    Design { ..desk, stock: Stock { kerf: 3 } },
    edits.with_group_changed(desk, group, it => it.name = "Mine"),
    edits.with_group_changed(desk, group, it => it.rows = 2),
    edits.with_thing_changed(desk, thing, it => it.length = 3000),
    edits.swapped(desk, group, desk.groups()[2].id),
  ]
}

test "no way of starting another drawer touches her work before she has answered" {
  set_time_limit(120s)
  hers = each(reworked_desks())
  tab = open_with(hers)
  for choice in ["Empty drawer", "Kitchen drawer", "Desk drawer", "Workshop drawer", "a file"] {
    if choice == "a file" { open_file(tab, saving.write(four_boxes)) } else { start(tab, choice) }
    expect tab.stored(:local, "design") == saving.write(hers)
    tab.click("Cancel")
    expect tab.stored(:local, "design") == saving.write(hers) and tab.is_disabled("Undo")
  }
}

test "a drawer that's saved as a file opens just as it was" {
  tab = open_with(four_boxes)
  before = compartments(tab)
  tab.click("Save as a file")
  start(tab, "Workshop drawer")
  tab.click("Replace")
  open_file(tab, tab.downloads()[0].text())
  expect compartments(tab) == before
}

// The page wrote this before compartments had rows, and gave the sizes and outlines below.
const saved_earlier = [
  `{"unit":"millimeters","drawer":{"width":4000,"depth":4500,"height":700},"board":{"thickness":30,`,
  `"height":500,"fit":"easy","has_frame":false},"finger_room":60,"layout":{"split":["y",{"group":{`,
  `"id":1,"name":"","things":[{"id":2,"name":"Jars","shape":"jar","length":1050,"width":450,`,
  `"height":450,"count":6,"is_stacked":false}],"is_turned":false,"appetite":"fair"}},{"split":["x",`,
  `{"group":{"id":3,"name":"Odds","things":[{"id":4,"name":"Erasers","shape":"eraser","length":600,`,
  `"width":220,"height":120,"count":4,"is_stacked":false},{"id":5,"name":"Forks","shape":"fork",`,
  `"length":2000,"width":260,"height":200,"count":8,"is_stacked":true,"nesting_rise":40}],`,
  `"is_turned":true,"appetite":"snug"}},{"group":{"id":6,"name":"","things":[],"is_turned":false,`,
  `"appetite":"roomy"}}]}]}}`,
].join("")

test "a drawer that was saved earlier has the same compartments and templates" {
  tab = open_tab("/")
  tab.store(:local, "design", saved_earlier)
  tab.reload()
  expect compartments(tab) == ["Jars: 399 × 177 mm", "Odds: 212 × 269 mm", "Spare: 184 × 269 mm"]
  tab.click(role(:tab, "Cut"))
  expect not tab.is_checked("Lay out on boards")
  tab.click("SVG for a laser cutter")
  expect outlines_in(tab.downloads()[0].text()) == [
    "0,0 211.9,0 211.9,25 215.1,25 215.1,0 399,0 399,50 0,50",
    "0,0 272,0 272,50 3.1,50 3.1,25 0,25",
  ]
}

test "an example has no liner, and neither has a file that was saved earlier" {
  tab = open_tab("/")
  enter(tab, "Liner", "10")
  match each(Example.all.map(it => some(it)) + [none]) {
    some(example) => start(tab, example.label)
    none => open_file(tab, saved_earlier)
  }

  tab.click("Replace")
  expect tab.value("Liner") == "0"
}

test "emptying the drawer keeps the liner, which can leave strips of under 10 mm" {
  tab = open_tab("/")
  enter(tab, "Liner", "10")
  start(tab, "Empty drawer")
  expect tab.is_visible(question)
  tab.click("Replace")
  expect names(tab).is_empty() and tab.value("Liner") == "10"

  for _ in 0..2 { tab.click("Empty space") }
  (height, strips) = each(("20", "7 mm"), ("15", "2 mm"))
  enter(tab, "Drawer height", height)
  tab.click(role(:tab, "Cut"))
  expect tab.texts(css(".stats dd"))[2] == strips
}

test "a drawer whose file has the highest id is still there after an addition and a reload" {
  tab = open_with(four_boxes)
  open_file(tab, `{"drawer": {}, "layout": {"group": {"id": 4294967295, "name": "Mine"}}}`)
  tab.click("Replace")
  tab.click("Add Forks")
  tab.reload()
  expect names(tab).sorted() == ["Forks", "Mine"]
}

test "she's told if the drawer that was kept can't be read, until she starts another" {
  tab = open_tab("/")
  expect warnings(tab).is_empty()
  tab.store(:local, "design", each(`{"drawer": {"wid`, `{"drawer": {"width": 1}}`))
  tab.reload()
  expect warnings(tab) == [
    "The drawer that was kept in this browser can't be read, so this is an example. Changing it replaces that drawer.",
  ]
  enter(tab, "Drawer width", "600")
  expect warnings(tab).is_empty()
}

test "some other file leaves the drawer alone" {
  tab = open_with(four_boxes)
  open_file(tab, each("hello", "shopping list", `{"name": "a package"}`, `{}`))
  expect tab.is_visible("That file isn't a drawer that was saved from this page.")
  expect not tab.is_visible(question) and names(tab).size == 4
}

test "keys turn and remove the selected compartment, but not from a field or another step" {
  tab = open_with(four_boxes)
  tab.click("Edit Box 1")
  tab.press_in("Label", "delete")
  tab.click(role(:tab, "Cut"))
  tab.press("delete")
  expect tab.is_disabled("Undo")
  tab.click(role(:tab, "Arrange"))
  tab.press("r")
  expect tab.texts(css(".sizes dd"))[1] == "90 × 60 mm"
  tab.press("delete")
  expect names(tab) == ["Box 2", "Box 3", "Box 4"]
}

test "the help opens and closes" {
  tab = open_tab("/")
  tab.click("Help")
  expect tab.is_visible("Turn the selected compartment")
  tab.click("Close")
  expect not tab.is_visible("Turn the selected compartment")
}

test "clicking and typing at random breaks nothing" {
  set_time_limit(120s)
  tab = open_tab("/")
  tab.run_random_steps(60)
}

test "every step fits a phone" {
  tab = open_tab("/")
  tab.resize(360, 740)
  tab.click(role(:tab, each("Arrange", "Cut", "Assemble")))
  expect not tab.overflows_horizontally(css("html"))
}
