// Undo and Redo, and the drawer that the browser keeps.
import random
import test_tabs { BrowserTab, open_tab, role }
import ./pages {
  choose_file, choose_new, compartments, enter, four_boxes, open_with, replace_question, warnings,
}
import ./rules/catalog { Example }
import ./rules/reading { outlines_in }
import ./rules/saving

with test_tabs

test "a measurement is kept after a reload, and can be undone and redone" {
  tab = open_with(four_boxes)
  enter(tab, "Drawer width", "42 cm")
  expect tab.value("Drawer width") == "420"
  tab.click("Undo")
  expect tab.value("Drawer width") == "304" and tab.is_disabled("Undo")
  tab.click("Redo")
  tab.reload()
  expect tab.value("Drawer width") == "420"
}

test "Undo doesn't erase another tab's work" {
  (first, second) = (open_with(four_boxes), open_tab("/"))
  enter(first, "Drawer width", "400")
  enter(second, "Drawer depth", "500")
  expect first.value("Drawer depth") == "500" and second.value("Drawer width") == "400"
  expect first.is_disabled("Undo")
}

fn hold_up(tab: BrowserTab, field: Str, presses: Int) {
  tab.focus(field)
  for _ in 0..presses { tab.press("up") }
}

test "Undo brings back her kitchen, after 300 changes to each drawer that followed it" {
  set_time_limit(120s)
  tab = open_tab("/")
  tab.click("Edit Forks")
  enter(tab, "Label", "Mine")
  for (example, width) in [("Workshop drawer", "750"), ("Desk drawer", "680")][..each(1, 2)] {
    choose_new(tab, example)
    tab.click("Replace")
    hold_up(tab, "Drawer width", 300)
    expect tab.value("Drawer width") == width
  }

  while not tab.is_visible("Edit Mine") and tab.is_enabled("Undo") { tab.click("Undo") }
  expect tab.is_visible("Edit Mine") and tab.value("Drawer width") == "560"
}

type Deed = empty | example | open | change | undo | redo

// Does each deed in turn, and gives the drawers that were replaced, as they were saved.
fn replaced_by(tab: BrowserTab, deeds: [Deed]) -> List<Text?> {
  var replaced = List<Text?>()
  for deed in deeds {
    before = tab.stored(:local, "design")
    match deed {
      :empty => choose_new(tab, "Empty drawer")
      :example => choose_new(tab, "Workshop drawer")
      :open => choose_file(tab, saving.write(four_boxes))
      :change => hold_up(tab, "Drawer depth", 1)
      :undo => if tab.is_enabled("Undo") { tab.click("Undo") }
      :redo => if tab.is_enabled("Redo") { tab.click("Redo") }
    }

    if tab.is_visible(replace_question) { tab.click("Replace") }
    if deed is :empty | :example | :open { replaced.push(before) }
  }

  replaced
}

// What's saved now, and after each press of Undo until that's disabled.
fn undo_all(tab: BrowserTab) -> List<Text?> {
  var seen: List<Text?> = [tab.stored(:local, "design")]
  while tab.is_enabled("Undo") {
    tab.click("Undo")
    seen.push(tab.stored(:local, "design"))
  }

  seen
}

test "whatever she does, and however long she goes on, Undo reaches each drawer that was replaced" {
  set_time_limit(120s)
  seed = each(0..20)
  var rng = random.new(seed)
  deeds = List.filled_by(12, _ => Deed.all[rng.below(Deed.all.size)])
  tab = open_with(four_boxes)
  replaced = replaced_by(tab, deeds + [:empty])
  hold_up(tab, "Drawer width", if seed < 3 { 210 } else { 1 })
  seen = undo_all(tab)
  expect replaced.all(drawer => seen.has(drawer))
}

test "a change after undoing past a replaced drawer doesn't lose it" {
  tab = open_with(four_boxes)
  replaced = replaced_by(tab, [:change, each(Deed.empty, :example, :open), :undo, :undo])
  hold_up(tab, "Drawer width", 1)
  expect tab.is_disabled("Redo")
  expect undo_all(tab)[1..] == [some(saving.write(four_boxes))] + replaced
}

// The page wrote this before compartments had rows, and gave the sizes and outlines below.
const saved_earlier = [
  `{"unit":"millimeters","drawer":{"width":4000,"depth":4500,"height":700},"board":{"thickness":30,`,
  `"height":500,"fit":"easy","has_frame":false},"finger_room":60,"layout":{"split":["y",{"group":{`,
  `"id":1,"name":"","things":[{"id":2,"name":"Jars","shape":"jar","length":1050,"width":450,`,
  `"height":450,"count":6,"is_stacked":false}],"is_turned":false,"appetite":"fair"}},{"split":["x",`,
  `{"group":{"id":3,"name":"Odds","things":[{"id":4,"name":"Erasers","shape":"eraser","length":600,`,
  `"width":220,"height":120,"count":4,"is_stacked":false},{"id":5,"name":"Forks","shape":"fork",`,
  `"length":2000,"width":260,"height":200,"count":8,"is_stacked":true,"nesting_rise":40}],`,
  `"is_turned":true,"appetite":"snug"}},{"group":{"id":6,"name":"","things":[],"is_turned":false,`,
  `"appetite":"roomy"}}]}]}}`,
].join("")

test "a drawer that was saved earlier has the same compartments and templates" {
  tab = open_tab("/")
  tab.store(:local, "design", saved_earlier)
  tab.reload()
  expect compartments(tab) == ["Jars: 399 × 177 mm", "Odds: 212 × 269 mm", "Spare: 184 × 269 mm"]
  tab.click(role(:tab, "Cut"))
  expect not tab.is_checked("Lay out on boards")
  tab.click("SVG for a laser cutter")
  expect outlines_in(tab.downloads()[0].text()) == [
    "0,0 211.9,0 211.9,25 215.1,25 215.1,0 399,0 399,50 0,50",
    "0,0 272,0 272,50 3.1,50 3.1,25 0,25",
  ]
}

test "an example has no liner, and neither has a file that was saved earlier" {
  tab = open_tab("/")
  enter(tab, "Liner", "10")
  match each(Example.all.map(it => some(it)) + [none]) {
    some(example) => choose_new(tab, example.label)
    none => choose_file(tab, saved_earlier)
  }

  tab.click("Replace")
  expect tab.value("Liner") == "0"
}

test "she's told if the drawer that was kept can't be read, until she starts another" {
  tab = open_tab("/")
  expect warnings(tab).is_empty()
  tab.store(:local, "design", each(`{"drawer": {"wid`, `{"drawer": {"width": 1}}`))
  tab.reload()
  expect warnings(tab) == [
    "The drawer that was kept in this browser can't be read, so this is an example. Changing it replaces that drawer.",
  ]
  enter(tab, "Drawer width", "600")
  expect warnings(tab).is_empty()
}

test "the page goes on working if the browser can't save" {
  tab = open_with(four_boxes)
  tab.set_storage_full(true)
  enter(tab, "Drawer width", "400")
  enter(tab, "Drawer depth", "500")
  expect tab.value("Drawer width") == "400" and tab.value("Drawer depth") == "500"
}
