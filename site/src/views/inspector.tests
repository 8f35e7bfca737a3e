import test_tabs { BrowserTab, css, role, wait }
import ../pages { compartments, enter, four_boxes, names, open_with, warnings }
import ../rules/catalog { Example, Kind }
import ../rules/design { Design, DividerSettings }
import ../rules/group { Group }
import ../rules/layout { Layout }
import ../rules/samples { beside, box }
import ../rules/thing { Thing }

with test_tabs

fn pick(tab: BrowserTab, path: [Str]) {
  tab.click(path[0])
  for item in path[1..] { tab.click(role(:menuitem, item)) }
}

test "the list gives each compartment's size between the dividers" {
  tab = open_with(four_boxes)
  expect compartments(tab)
    == ["Box 1: 130 × 110 mm", "Box 2: 130 × 150 mm", "Box 3: 170 × 110 mm", "Box 4: 170 × 150 mm"]
  enter(tab, "Board thickness", "9")
  expect compartments(tab)[3] == "Box 4: 167 × 147 mm"
  tab.click("Inches")
  expect compartments(tab)[3] == "Box 4: 6.57 × 5.79 in"
}

test "a compartment grows with its thing, and turns with it" {
  tab = open_with(four_boxes)
  tab.click("Edit Box 1")
  enter(tab, "Width of Box 1", "70")
  expect tab.texts(css(".sizes dd")) == ["140 × 110 mm", "80 × 90 mm"]
  enter(tab, "How many Box 1", "2")
  expect tab.texts(css(".sizes dd")) == ["176 × 110 mm", "152 × 90 mm"]
  tab.click("Turn")
  expect tab.texts(css(".sizes dd"))[1] == "90 × 152 mm"
}

test "snug compartments leave the spare space to the others" {
  tab = open_with(four_boxes)
  for name in ["Box 1", "Box 2"] {
    tab.click("Edit {name}")
    tab.click("Snug")
    tab.click("Done")
  }

  expect compartments(tab)[0] == "Box 1: 60 × 110 mm"
}

test "a roomy compartment takes three shares of the spare space to a fair one's one" {
  tab = open_with(Design { layout: beside(box(1, 50, 50), box(2, 50, 50)) })
  expect compartments(tab) == ["Box 1: 198 × 449 mm", "Box 2: 198 × 449 mm"]
  tab.click("Edit Box 1")
  tab.click("Roomy")
  expect compartments(tab) == ["Box 1: 266 × 449 mm", "Box 2: 130 × 449 mm"]
}

test "a stack is flagged once it's too tall" {
  tab = open_with(four_boxes)
  tab.click("Edit Box 1")
  enter(tab, "How many Box 1", "8")
  tab.click("Stack Box 1")
  expect warnings(tab)
    == ["Too tall: Box 1, at 80 mm. The drawer won't close over more than 70 mm."]
  enter(tab, "Rise of Box 1", "4")
  expect tab.is_visible("The stack is 38 mm tall.") and warnings(tab).is_empty()
}

test "forks that are made lower still nest, unless each was adding its whole height" {
  tab = open_with(Example.kitchen.design())
  tab.click("Edit Forks")
  expect ["How many", "Height of", "Rise of"].map(field => tab.value("{field} Forks"))
    == ["8", "20", "4"]

  does_nest = each(true, false)
  if not does_nest {
    enter(tab, "Rise of Forks", "20")
    expect tab.is_visible("The stack is 160 mm tall.")
  }

  enter(tab, "Height of Forks", "9")
  (height, rise) = if does_nest { (37, "4") } else { (72, "9") }
  expect tab.is_visible("The stack is {height} mm tall.") and tab.value("Rise of Forks") == rise
}

test "a blank name or an impossible count isn't taken" {
  tab = open_with(four_boxes)
  tab.click("Edit Box 1")
  enter(tab, "Name of Box 1", "  ")
  enter(tab, "How many Box 1", each("0", "25", ""))
  tab.click("Done")
  expect tab.is_disabled("Undo")
}

test "a count that can't be used is explained and put back" {
  tab = open_with(four_boxes)
  tab.click("Edit Box 1")
  enter(tab, "How many Box 1", "30")
  expect tab.value("How many Box 1") == "1"
  expect tab.is_visible("There can be from 1 to 24, so “30” wasn't used.")
}

test "whatever is entered as a count, the field then says how many are in the drawer" {
  set_time_limit(120s)
  tab = open_with(four_boxes)
  tab.click("Edit Box 1")
  var count = "1"
  for typed in List.filled_by(28, i => "{i - 1}") + ["", "2.5", "9".repeat(30)] {
    enter(tab, "How many Box 1", typed)
    is_allowed = typed.to_int() is some(1..=24)
    if is_allowed { count = typed }
    expect tab.value("How many Box 1") == count
    expect "{tab.count(css("[data-thing='Box 1']"))}" == count
    expect tab.screen().contains("from 1 to 24, so “{typed}”") == not is_allowed
  }
}

// A drawer of 400 × 450 mm, with these things in its one compartment, which is selected.
fn open_compartment(things: List<Thing>) -> BrowserTab {
  tab = open_with(Design { layout: Layout.group(Group { id: 1, name: "Mine", things }) })
  tab.click("Edit Mine")
  tab
}

fn least_needed(tab: BrowserTab) -> Text { tab.texts(css(".sizes dd"))[1] }

const jars = Thing { ..Kind.spice_jars.thing(), id: 2 }

test "twelve jars need the floor of their rows, and turn as a block" {
  tab = open_compartment([Thing { ..jars, count: 12 }])
  expect tab.value("Rows") == "1" and least_needed(tab) == "574 × 117 mm"
  enter(tab, "Rows", "2")
  expect least_needed(tab) == "292 × 224 mm"
  enter(tab, "Rows", "5")
  expect least_needed(tab) == "151 × 545 mm"
  expect warnings(tab) == ["This arrangement is 96 mm too deep for the drawer."]
  enter(tab, "Rows", "3")
  expect least_needed(tab) == "198 × 331 mm" and warnings(tab).is_empty()
  tab.click("Turn")
  expect least_needed(tab) == "331 × 198 mm" and tab.count(css(".pile")) == 12
}

test "a row that stays empty takes no floor, and a change of rows can be undone" {
  tab = open_compartment([jars])
  enter(tab, "Rows", "3")
  expect least_needed(tab) == "57 × 224 mm"
  tab.click("Undo")
  expect tab.value("Rows") == "1" and least_needed(tab) == "104 × 117 mm"
}

test "rows that can't be used are explained and put back, and the last good ones are saved" {
  tab = open_compartment([
    Thing { ..Kind.forks.thing(), id: 2 },
    Thing { ..Kind.eraser.thing(), id: 3, count: 4 },
  ])
  enter(tab, "Rows", "2")
  for typed in ["0", "25", "1.5", ""] {
    enter(tab, "Rows", typed)
    expect tab.is_visible("There can be from 1 to 24, so “{typed}” wasn't used.")
    expect tab.value("Rows") == "2"
  }

  tab.reload()
  tab.click("Edit Mine")
  expect tab.value("Rows") == "2" and least_needed(tab) == "62 × 398 mm"
  enter(tab, "Rows", "24")
  expect tab.value("Rows") == "24"
}

test "an entry that's left unfinished goes to the thing that it was typed for" {
  tab = open_with(four_boxes)
  tab.click("Edit Box 1")
  tab.type("Name of Box 1", "Keys")
  tab.click(css("[data-thing='Box 4']"))
  expect tab.value("Name of Box 4") == "Box 4"
  expect names(tab) == ["Keys", "Box 2", "Box 3", "Box 4"]
}

test "the menu joins, splits, swaps and moves groups" {
  tab = open_with(four_boxes)
  tab.click("Edit Box 1")
  pick(tab, ["Move compartment", "In with", "Box 4"])
  expect tab.is_visible(role(:heading, "Box 4 & Box 1"))
  pick(tab, ["Move Box 4", "Behind", "Box 2"])
  expect names(tab) == ["Box 4", "Box 2", "Box 3", "Box 1"]
  tab.click("Edit Box 2")
  pick(tab, ["Move compartment", "Swap with", "Box 3"])
  pick(tab, ["Move compartment", "Along the left"])
  expect names(tab) == ["Box 2", "Box 4", "Box 3", "Box 1"]
}

test "a rolling pin lies along an empty space at the front, whether it's moved or dragged there" {
  tab = open_with(Example.kitchen.design())
  tab.click("Empty space")
  pick(tab, ["Move compartment", "Along the front"])
  if each(false, true) {
    wait(1s)
    tab.drag(css("[data-thing='Rolling pin']"), css(".compartment.selected"))
  } else {
    tab.click("Done")
    tab.click("Edit Rolling pin")
    pick(tab, ["Move compartment", "In with", "Spare"])
  }

  expect warnings(tab).is_empty() and least_needed(tab) == "392 × 62 mm"
  expect compartments(tab)[8..] == ["Rolling pin: 553 × 76 mm"]
}

test "twelve jars keep their three rows in an empty space" {
  tab = open_with(Design { dividers: DividerSettings { has_frame: true } })
  tab.click("Add Spice jars")
  enter(tab, "How many Spice jars", "12")
  enter(tab, "Rows", "3")
  tab.click("Empty space")
  tab.click("Done")
  tab.click("Edit Spice jars")
  pick(tab, ["Move compartment", "In with", "Spare"])
  expect tab.value("Rows") == "3" and least_needed(tab) == "198 × 331 mm"
  expect compartments(tab) == ["Spice jars: 393 × 443 mm"] and warnings(tab).is_empty()
  tab.click("Undo")
  expect names(tab).sorted() == ["Spare", "Spice jars"]
}

test "a label goes with its compartment into one that has none" {
  (own, title) = each(("", "Sunday best"), ("Cutlery", "Cutlery"))
  tab = open_with(Example.kitchen.design())
  for (name, label) in [("Knives", own), ("Forks", "Sunday best")] {
    if tab.is_visible("Done") { tab.click("Done") }
    tab.click("Edit {name}")
    enter(tab, "Label", label)
  }

  pick(tab, ["Move compartment", "In with", if own == "" { "Knives" } else { own }])
  expect tab.value("Label") == title and tab.is_visible(role(:heading, title))
  expect tab.is_visible("Name of Knives") and tab.is_visible("Name of Forks")
}

test "a labeled compartment can be removed and brought back" {
  tab = open_with(four_boxes)
  tab.click("Edit Box 3")
  enter(tab, "Label", "Odds and ends")
  tab.click("Remove compartment")
  expect compartments(tab)[2] == "Box 4: 170 × 263 mm"
  tab.click("Undo")
  expect names(tab) == ["Box 1", "Box 2", "Odds and ends", "Box 4"]
}

test "one of two things can be removed and brought back, and a lone one has no such buttons" {
  tab = open_with(Example.kitchen.design())
  tab.click("Edit Whisk & Spatula")
  expect tab.is_visible("Remove Whisk") and tab.is_visible("Move Whisk")
  tab.click("Remove Spatula")
  expect tab.is_visible(role(:heading, "Whisk"))
  expect tab.texts(css(".sizes dd")) == ["112 × 395 mm", "74 × 282 mm"]
  expect not tab.is_visible("Remove Whisk") and not tab.is_visible("Move Whisk")
  tab.click("Undo")
  expect compartments(tab)[8] == "Whisk & Spatula: 170 × 395 mm"
}
