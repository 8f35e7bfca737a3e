// New, Open and Save, and the question before a drawer is replaced.
import test_tabs { BrowserTab, css, open_tab, role }
import ../pages {
  choose_file, choose_new, compartments, enter, four_boxes, names, open_on_boards, open_with,
  replace_question, stock_fields,
}
import ../rules/catalog { Example }
import ../rules/design { Design, DividerSettings, Drawer }
import ../rules/edits
import ../rules/saving
import ../rules/stock { StockBoard }

with test_tabs

test "emptying the drawer keeps its measurements, and can be undone" {
  tab = open_with(four_boxes)
  choose_new(tab, "Empty drawer")
  tab.click("Replace")
  expect names(tab).is_empty() and tab.value("Drawer width") == "304"
  tab.press("ctrl+z")
  expect names(tab).size == 4
}

test "emptying the drawer keeps the liner, which can leave strips of under 10 mm" {
  tab = open_tab("/")
  enter(tab, "Liner", "10")
  choose_new(tab, "Empty drawer")
  expect tab.is_visible(replace_question)
  tab.click("Replace")
  expect names(tab).is_empty() and tab.value("Liner") == "10"

  for _ in 0..2 { tab.click("Empty space") }
  (height, strips) = each(("20", "7 mm"), ("15", "2 mm"))
  enter(tab, "Drawer height", height)
  tab.click(role(:tab, "Cut"))
  expect tab.texts(css(".stats dd"))[2] == strips
}

test "emptying the drawer keeps the board" {
  tab = open_on_boards(four_boxes)
  for (field, typed) in [
    ("Board length", "900"), ("Board width", "80"), ("Margin", "3"), ("Kerf", "1"),
  ] {
    enter(tab, field, typed)
  }

  choose_new(tab, "Empty drawer")
  tab.click("Replace")
  tab.click(role(:tab, "Cut"))
  expect tab.is_visible("Nothing to make yet") and stock_fields(tab) == ["900", "80", "3", "1"]
}

test "an example opens at the first step, in the units that were chosen" {
  tab = open_with(four_boxes)
  tab.click("Inches")
  tab.click(role(:tab, "Cut"))
  choose_new(tab, "Desk drawer")
  tab.click("Replace")
  expect tab.value("Drawer width") == "14.96" and names(tab)[0] == "Ruler"
}

fn open_widened_desk() -> BrowserTab {
  tab = open_with(Example.desk.design())
  enter(tab, "Drawer width", "390")
  tab
}

test "her drawer outlasts a click on an example, and a reload" {
  tab = open_widened_desk()
  choose_new(tab, "Workshop drawer")
  tab.reload()
  expect tab.value("Drawer width") == "390"
}

test "a drawer is replaced once she agrees, and Undo brings it back" {
  tab = open_widened_desk()
  is_from_file = each(false, true)
  for answer in ["Cancel", "Replace"] {
    if is_from_file {
      choose_file(tab, saving.write(Example.workshop.design()))
    } else {
      choose_new(tab, "Workshop drawer")
    }

    expect tab.is_visible(replace_question)
    tab.click(answer)
    expect tab.value("Drawer width") == if answer == "Cancel" { "390" } else { "450" }
  }

  expect names(tab)[0] == "Duct tape"
  tab.click("Undo")
  expect tab.value("Drawer width") == "390" and names(tab)[0] == "Ruler"
}

test "no key changes the drawer or the selection while she's asked, and Escape cancels" {
  tab = open_widened_desk()
  tab.click("Edit Ruler")
  hers = tab.stored(:local, "design")
  choose_new(tab, "Workshop drawer")
  for key in [each("r", "delete", "ctrl+z"), "escape"] {
    expect tab.is_visible(replace_question)
    tab.press(key)
  }

  expect not tab.is_visible(replace_question) and tab.stored(:local, "design") == hers
  expect tab.is_visible(role(:heading, "Ruler"))
}

test "there's no question over an example in either unit, or over an empty drawer" {
  tab = open_with(each(Example.all.map(it => it.design()) + [Design { finger_room: 0 }]))
  tab.click(each("Millimeters", "Inches"))
  if each(true, false) {
    choose_new(tab, "Empty drawer")
    expect not tab.is_visible(replace_question) and names(tab).is_empty()
  } else {
    choose_file(tab, saving.write(four_boxes))
    expect not tab.is_visible(replace_question) and names(tab).size == 4
  }
}

test "what another tab changes while she's asked isn't lost" {
  (first, second) = (open_with(four_boxes), open_tab("/"))
  choose_new(first, "Empty drawer")
  enter(second, "Drawer width", "500")
  first.click("Replace")
  expect first.value("Drawer width") == "500" and names(first).is_empty()
  first.click("Undo")
  expect first.value("Drawer width") == "500" and names(first).size == 4
}

// The desk example, with one small change of each kind.
fn reworked_desks() -> List<Design> {
  desk = Example.desk.design()
  (group, thing) = (desk.groups()[1].id, desk.things()[0].id)
  [
    Design { ..desk, drawer: Drawer { ..desk.drawer, height: 601 } },
    Design { ..desk, drawer: Drawer { ..desk.drawer, liner: 1 } },
    Design { ..desk, dividers: DividerSettings { ..desk.dividers, fit: :loose } },
    Design { ..desk, finger_room: 59 },
    Design { ..desk, stock: StockBoard { kerf: 3 } },
    edits.with_group_changed(desk, group, it => it.name = "Mine"),
    edits.with_group_changed(desk, group, it => it.rows = 2),
    edits.with_thing_changed(desk, thing, it => it.length = 3000),
    edits.swapped(desk, group, desk.groups()[2].id),
  ]
}

test "no way of starting another drawer touches her work before she has answered" {
  set_time_limit(120s)
  hers = each(reworked_desks())
  tab = open_with(hers)
  for choice in ["Empty drawer", "Kitchen drawer", "Desk drawer", "Workshop drawer", "a file"] {
    if choice == "a file" {
      choose_file(tab, saving.write(four_boxes))
    } else {
      choose_new(tab, choice)
    }

    expect tab.stored(:local, "design") == saving.write(hers)
    tab.click("Cancel")
    expect tab.stored(:local, "design") == saving.write(hers) and tab.is_disabled("Undo")
  }
}

test "a drawer that's saved as a file opens just as it was" {
  tab = open_with(four_boxes)
  before = compartments(tab)
  tab.click("Save as a file")
  choose_new(tab, "Workshop drawer")
  tab.click("Replace")
  choose_file(tab, tab.downloads()[0].text())
  expect compartments(tab) == before
}

test "a drawer whose file has the highest id is still there after an addition and a reload" {
  tab = open_with(four_boxes)
  choose_file(tab, `{"drawer": {}, "layout": {"group": {"id": 4294967295, "name": "Mine"}}}`)
  tab.click("Replace")
  tab.click("Add Forks")
  tab.reload()
  expect names(tab).sorted() == ["Forks", "Mine"]
}

test "some other file leaves the drawer alone" {
  tab = open_with(four_boxes)
  choose_file(tab, each("hello", "shopping list", `{"name": "a package"}`, `{}`))
  expect tab.is_visible("That file isn't a drawer that was saved from this page.")
  expect not tab.is_visible(replace_question) and names(tab).size == 4
}
