import test_tabs { BrowserTab, css, open_tab, role }
import ../pages { enter, four_boxes, lined_kitchen, open_at, open_on_boards, open_with, warnings }
import ../rules/catalog { Example }
import ../rules/design { Design }
import ../rules/reading { corners, outlines_in }

with test_tabs

test "a measurement is kept after a reload, and can be undone and redone" {
  tab = open_with(four_boxes)
  enter(tab, "Drawer width", "42 cm")
  expect tab.value("Drawer width") == "420"
  tab.click("Undo")
  expect tab.value("Drawer width") == "304" and tab.is_disabled("Undo")
  tab.click("Redo")
  tab.reload()
  expect tab.value("Drawer width") == "420"
}

test "a measurement that can't be used is explained and put back" {
  tab = open_with(four_boxes)
  typed = each("", "thick", "0", "21", "-3")
  enter(tab, "Board thickness", typed)
  expect tab.is_visible("Board thickness has to be from 0.5 to 20 mm, so “{typed}” wasn't used.")
  expect tab.value("Board thickness") == "3" and tab.is_disabled("Undo")
}

test "inches take fractions, and changing units changes no length" {
  tab = open_with(four_boxes)
  tab.click("Inches")
  enter(tab, "Board thickness", "1/4")
  tab.press_in("Board thickness", "down")
  expect tab.value("Board thickness") == "3/16" and tab.value("Drawer width") == "11.97"
  tab.click("Millimeters")
  expect tab.value("Board thickness") == "4.8" and tab.value("Drawer width") == "304"
}

test "dividers that are taller than the drawer are cut down" {
  tab = open_with(four_boxes)
  enter(tab, "Divider height", "90")
  expect tab.is_visible("They're cut down to 67 mm, so that the drawer closes.")
}

// Measuring moves the test to Chromium, since the simulated browser has no layout to shift.
fn open_kitchen_with_layout() -> BrowserTab {
  tab = open_tab("/")
  _ = tab.bounding_box(css(".app"))
  tab
}

test "one click takes the dividers' height and downloads them, as the note comes and as it goes" {
  tab = open_kitchen_with_layout()
  tab.click(role(:tab, "Cut"))
  for i, (typed, height) in [("80", 720), ("60", 600)] {
    tab.type("Divider height", typed)
    tab.click("SVG for a laser cutter")
    expect tab.downloads().size == i + 1
    expect tab.is_visible("They're cut down to 72 mm, so that the drawer closes.") == (i == 0)
    heights = outlines_in(tab.downloads()[i].text())
      .map(points => corners(points).map(corner => corner.y).max())
    expect heights == List.filled(10, some(height))
  }
}

test "one click takes the drawer's height and adds a ladle" {
  tab = open_kitchen_with_layout()
  tab.type("Drawer height", "52")
  tab.click("Add Ladle")
  expect tab.value("Drawer height") == "52" and tab.count(css(".compartment")) == 10
  expect tab.texts(css("[data-thing='Ladle']")) == ["Too tall"]
}

test "one click takes the dividers' height and switches the frame off" {
  tab = open_kitchen_with_layout()
  tab.type("Divider height", "80")
  tab.click("Frame round the outside")
  expect not tab.is_checked("Frame round the outside")
  tab.click(role(:tab, "Cut"))
  expect tab.texts(css(".stats dd"))[2] == "72 mm"
}

test "a liner cuts the dividers down once they'd catch, and changes neither height as typed" {
  tab = open_with(lined_kitchen(0))
  expect tab.is_visible(
    "Measure inside. The height is from the bare floor to whatever the drawer slides under."
  )

  enter(tab, "Liner", "2")
  expect not tab.screen().contains("cut down")
  enter(tab, "Liner", "2.1")
  expect tab.is_visible("They're cut down to 69.9 mm, so that the drawer closes.")
  expect tab.value("Divider height") == "70" and tab.value("Drawer height") == "75"
  tab.click("Undo")
  expect tab.value("Liner") == "2"
  tab.click(role(:tab, "Cut"))
  expect tab.texts(css(".stats dd"))[2] == "70 mm"
}

test "a liner in inches is kept after a reload" {
  tab = open_with(lined_kitchen(0))
  tab.click("Inches")
  enter(tab, "Liner", "1/8")
  if each(false, true) { tab.reload() }
  expect tab.value("Liner") == "1/8"
  tab.click(role(:tab, "Cut"))
  expect tab.texts(css(".stats dd"))[2] == "2.71 in" and tab.is_visible("22.01 × 18.86 in")

  tab.click(role(:tab, "Arrange"))
  tab.click("Millimeters")
  expect tab.value("Liner") == "3.2"
  expect tab.is_visible("They're cut down to 68.8 mm, so that the drawer closes.")
}

test "a liner that can't be used is explained and put back" {
  tab = open_with(lined_kitchen(32))
  typed = each("10.1", "-1", "cork")
  enter(tab, "Liner", typed)
  expect tab.is_visible("Liner has to be from 0 to 10 mm, so “{typed}” wasn't used.")
  expect tab.value("Liner") == "3.2" and tab.is_disabled("Undo")
}

test "a thicker board can be what stops an arrangement from fitting" {
  tab = open_with(four_boxes)
  enter(tab, "Drawer width", "164")
  expect warnings(tab).is_empty() and tab.count(css(".overflow")) == 0
  enter(tab, "Board thickness", "5")
  expect warnings(tab) == ["This arrangement is 2 mm too wide for the drawer."]
  enter(tab, "Finger room", "20")
  expect warnings(tab) == ["This arrangement is 62 mm too wide and 22 mm too deep for the drawer."]
  expect tab.count(css(".overflow")) == 2
}

test "Undo doesn't erase another tab's work" {
  (first, second) = (open_with(four_boxes), open_tab("/"))
  enter(first, "Drawer width", "400")
  enter(second, "Drawer depth", "500")
  expect first.value("Drawer depth") == "500" and second.value("Drawer width") == "400"
  expect first.is_disabled("Undo")
}

test "the page goes on working if the browser can't save" {
  tab = open_with(four_boxes)
  tab.set_storage_full(true)
  enter(tab, "Drawer width", "400")
  enter(tab, "Drawer depth", "500")
  expect tab.value("Drawer width") == "400" and tab.value("Drawer depth") == "500"
}

fn stock_fields(tab: BrowserTab) -> List<Text> {
  ["Board length", "Board width", "Margin", "Kerf"].map(field => tab.value(field))
}

test "the switch is off in every example, and shows the four fields" {
  tab = open_at("Cut", each(Example.all).design())
  expect not tab.is_checked("Lay out on boards") and not tab.is_visible("Kerf")
  tab.click("Lay out on boards")
  expect tab.is_visible("Kerf") and stock_fields(tab) == ["600", "300", "5", "0.2"]
}

test "each of the board's fields takes its limits, and explains anything else and puts it back" {
  tab = open_on_boards(Example.kitchen.design())
  (field, least, most, refused) = each(
    ("Board length", "100", "3000", ["99.9", "3000.1"]),
    ("Board width", "10", "1500", ["9.9", "1500.1"]),
    ("Margin", "0", "50", ["-1", "50.1"]),
    ("Kerf", "0", "5", ["5.1", "wide"]),
  )

  for typed in refused {
    enter(tab, field, typed)
    expect tab.is_visible("{field} has to be from {least} to {most} mm, so “{typed}” wasn't used.")
    expect stock_fields(tab) == ["600", "300", "5", "0.2"]
  }

  for typed in [least, most] {
    enter(tab, field, typed)
    expect tab.value(field) == typed
  }
}

test "in inches, only a kerf that isn't whole sixteenths shows three decimals" {
  tab = open_on_boards(Design { ..Example.kitchen.design(), unit: :inches })
  expect stock_fields(tab) == ["23.62", "11 13/16", "0.20", "0.008"]
  enter(tab, "Kerf", "0.125")
  expect tab.value("Kerf") == "1/8"
  enter(tab, "Kerf", "3 mm")
  expect tab.value("Kerf") == "0.118"
}

test "the board is kept after a reload and while the switch is off, which can be undone" {
  tab = open_on_boards(Design { ..Example.kitchen.design(), unit: :inches })
  enter(tab, "Board length", "24")
  enter(tab, "Board width", "12")
  tab.reload()
  tab.click(role(:tab, "Cut"))
  expect stock_fields(tab) == ["24", "12", "0.20", "0.008"]
  tab.click("Lay out on boards")
  expect not tab.is_visible("Kerf")
  tab.click(each("Undo", "Lay out on boards"))
  expect tab.is_checked("Lay out on boards") and stock_fields(tab) == ["24", "12", "0.20", "0.008"]

  tab.click(role(:tab, "Arrange"))
  tab.click("Millimeters")
  tab.click(role(:tab, "Cut"))
  expect stock_fields(tab) == ["609.6", "304.8", "5", "0.2"]
}

test "emptying the drawer keeps the board" {
  tab = open_on_boards(four_boxes)
  for (field, typed) in [
    ("Board length", "900"), ("Board width", "80"), ("Margin", "3"), ("Kerf", "1"),
  ] {
    enter(tab, field, typed)
  }

  tab.click("New drawer")
  tab.click(role(:menuitem, "Empty drawer"))
  tab.click("Replace")
  tab.click(role(:tab, "Cut"))
  expect tab.is_visible("Nothing to make yet") and stock_fields(tab) == ["900", "80", "3", "1"]
}
