import test_tabs { css, open_tab, role }
import ../pages {
  enter, four_boxes, lined_kitchen, open_at, open_on_boards, open_with, stock_fields, warnings,
}
import ../rules/catalog { Example }
import ../rules/design { Design }

with test_tabs

test "a measurement that can't be used is explained and put back" {
  tab = open_with(four_boxes)
  typed = each("", "thick", "0", "21", "-3")
  enter(tab, "Board thickness", typed)
  expect tab.is_visible("Board thickness has to be from 0.5 to 20 mm, so “{typed}” wasn't used.")
  expect tab.value("Board thickness") == "3" and tab.is_disabled("Undo")
}

test "the arrow keys stop at the ends of a field's range, and say nothing of it" {
  tab = open_tab("/")
  for (field, end, key) in [("Drawer width", "1500", "up"), ("Finger room", "0", "down")] {
    enter(tab, field, end)
    tab.press_in(field, key)
  }

  expect tab.value("Drawer width") == "1500" and tab.value("Finger room") == "0"
  expect not tab.screen().contains("has to be from")
  enter(tab, "Drawer width", "1501")
  expect tab.screen().contains("has to be from")
}

test "inches take fractions, and changing units changes no length" {
  tab = open_with(four_boxes)
  tab.click("Inches")
  enter(tab, "Board thickness", "1/4")
  tab.press_in("Board thickness", "down")
  expect tab.value("Board thickness") == "3/16" and tab.value("Drawer width") == "11.97"
  tab.click("Millimeters")
  expect tab.value("Board thickness") == "4.8" and tab.value("Drawer width") == "304"
}

test "dividers that are taller than the drawer are cut down" {
  tab = open_with(four_boxes)
  enter(tab, "Divider height", "90")
  expect tab.is_visible("They're cut down to 67 mm, so that the drawer closes.")
}

test "a liner cuts the dividers down once they'd catch, and changes neither height as typed" {
  tab = open_with(lined_kitchen(0))
  expect tab.is_visible(
    "Measure inside. The height is from the bare floor to whatever the drawer slides under."
  )

  enter(tab, "Liner", "2")
  expect not tab.screen().contains("cut down")
  enter(tab, "Liner", "2.1")
  expect tab.is_visible("They're cut down to 69.9 mm, so that the drawer closes.")
  expect tab.value("Divider height") == "70" and tab.value("Drawer height") == "75"
  tab.click("Undo")
  expect tab.value("Liner") == "2"
  tab.click(role(:tab, "Cut"))
  expect tab.texts(css(".stats dd"))[2] == "70 mm"
}

test "a liner in inches is kept after a reload" {
  tab = open_with(lined_kitchen(0))
  tab.click("Inches")
  enter(tab, "Liner", "1/8")
  if each(false, true) { tab.reload() }
  expect tab.value("Liner") == "1/8"
  tab.click(role(:tab, "Cut"))
  expect tab.texts(css(".stats dd"))[2] == "2.71 in" and tab.is_visible("22.01 × 18.86 in")

  tab.click(role(:tab, "Arrange"))
  tab.click("Millimeters")
  expect tab.value("Liner") == "3.2"
  expect tab.is_visible("They're cut down to 68.8 mm, so that the drawer closes.")
}

test "a liner that can't be used is explained and put back" {
  tab = open_with(lined_kitchen(32))
  typed = each("10.1", "-1", "cork")
  enter(tab, "Liner", typed)
  expect tab.is_visible("Liner has to be from 0 to 10 mm, so “{typed}” wasn't used.")
  expect tab.value("Liner") == "3.2" and tab.is_disabled("Undo")
}

test "a thicker board can be what stops an arrangement from fitting" {
  tab = open_with(four_boxes)
  enter(tab, "Drawer width", "164")
  expect warnings(tab).is_empty() and tab.count(css(".overflow")) == 0
  enter(tab, "Board thickness", "5")
  expect warnings(tab) == ["This arrangement is 2 mm too wide for the drawer."]
  enter(tab, "Finger room", "20")
  expect warnings(tab) == ["This arrangement is 62 mm too wide and 22 mm too deep for the drawer."]
  expect tab.count(css(".overflow")) == 2
}

test "the switch is off in every example, and shows the four fields" {
  tab = open_at("Cut", each(Example.all).design())
  expect not tab.is_checked("Lay out on boards") and not tab.is_visible("Kerf")
  tab.click("Lay out on boards")
  expect tab.is_visible("Kerf") and stock_fields(tab) == ["600", "300", "5", "0.2"]
}

test "each of the board's fields takes its limits, and explains anything else and puts it back" {
  tab = open_on_boards(Example.kitchen.design())
  (field, least, most, refused) = each(
    ("Board length", "100", "3000", ["99.9", "3000.1"]),
    ("Board width", "10", "1500", ["9.9", "1500.1"]),
    ("Margin", "0", "50", ["-1", "50.1"]),
    ("Kerf", "0", "5", ["5.1", "wide"]),
  )

  for typed in refused {
    enter(tab, field, typed)
    expect tab.is_visible("{field} has to be from {least} to {most} mm, so “{typed}” wasn't used.")
    expect stock_fields(tab) == ["600", "300", "5", "0.2"]
  }

  for typed in [least, most] {
    enter(tab, field, typed)
    expect tab.value(field) == typed
  }
}

test "in inches, only a kerf that isn't whole sixteenths shows three decimals" {
  tab = open_on_boards(Design { ..Example.kitchen.design(), unit: :inches })
  expect stock_fields(tab) == ["23.62", "11 13/16", "0.20", "0.008"]
  enter(tab, "Kerf", "0.125")
  expect tab.value("Kerf") == "1/8"
  enter(tab, "Kerf", "3 mm")
  expect tab.value("Kerf") == "0.118"
}

test "the board is kept after a reload and while the switch is off, which can be undone" {
  tab = open_on_boards(Design { ..Example.kitchen.design(), unit: :inches })
  enter(tab, "Board length", "24")
  enter(tab, "Board width", "12")
  tab.reload()
  tab.click(role(:tab, "Cut"))
  expect stock_fields(tab) == ["24", "12", "0.20", "0.008"]
  tab.click("Lay out on boards")
  expect not tab.is_visible("Kerf")
  tab.click(each("Undo", "Lay out on boards"))
  expect tab.is_checked("Lay out on boards") and stock_fields(tab) == ["24", "12", "0.20", "0.008"]

  tab.click(role(:tab, "Arrange"))
  tab.click("Millimeters")
  tab.click(role(:tab, "Cut"))
  expect stock_fields(tab) == ["609.6", "304.8", "5", "0.2"]
}
