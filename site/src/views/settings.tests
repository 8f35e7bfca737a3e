import test_tabs { css, open_tab }
import ../pages { enter, four_boxes, open_with, warnings }

with test_tabs

test "a measurement is kept after a reload, and can be undone and redone" {
  tab = open_with(four_boxes)
  enter(tab, "Drawer width", "42 cm")
  expect tab.value("Drawer width") == "420"
  tab.click("Undo")
  expect tab.value("Drawer width") == "304" and tab.is_disabled("Undo")
  tab.click("Redo")
  tab.reload()
  expect tab.value("Drawer width") == "420"
}

test "a measurement that can't be used is explained and put back" {
  tab = open_with(four_boxes)
  typed = each("", "thick", "0", "21", "-3")
  enter(tab, "Board thickness", typed)
  expect tab.is_visible("Board thickness has to be from 0.5 to 20 mm, so “{typed}” wasn't used.")
  expect tab.value("Board thickness") == "3" and tab.is_disabled("Undo")
}

test "inches take fractions, and changing units changes no length" {
  tab = open_with(four_boxes)
  tab.click("Inches")
  enter(tab, "Board thickness", "1/4")
  tab.press_in("Board thickness", "down")
  expect tab.value("Board thickness") == "3/16" and tab.value("Drawer width") == "11.97"
  tab.click("Millimeters")
  expect tab.value("Board thickness") == "4.8" and tab.value("Drawer width") == "304"
}

test "dividers that are taller than the drawer are cut down" {
  tab = open_with(four_boxes)
  enter(tab, "Divider height", "90")
  expect tab.is_visible("They're cut down to 67 mm, so that the drawer closes.")
}

test "a thicker board can be what stops an arrangement from fitting" {
  tab = open_with(four_boxes)
  enter(tab, "Drawer width", "164")
  expect warnings(tab).is_empty() and tab.count(css(".overflow")) == 0
  enter(tab, "Board thickness", "5")
  expect warnings(tab) == ["This arrangement is 2 mm too wide for the drawer."]
  enter(tab, "Finger room", "20")
  expect warnings(tab) == ["This arrangement is 62 mm too wide and 22 mm too deep for the drawer."]
  expect tab.count(css(".overflow")) == 2
}

test "Undo doesn't erase another tab's work" {
  (first, second) = (open_with(four_boxes), open_tab("/"))
  enter(first, "Drawer width", "400")
  enter(second, "Drawer depth", "500")
  expect first.value("Drawer depth") == "500" and second.value("Drawer width") == "400"
  expect first.is_disabled("Undo")
}

test "the page goes on working if the browser can't save" {
  tab = open_with(four_boxes)
  tab.set_storage_full(true)
  enter(tab, "Drawer width", "400")
  enter(tab, "Drawer depth", "500")
  expect tab.value("Drawer width") == "400" and tab.value("Drawer depth") == "500"
}
