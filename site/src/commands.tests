// The keys, and the help that lists them.
import test_tabs { css, open_tab, role }
import ./pages { four_boxes, names, open_with }

with test_tabs

test "keys turn and remove the selected compartment, but not from a field or another step" {
  tab = open_with(four_boxes)
  tab.click("Edit Box 1")
  tab.press_in("Label", "delete")
  tab.click(role(:tab, "Cut"))
  tab.press("delete")
  expect tab.is_disabled("Undo")
  tab.click(role(:tab, "Arrange"))
  tab.press("r")
  expect tab.texts(css(".sizes dd"))[1] == "90 × 60 mm"
  tab.press("delete")
  expect names(tab) == ["Box 2", "Box 3", "Box 4"]
}

test "the help opens and closes" {
  tab = open_tab("/")
  tab.click("Help")
  expect tab.is_visible("Turn the selected compartment")
  tab.click("Close")
  expect not tab.is_visible("Turn the selected compartment")
}
