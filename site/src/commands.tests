// The keys, and the help that lists them.
import test_tabs { css, open_tab, role }
import ./pages { enter, four_boxes, names, open_with }

with test_tabs

test "keys turn and remove the selected compartment, but not from a field or another step" {
  tab = open_with(four_boxes)
  tab.click("Edit Box 1")
  tab.press_in("Label", "delete")
  tab.click(role(:tab, "Cut"))
  tab.press("delete")
  expect tab.is_disabled("Undo")
  tab.click(role(:tab, "Arrange"))
  tab.press("r")
  expect tab.texts(css(".sizes dd"))[1] == "90 × 60 mm"
  tab.press("delete")
  expect names(tab) == ["Box 2", "Box 3", "Box 4"]
}

test "keys undo and redo a label, and open the help" {
  tab = open_tab("/")
  tab.click("Edit Forks")
  enter(tab, "Label", "Mine")
  tab.click("Done")
  tab.press("ctrl+z")
  expect names(tab)[2] == "Forks"
  tab.press("ctrl+shift+z")
  expect names(tab)[2] == "Mine" and not tab.is_visible("How it works")
  tab.press("?")
  expect tab.is_visible(role(:heading, "How it works"))
}

test "Escape leaves nothing selected" {
  tab = open_tab("/")
  tab.click("Edit Forks")
  expect tab.texts(css(".selected .tag span")) == ["Forks"]
  tab.press("escape")
  expect tab.count(css(".compartment.selected")) == 0 and tab.is_visible("Edit Forks")
}

test "the help opens and closes" {
  tab = open_tab("/")
  tab.click("Help")
  expect tab.is_visible("Turn the selected compartment")
  tab.click("Close")
  expect not tab.is_visible("Turn the selected compartment")
}
