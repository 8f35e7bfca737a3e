// The search, as the page runs it. rules/arrange.tests has what it finds.
import test_tabs { css, wait }
import ./pages { compartments, enter, four_boxes, names, open_on_boards, open_with, warnings }
import ./rules/design { Design, Drawer }
import ./rules/group { Group }
import ./rules/layout { Layout }
import ./rules/samples { beside, box }

with test_tabs

test "the page finds an arrangement that fits, as one step to undo" {
  tab = open_with(four_boxes)
  enter(tab, "Drawer depth", "140")
  enter(tab, "Drawer width", "400")
  expect tab.count(css(".overflow")) == 1
  tab.click(each("Arrange for me", "Find one that fits"))
  wait(1s)
  expect tab.count(css(".overflow")) == 0 and tab.count(css(".pile")) == 4
  tab.click("Undo")
  expect tab.count(css(".overflow")) == 1
}

test "twelve spice jars are found room for, in a drawer that's too narrow for one row" {
  tab = open_with(Design {})
  tab.click("Add Spice jars")
  enter(tab, "How many Spice jars", "12")
  expect warnings(tab) == ["This arrangement is 175 mm too wide for the drawer."]
  tab.click("Find one that fits")
  wait(1s)
  expect warnings(tab).is_empty() and tab.count(css("[data-thing='Spice jars']")) == 12
}

test "the page says so if nothing fits" {
  tab = open_with(four_boxes)
  enter(tab, "Drawer depth", "60")
  tab.click("Arrange for me")
  wait(1s)
  expect tab.is_visible("No arrangement was found that fits. Try again, or take something out.")
}

test "the page says so if there's no other arrangement" {
  tab = open_with(Design { layout: Layout.group(Group { id: 1 }) })
  tab.click("Arrange for me")
  wait(1s)
  expect tab.is_visible("No other arrangement was found.")
  expect compartments(tab) == ["Spare: 399 × 449 mm"]
}

// The first box is too long for the drawer whichever way it lies, so no arrangement is any closer.
test "a search that gets no closer to fitting leaves her arrangement alone" {
  layout = beside(box(1, 50, 600), beside(box(2, 40, 50), beside(box(3, 40, 50), box(4, 40, 50))))
  tab = open_with(Design { layout })
  tab.click("Find one that fits")
  wait(1s)
  expect tab.is_visible("No arrangement was found that fits. Try again, or take something out.")
  expect names(tab) == ["Box 1", "Box 2", "Box 3", "Box 4"] and tab.is_disabled("Undo")
}

test "a search goes on if the board is changed meanwhile, but not if the drawer is" {
  tab = open_on_boards(Design {
    drawer: Drawer { width: 4000, depth: 1000 },
    layout: box(1, 50, 200),
  })

  tab.click("Find one that fits")
  (field, is_found) = each(("Kerf", true), ("Board thickness", false))
  expect tab.attribute("Find one that fits", "aria-busy") == "true"
  enter(tab, field, "2")
  wait(1s)
  expect warnings(tab).is_empty() == is_found and tab.value(field) == "2"
}
