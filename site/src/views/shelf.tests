import test_tabs { css, role, wait }
import ../pages { enter, four_boxes, names, open_on_boards, open_with, warnings }
import ../rules/design { Design, Drawer, most_compartments }
import ../rules/samples { beside, box, row_of_boxes }

with test_tabs

test "things are added to an empty drawer, each in a compartment of its own" {
  tab = open_with(Design {})
  expect tab.is_visible("An empty drawer") and tab.is_disabled("Arrange for me")
  tab.click("Add Forks")
  tab.click("Add Forks")
  tab.click("Desk")
  tab.click("Add Pens")
  tab.click("Empty space")
  expect tab.texts(css(".tag span")).sorted() == ["Forks", "Forks", "Pens", "Spare"]
  expect tab.count(css(".piece")) == 6 and not tab.is_visible("An empty drawer")
}

test "a thing of her own is ready to be named and measured" {
  tab = open_with(Design {})
  tab.click("Your own thing")
  expect tab.is_focused("Name of New thing")
  enter(tab, "Name of New thing", "Torch")
  enter(tab, "Length of Torch", "15 cm")
  tab.type("Picture of Torch", "marker")
  expect tab.texts(css(".sizes dd")) == ["399 × 449 mm", "52 × 162 mm"]
  expect tab.value("Picture of Torch") == "marker"
}

test "a whisk is put where it fits, though a near miss is more compact" {
  tab = open_with(Design { drawer: Drawer { width: 4000, depth: 3000 } })
  for kind in ["Rolling pin", "Spice jars", "Whisk"] { tab.click("Add {kind}") }
  expect warnings(tab).filter(text => text.starts_with("This arrangement")) == []
  expect names(tab).size == 3
  tab.click(role(:tab, "Cut"))
  expect tab.count(css(".sheet")) > 0
}

test "a thing that fits nowhere is still added, and warned of" {
  tab = open_with(Design { drawer: Drawer { width: 2000, depth: 2000 } })
  tab.click("Add Rolling pin")
  expect names(tab) == ["Rolling pin"]
  expect warnings(tab) == ["This arrangement is 193 mm too deep for the drawer."]
}

test "a ladle that's too tall is flagged as soon as it's added" {
  tab = open_with(Design {})
  tab.click("Add Ladle")
  expect warnings(tab)
    == ["Too tall: Ladle, at 80 mm. The drawer won't close over more than 70 mm."]
}

const full_drawer = Design { layout: row_of_boxes(most_compartments, 5, 5) }

test "there's a limit to the compartments" {
  tab = open_with(full_drawer)
  tab.click("Empty space")
  expect tab.is_visible("A drawer can have up to 40 compartments.")
  expect tab.count(css(".compartment")) == 40
}

test "a thing of her own that's refused doesn't send her to rename another" {
  tab = open_with(full_drawer)
  tab.click("Edit Box 7")
  tab.click("Your own thing")
  expect not tab.is_focused("Name of Box 7")
}

test "whichever addition is refused, the drawer, the selection and the focus stay as they were" {
  set_time_limit(120s)
  tab = open_with(full_drawer)
  if each(true, false) { tab.click("Edit Box 7") }
  before = tab.texts(css(".panel h2"))
  button = each("Your own thing", "Empty space", "Add Forks")
  tab.click(button)
  expect tab.is_disabled("Undo") and tab.texts(css(".panel h2")) == before
  expect tab.is_focused(button)
}

test "the page finds an arrangement that fits, as one step to undo" {
  tab = open_with(four_boxes)
  enter(tab, "Drawer depth", "140")
  enter(tab, "Drawer width", "400")
  expect tab.count(css(".overflow")) == 1
  tab.click(each("Arrange for me", "Find one that fits"))
  wait(1s)
  expect tab.count(css(".overflow")) == 0 and tab.count(css(".piece")) == 4
  tab.click("Undo")
  expect tab.count(css(".overflow")) == 1
}

test "twelve spice jars are found room for, in a drawer that's too narrow for one row" {
  tab = open_with(Design {})
  tab.click("Add Spice jars")
  enter(tab, "How many Spice jars", "12")
  expect warnings(tab) == ["This arrangement is 175 mm too wide for the drawer."]
  tab.click("Find one that fits")
  wait(1s)
  expect warnings(tab).is_empty() and tab.count(css("[data-thing='Spice jars']")) == 12
}

test "the page says so if nothing fits" {
  tab = open_with(four_boxes)
  enter(tab, "Drawer depth", "60")
  tab.click("Arrange for me")
  wait(1s)
  expect tab.is_visible("No arrangement was found that fits. Try again, or take something out.")
}

// The first box is too long for the drawer whichever way it lies, so no arrangement is any closer.
test "a search that gets no closer to fitting leaves her arrangement alone" {
  layout = beside(box(1, 50, 600), beside(box(2, 40, 50), beside(box(3, 40, 50), box(4, 40, 50))))
  tab = open_with(Design { layout })
  tab.click("Find one that fits")
  wait(1s)
  expect tab.is_visible("No arrangement was found that fits. Try again, or take something out.")
  expect names(tab) == ["Box 1", "Box 2", "Box 3", "Box 4"] and tab.is_disabled("Undo")
}

test "a search goes on if the board is changed meanwhile, but not if the drawer is" {
  tab = open_on_boards(Design {
    drawer: Drawer { width: 4000, depth: 1000 },
    layout: box(1, 50, 200),
  })

  tab.click("Find one that fits")
  (field, is_found) = each(("Kerf", true), ("Board thickness", false))
  expect tab.attribute("Find one that fits", "aria-busy") == "true"
  enter(tab, field, "2")
  wait(1s)
  expect warnings(tab).is_empty() == is_found and tab.value(field) == "2"
}
