import test_tabs { css, role }
import ../pages { enter, names, open_with, warnings }
import ../rules/design { Design, Drawer, most_compartments }
import ../rules/samples { row_of_boxes }

with test_tabs

test "things are added to an empty drawer, each in a compartment of its own" {
  tab = open_with(Design {})
  expect tab.is_visible("An empty drawer") and tab.is_disabled("Arrange for me")
  tab.click("Add Forks")
  tab.click("Add Forks")
  tab.click("Desk")
  tab.click("Add Pens")
  tab.click("Empty space")
  expect tab.texts(css(".tag span")).sorted() == ["Forks", "Forks", "Pens", "Spare"]
  expect tab.count(css(".pile")) == 6 and not tab.is_visible("An empty drawer")
}

test "a thing of her own is ready to be named and measured" {
  tab = open_with(Design {})
  tab.click("Your own thing")
  expect tab.is_focused("Name of New thing")
  enter(tab, "Name of New thing", "Torch")
  enter(tab, "Length of Torch", "15 cm")
  tab.type("Picture of Torch", "marker")
  expect tab.texts(css(".sizes dd")) == ["399 × 449 mm", "52 × 162 mm"]
  expect tab.value("Picture of Torch") == "marker"
}

test "a whisk is put where it fits, though a near miss is more compact" {
  tab = open_with(Design { drawer: Drawer { width: 4000, depth: 3000 } })
  for kind in ["Rolling pin", "Spice jars", "Whisk"] { tab.click("Add {kind}") }
  expect warnings(tab).filter(text => text.starts_with("This arrangement")) == []
  expect names(tab).size == 3
  tab.click(role(:tab, "Cut"))
  expect tab.count(css(".sheet")) > 0
}

test "a thing that fits nowhere is still added, and warned of" {
  tab = open_with(Design { drawer: Drawer { width: 2000, depth: 2000 } })
  tab.click("Add Rolling pin")
  expect names(tab) == ["Rolling pin"]
  expect warnings(tab) == ["This arrangement is 193 mm too deep for the drawer."]
}

test "a ladle that's too tall is flagged as soon as it's added" {
  tab = open_with(Design {})
  tab.click("Add Ladle")
  expect warnings(tab)
    == ["Too tall: Ladle, at 80 mm. The drawer won't close over more than 70 mm."]
}

const full_drawer = Design { layout: row_of_boxes(most_compartments, 5, 5) }

test "there's a limit to the compartments" {
  tab = open_with(full_drawer)
  tab.click("Empty space")
  expect tab.is_visible("A drawer can have up to 40 compartments.")
  expect tab.count(css(".compartment")) == 40
}

test "a thing of her own that's refused doesn't send her to rename another" {
  tab = open_with(full_drawer)
  tab.click("Edit Box 7")
  tab.click("Your own thing")
  expect not tab.is_focused("Name of Box 7")
}

test "whichever addition is refused, the drawer, the selection and the focus stay as they were" {
  set_time_limit(120s)
  tab = open_with(full_drawer)
  if each(true, false) { tab.click("Edit Box 7") }
  before = tab.texts(css(".panel h2"))
  button = each("Your own thing", "Empty space", "Add Forks")
  tab.click(button)
  expect tab.is_disabled("Undo") and tab.texts(css(".panel h2")) == before
  expect tab.is_focused(button)
}
