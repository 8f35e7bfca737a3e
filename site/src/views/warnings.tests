import test_tabs { css, open_tab }
import ../pages { enter, open_with, warnings }
import ../rules/design { Design }
import ../rules/samples { behind, beside, box }

with test_tabs

test "lowering the drawer flags whatever is then too tall, in words and in the picture" {
  tab = open_tab("/")
  expect warnings(tab).is_empty()
  enter(tab, "Drawer height", "49")
  expect warnings(tab) == [
    "Too tall: Rolling pin, at 50 mm. The drawer won't close over more than 49 mm.",
    "Too tall: Spoons, at 50 mm. The drawer won't close over more than 49 mm.",
    "Too tall: Whisk, at 62 mm. The drawer won't close over more than 49 mm.",
    "A close shave: Forks, with 1 mm to spare overhead.",
  ]
  expect tab.count(css(".too-tall")) == 3
}

test "a stack that's too tall can be spread out" {
  tab = open_tab("/")
  enter(tab, "Drawer height", "49")
  tab.click(css(".alert.danger button", text: "Spread them out"))
  expect tab.count(css("[data-thing=Spoons]")) == 8
  expect not warnings(tab).any(text => text.contains("Spoons"))
}

test "strips that lock into nothing are pointed out, until there's a frame" {
  tab = open_with(Design { layout: beside(box(1, 50, 50), beside(box(2, 50, 50), box(3, 50, 50))) })
  expect warnings(tab) == ["Nothing holds strips A and B upright."]
  tab.click("Add a frame")
  expect warnings(tab).is_empty() and tab.is_checked("Frame round the outside")
}

test "an end that has no room for a slot is pointed out" {
  layout = beside(behind(box(1, 50, 100), box(2, 50, 100)), behind(box(3, 50, 102), box(4, 50, 98)))
  tab = open_with(Design { finger_room: 0, layout })
  enter(tab, "Drawer depth", "204")
  expect warnings(tab) == ["There's no room for a slot at one end of strip C, so that needs glue."]
}
