// A click that's made straight from a field. test/clicks.py tries that on every control.
import test_tabs { BrowserTab, css, open_tab, role }
import ./pages { open_with, warnings }
import ./rules/design { Design }
import ./rules/group { Group }
import ./rules/layout { Layout }
import ./rules/reading { corners, outlines_in }
import ./rules/thing { Thing }

with test_tabs

// Measuring moves the test to Chromium, since the simulated browser has no layout to shift.
fn open_kitchen_with_layout() -> BrowserTab {
  tab = open_tab("/")
  _ = tab.bounding_box(css(".app"))
  tab
}

test "one click takes the dividers' height and downloads them, as the note comes and as it goes" {
  tab = open_kitchen_with_layout()
  tab.click(role(:tab, "Cut"))
  for i, (typed, height) in [("80", 720), ("60", 600)] {
    tab.type("Divider height", typed)
    tab.click("SVG for a laser cutter")
    expect tab.downloads().size == i + 1
    expect tab.is_visible("They're cut down to 72 mm, so that the drawer closes.") == (i == 0)
    heights = outlines_in(tab.downloads()[i].text())
      .map(points => corners(points).map(corner => corner.y).max())
    expect heights == List.filled(10, some(height))
  }
}

test "one click takes the drawer's height and adds a ladle" {
  tab = open_kitchen_with_layout()
  tab.type("Drawer height", "52")
  tab.click("Add Ladle")
  expect tab.value("Drawer height") == "52" and tab.count(css(".compartment")) == 10
  expect tab.texts(css("[data-thing='Ladle']")) == ["Too tall"]
}

test "one click takes the dividers' height and switches the frame off" {
  tab = open_kitchen_with_layout()
  tab.type("Divider height", "80")
  tab.click("Frame round the outside")
  expect not tab.is_checked("Frame round the outside")
  tab.click(role(:tab, "Cut"))
  expect tab.texts(css(".stats dd"))[2] == "72 mm"
}

test "a click on a remedy that her entry withdraws doesn't apply the one that takes its place" {
  stack = Thing {
    id: 2,
    name: "Tins",
    length: 900,
    width: 200,
    height: 400,
    count: 3,
    is_stacked: true,
  }

  tab = open_with(Design { layout: Layout.group(Group { id: 1, things: [stack] }) })
  tab.type("Drawer height", "30")
  tab.point_at("Spread them out", 60.0, 10.0)
  tab.pointer_down()
  tab.pointer_up()
  expect warnings(tab)
    == ["Too tall: Tins, at 120 mm. The drawer won't close over more than 30 mm."]
  expect tab.is_visible("Lay it on its side")
}
