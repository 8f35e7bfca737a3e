// Helpers for the page's tests.
import test_tabs { BrowserTab, css, open_tab, role }
import ./rules/catalog { Example }
import ./rules/design { Design, DividerSettings, Drawer, Liner }
import ./rules/samples { behind, beside, box }
import ./rules/saving

// With its finger room of 5 mm and its 3 mm board, this needs 163 × 223 mm of a floor that's 303 ×
// 263. So each column gets 70 mm more, and each row 20. Boxes 1 and 2 are on the left.
pub const four_boxes = Design {
  drawer: Drawer { width: 3040, depth: 2640 },
  finger_room: 50,
  layout: beside(behind(box(1, 50, 80), box(2, 50, 120)), behind(box(3, 90, 80), box(4, 90, 120))),
}

// The kitchen is 75 mm high, so these dividers of 70 mm are cut down by any liner over 2 mm.
pub fn lined_kitchen(liner: Liner) -> Design {
  kitchen = Example.kitchen.design()
  Design {
    ..kitchen,
    drawer: Drawer { ..kitchen.drawer, liner },
    dividers: DividerSettings { ..kitchen.dividers, height: 700 },
  }
}

pub fn open_with(design: Design) -> BrowserTab {
  tab = open_tab("/")
  tab.store(:local, "design", saving.write(design))
  tab.reload()
  tab
}

pub fn open_at(step: Str, design: Design) -> BrowserTab {
  tab = open_with(design)
  tab.click(role(:tab, step))
  tab
}

// At the Cut step, with the switch turned on.
pub fn open_on_boards(design: Design) -> BrowserTab {
  tab = open_at("Cut", design)
  tab.click("Lay out on boards")
  tab
}

pub fn enter(tab: BrowserTab, field: Str, text: Str) {
  tab.type(field, text)
  tab.press_in(field, "enter")
}

pub fn choose_new(tab: BrowserTab, choice: Str) {
  tab.click("New drawer")
  tab.click(role(:menuitem, choice))
}

pub fn choose_file(tab: BrowserTab, contents: Str) {
  tab.add_file("drawer.json", "application/json", contents.bytes)
  tab.type(css("input[type=file]"), "drawer.json")
}

pub const replace_question = "Replace your drawer?"

pub fn stock_fields(tab: BrowserTab) -> List<Text> {
  ["Board length", "Board width", "Margin", "Kerf"].map(field => tab.value(field))
}

pub fn warnings(tab: BrowserTab) -> List<Text> { tab.texts(css(".warnings p")) }

// Each compartment's name and size, as the list gives them.
pub fn compartments(tab: BrowserTab) -> List<Text> {
  if tab.is_visible("Done") { tab.click("Done") }
  (names, sizes) = (tab.texts(css(".compartments span")), tab.texts(css(".compartments small")))
  List.filled_by(names.size, i => "{names[i]}: {sizes[i]}")
}

pub fn names(tab: BrowserTab) -> List<Text> { compartments(tab).map(line => Text(line.cut(':').0)) }
