import test_tabs { css, open_tab, role }
import ./pages { choose_new, compartments, enter, warnings }

with test_tabs

test "the first visit shows a kitchen drawer" {
  tab = open_tab("/")
  expect tab.count(css(".compartment")) == 9
  expect tab.count(css(".pile")) == 11
}

test "README.md's example goes from a drawer's measurements to its strips and templates" {
  tab = open_tab("/")
  choose_new(tab, "Empty drawer")
  for (side, length) in [("width", "300"), ("depth", "400"), ("height", "60")] {
    enter(tab, "Drawer {side}", length)
  }

  for button in ["Add Forks", "Add Knives", "Add Spoons", "Done"] { tab.click(button) }
  expect compartments(tab) == ["Spoons: 108 × 393 mm", "Knives: 86 × 393 mm", "Forks: 93 × 393 mm"]

  tab.click(role(:tab, "Cut"))
  expect warnings(tab).is_empty() and tab.is_enabled("Print the templates")
  expect tab.texts(css(".stats dd")) == ["6", "2194 mm", "50 mm", "3.2 mm"]
  expect tab.texts(css(".cut-list td:nth-child(3)"))
    == ["399 mm", "299 mm", "399 mm", "299 mm", "399 mm", "399 mm"]

  captions = tab.texts(css(".sheet .caption"))
  expect tab.count(css(".sheet")) == 4
  expect captions.size == 12 and captions.all(caption => caption.ends_with(" of 2"))
}

test "clicking and typing at random breaks nothing" {
  set_time_limit(120s)
  tab = open_tab("/")
  tab.run_random_steps(60)
}

test "every step fits a phone" {
  tab = open_tab("/")
  tab.resize(360, 740)
  tab.click(role(:tab, each("Arrange", "Cut", "Assemble")))
  expect not tab.overflows_horizontally(css("html"))
}
