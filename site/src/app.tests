import test_tabs { css, open_tab, role }

with test_tabs

test "the first visit shows a kitchen drawer" {
  tab = open_tab("/")
  expect tab.count(css(".compartment")) == 9
  expect tab.count(css(".pile")) == 11
}

test "clicking and typing at random breaks nothing" {
  set_time_limit(120s)
  tab = open_tab("/")
  tab.run_random_steps(60)
}

test "every step fits a phone" {
  tab = open_tab("/")
  tab.resize(360, 740)
  tab.click(role(:tab, each("Arrange", "Cut", "Assemble")))
  expect not tab.overflows_horizontally(css("html"))
}
