import test_tabs { css, open_tab }

with test_tabs

test "the first visit shows a kitchen drawer" {
  tab = open_tab("/")
  expect tab.count(css(".compartment")) == 9
  expect tab.count(css(".piece")) == 11
}
