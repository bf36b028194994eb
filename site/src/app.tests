import test_tabs { css, open_tab, wait }

with test_tabs

test "cloth comes down from the counter" {
  tab = open_tab("/")
  expect tab.color_at(css(".cloth"), 520.0, 450.0).a == 0
  wait(2s)
  expect tab.color_at(css(".cloth"), 520.0, 450.0).a == 255
}
