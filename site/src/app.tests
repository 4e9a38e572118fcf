import test_tabs { css, open_tab }

with test_tabs

test "the first ship waits at the quay, under its posted limit" {
  tab = open_tab("/")
  expect tab.texts(css(".hold-number")) == ["1", "2", "3"]
  expect tab.texts(css(".posted")) == ["3.0°"]
  expect tab.count(css(".load-mark")) == 2
}
