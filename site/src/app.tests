import test_tabs { css, open_tab }

with test_tabs

test "the directory begins with blue forms on two and geese on three" {
  tab = open_tab("/")
  expect tab.texts(css(".floor-number")) == ["3", "2", "1"]
  expect tab.texts(css(".sign")) == ["Anything about geese", "Blue forms", "Everything else"]
  expect tab.count(css(".story")) == 3
}
