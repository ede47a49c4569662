import test_tabs { css, open_tab }

with test_tabs

test "the directory begins with blue forms on two and geese on three" {
  tab = open_tab("/")
  expect tab.texts(css(".floor-number")) == ["3", "2", "1"]
  expect tab.texts(css(".sign")) == ["Anything about geese", "Blue forms", "Everything else"]
  expect tab.count(css(".story")) == 3
}

test "the desk has the form of the first in line, until someone else is picked" {
  tab = open_tab("/")
  expect tab.count(css(".visitor")) == 3
  expect tab.texts(css(".paper dd")) == ["blue", "Approved", "hats"]
  tab.click("Visitor 2, with a yellow form stamped Urgent about geese")
  expect tab.texts(css(".paper dd")) == ["yellow", "Urgent", "geese"]
}
