import test_tabs { css, open_tab }
import ./art/symbols { paper_of, stamp_outline, subject_outline }

with test_tabs

test "the directory begins with blue forms on two and geese on three" {
  tab = open_tab("/")
  expect tab.texts(css(".floor-number")) == ["3", "2", "1"]
  expect tab.texts(css(".sign")) == ["Anything about geese", "Blue forms", "Everything else"]
  expect tab.count(css(".story")) == 3
}

test "random use breaks nothing" {
  set_time_limit(120s)
  open_tab("/").run_random_steps(40)
}

test "a visitor is drawn holding their own form" {
  tab = open_tab("/")
  shapes = [
    "[fill='{paper_of(:yellow)}']",
    "[d='{stamp_outline(:urgent)}']",
    "[d='{subject_outline(:geese)}']",
  ]
  for shape in shapes {
    expect tab.count(css("#visitor-1 {shape}")) == 1 and tab.count(css("#visitor-0 {shape}")) == 0
  }
}
