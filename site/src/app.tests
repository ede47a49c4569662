import test_tabs { css, open_tab }
import ./art/symbols { paper_of, stamp_outline, subject_outline }
import ./player { tallies }

with test_tabs

test "the directory begins with blue forms on two and geese on three" {
  tab = open_tab("/")
  expect tab.texts(css(".floor-number")) == ["3", "2", "1"]
  expect tab.texts(css(".sign")) == ["Anything about geese", "Blue forms", "Everything else"]
  expect tab.count(css(".story")) == 3
}

test "the first game in README.md goes as it says" {
  tab = open_tab("/")
  tab.click("Play without the clock")
  expect tab.texts(css(".paper dd")) == ["blue", "Approved", "hats"]
  tab.press("2")
  expect tab.texts(css("#floor-2 .answer")) == ["Received"]
  tab.press("1")
  expect tab.texts(css("#floor-1 .answer")) == ["Not here"]

  [_, mistake, remedy] = tab.texts(css(".memo > *")) else panic("it has a title and two lines")
  expect mistake == "That was a yellow form stamped Urgent about geese. It belonged on 3."
  expect remedy == "So the Bureau of Timid Geese opens on 4, for: Yellow forms about geese."
    or remedy
      == "So the Bureau of Sudden Geese opens on 4, for: Anything stamped Urgent about geese."
  expect tallies(tab) == ["1", "4", "4/10"]
}

test "random use breaks nothing" {
  set_time_limit(120s)
  open_tab("/").run_random_steps(40)
}

test "a visitor is drawn holding their own form" {
  tab = open_tab("/")
  shapes = [
    "[fill='{paper_of(:yellow)}']",
    "[d='{stamp_outline(:urgent)}']",
    "[d='{subject_outline(:geese)}']",
  ]
  for shape in shapes {
    expect tab.count(css("#visitor-1 {shape}")) == 1 and tab.count(css("#visitor-0 {shape}")) == 0
  }
}
