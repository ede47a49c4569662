import test_tabs { css, open_tab, wait }
import ./art/symbols { paper_of, stamp_outline, subject_outline }
import ./player { give_up, send_wrong }

with test_tabs

test "the directory begins with blue forms on two and geese on three" {
  tab = open_tab("/")
  expect tab.texts(css(".floor-number")) == ["3", "2", "1"]
  expect tab.texts(css(".sign")) == ["Anything about geese", "Blue forms", "Everything else"]
  expect tab.count(css(".story")) == 3
}

test "a tower of nine floors fits a phone, and so does its portrait" {
  set_time_limit(120s)
  tab = open_tab("/")
  tab.resize(390, 760)
  for _ in 0..6 { send_wrong(tab) }
  wait(2s)
  expect not tab.overflows_horizontally(css("html, header, .plate, .paper"))
  expect tab.bounding_box(css("#floor-9")).y > tab.bounding_box(css("#tower")).y
  expect tab.bounding_box(css("#floor-1")).y + 29.0 < tab.bounding_box(css(".desk")).y

  give_up()
  expect tab.bounding_box(css("#portrait")).width > 300.0
}

test "random use breaks nothing" {
  set_time_limit(120s)
  open_tab("/").run_random_steps(40)
}

test "a visitor is drawn holding their own form" {
  tab = open_tab("/")
  shapes = [
    "[fill='{paper_of(:yellow)}']",
    "[d='{stamp_outline(:urgent)}']",
    "[d='{subject_outline(:geese)}']",
  ]
  for shape in shapes {
    expect tab.count(css("#visitor-1 {shape}")) == 1 and tab.count(css("#visitor-0 {shape}")) == 0
  }
}
