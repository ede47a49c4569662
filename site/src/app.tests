import test_tabs { css, open_tab, wait }
import ./art/symbols { paper_of, stamp_outline, subject_outline }
import ./player { give_up, press_floor, send_wrong, tallies }

with test_tabs

test "the directory begins with blue forms on two and geese on three" {
  tab = open_tab("/")
  expect tab.texts(css(".floor-number")) == ["3", "2", "1"]
  expect tab.texts(css(".sign")) == ["Anything about geese", "Blue forms", "Everything else"]
  expect tab.count(css(".story")) == 3
}

test "the desk has the form of the first in line, until someone else is picked" {
  tab = open_tab("/")
  expect tab.count(css(".visitor")) == 3
  expect tab.texts(css(".paper dd")) == ["blue", "Approved", "hats"]
  tab.click("Visitor 2, with a yellow form stamped Urgent about geese")
  expect tab.texts(css(".paper dd")) == ["yellow", "Urgent", "geese"]
}

test "pressing the right floor sends the visitor at the desk, and builds nothing" {
  tab = open_tab("/")
  tab.click("Floor 2: Blue forms")
  expect tallies(tab) == ["1", "3", "2/10"]
  expect tab.texts(css("#floor-2 .answer")) == ["Received"]
  expect tab.texts(css(".paper dd")) == ["yellow", "Urgent", "geese"]
}

test "a mistake builds a floor, and a memorandum explains it" {
  tab = open_tab("/")
  press_floor(tab, 1)
  expect tallies(tab) == ["0", "4", "3/10"] and tab.count(css(".story")) == 4
  expect tab.texts(css("#floor-1 .answer")) == ["Not here"]

  [geese, new, blue, rest] = tab.texts(css(".sign")) else panic("there should be four signs")
  expect [geese, blue, rest] == ["Anything about geese", "Blue forms", "Everything else"]
  name = match new {
    "Blue forms about hats" => "Bureau of Glum Hats"
    "Blue forms stamped Approved" => "Bureau of Lawful Glum Affairs"
    else => panic("that sign doesn't narrow the blue office to the form")
  }

  expect tab.texts(css("#floor-3 .name")) == [name]
  expect tab.texts(css(".memo > *")) == [
    "Memorandum No. 1",
    "That was a blue form stamped Approved about hats. It belonged on 2.",
    "So the {name} opens on 3, for: {new}.",
    "Everyone above moves up one.",
  ]
  expect tab.is_visible("Visitor 3, with a blue form stamped Approved about hats")
}

test "someone who waited through a mistake is judged by the new directory" {
  tab = open_tab("/")
  press_floor(tab, 1)
  (floor, answer) = each((4, "Received"), (3, "Not here"))
  press_floor(tab, floor)
  expect tab.texts(css(".answer")) == [answer]
}

test "someone who was picked and sent wrong leaves the desk to the first in line" {
  tab = open_tab("/")
  tab.click(css("#visitor-1"))
  press_floor(tab, 1)
  expect tab.texts(css(".paper dd")) == ["blue", "Approved", "hats"]
}

test "a tower of nine floors fits a phone, and so does its portrait" {
  set_time_limit(120s)
  tab = open_tab("/")
  tab.resize(390, 760)
  for _ in 0..6 { send_wrong(tab) }
  wait(2s)
  expect not tab.overflows_horizontally(css("html, header, .plate, .paper"))
  expect tab.bounding_box(css("#floor-9")).y > tab.bounding_box(css("#tower")).y
  expect tab.bounding_box(css("#floor-1")).y + 29.0 < tab.bounding_box(css(".desk")).y

  give_up()
  expect tab.bounding_box(css("#portrait")).width > 300.0
}

test "random use breaks nothing" {
  set_time_limit(120s)
  open_tab("/").run_random_steps(40)
}

test "a visitor is drawn holding their own form" {
  tab = open_tab("/")
  shapes = [
    "[fill='{paper_of(:yellow)}']",
    "[d='{stamp_outline(:urgent)}']",
    "[d='{subject_outline(:geese)}']",
  ]
  for shape in shapes {
    expect tab.count(css("#visitor-1 {shape}")) == 1 and tab.count(css("#visitor-0 {shape}")) == 0
  }
}
