// What comes of sending a visitor, and of starting over.
import test_tabs { css, open_tab, wait }
import ./player { demolish_tower, press_floor, send_right, send_wrong, tallies }

with test_tabs

test "pressing the right floor sends the visitor at the desk, and builds nothing" {
  tab = open_tab("/")
  tab.click("Floor 2: Blue forms")
  expect tallies(tab) == ["1", "3", "2/10"]
  expect tab.texts(css("#floor-2 .answer")) == ["Received"]
  expect tab.texts(css(".paper dd")) == ["yellow", "Urgent", "geese"]
}

test "a mistake builds a floor, and a memorandum explains it" {
  tab = open_tab("/")
  press_floor(tab, 1)
  expect tallies(tab) == ["0", "4", "3/10"] and tab.count(css(".story")) == 4
  expect tab.texts(css("#floor-1 .answer")) == ["Not here"]

  [geese, new, blue, rest] = tab.texts(css(".sign")) else panic("there should be four signs")
  expect [geese, blue, rest] == ["Anything about geese", "Blue forms", "Everything else"]
  name = match new {
    "Blue forms about hats" => "Bureau of Glum Hats"
    "Blue forms stamped Approved" => "Bureau of Lawful Glum Affairs"
    else => panic("that sign doesn't narrow the blue office to the form")
  }

  expect tab.texts(css("#floor-3 .name")) == [name]
  expect tab.texts(css(".memo > *")) == [
    "Memorandum No. 1",
    "That was a blue form stamped Approved about hats. It belonged on 2.",
    "So the {name} opens on 3, for: {new}.",
    "Everyone above moves up one.",
  ]
  expect tab.is_visible("Visitor 3, with a blue form stamped Approved about hats")
}

test "someone who waited through a mistake is judged by the new directory" {
  tab = open_tab("/")
  press_floor(tab, 1)
  (floor, answer) = each((4, "Received"), (3, "Not here"))
  press_floor(tab, floor)
  expect tab.texts(css(".answer")) == [answer]
}

test "starting over leaves nothing of the old day" {
  tab = open_tab("/")
  send_right(tab)
  send_wrong(tab)
  tab.click("Tea break")
  demolish_tower(tab)
  wait(1m)
  expect tallies(tab) == ["0", "3", "3/10"]
  expect tab.is_visible("To the new clerk") and tab.texts(css(".door")) == ["Max. 10"]
}

test "the lobby glows once eight are waiting, and starting over leaves the clock off" {
  set_time_limit(120s)
  tab = open_tab("/")
  tab.click("Play without the clock")
  for _ in 0..4 { send_wrong(tab) }
  expect tallies(tab)[2] == "7/10" and tab.count(css(".lobby.crowded")) == 0
  send_wrong(tab)
  expect tallies(tab)[2] == "8/10" and tab.count(css(".lobby.crowded")) == 1

  demolish_tower(tab)
  send_right(tab)
  wait(1m)
  expect tallies(tab) == ["1", "3", "3/10"]
}
