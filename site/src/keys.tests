import test_tabs { css, open_tab, wait }
import ./player {
  answering_floor, directed, open_tower, right_floor, serve_until_form_for, tallies,
}

with test_tabs

test "a digit sends the visitor to that floor, if there is one" {
  tab = open_tab("/")
  for key in ["0", "4", "ctrl+1"] { tab.press(key) }
  expect tallies(tab) == ["0", "3", "3/10"]
  tab.press("2")
  expect tallies(tab) == ["1", "3", "2/10"]
}

test "the arrows pick a visitor and a floor, and wrap around" {
  tab = open_tab("/")
  tab.press("left")
  expect tab.texts(css(".paper dd")) == ["pink", "Secret", "cheese"]
  tab.press("down")
  expect tab.is_focused("Floor 3: Anything about geese")
  tab.press("up")
  tab.press("enter")
  expect tallies(tab) == ["1", "3", "2/10"]
}

test "a key that's held down sends only one visitor" {
  tab = open_tab("/")
  tab.focus("Floor 2: Blue forms")
  key = each("2", "enter")
  tab.key_down(key)
  wait(500ms)
  tab.key_repeat(key)
  expect tallies(tab) == ["1", "3", "2/10"]
}

test "P takes a break, during which nobody can be sent" {
  tab = open_tab("/")
  tab.press("p")
  tab.press("2")
  expect tab.is_visible("Back to work")
  tab.press("escape")
  expect tallies(tab) == ["0", "3", "3/10"] and not tab.is_visible("Back to work")
}

test "a visitor who is sent by a key in the middle of a drag isn't sent again" {
  tab = open_tab("/")
  tab.hover(css(".paper"))
  tab.pointer_down()
  tab.point_at(css("#floor-1"), 30, 30)
  (key, expected) = each(("2", "1 3 2/10"), ("3", "0 4 3/10"))
  tab.press(key)
  wait(500ms)
  tab.pointer_up()
  expect tallies(tab).join(" ") == expected
}

test "a quick typist's numbers each send their own visitor" {
  tab = open_tab("/")
  for key in ["2", "3", "1"] {
    tab.press(key)
    wait(200ms)
  }

  expect tallies(tab) == ["3", "3", "0/10"]
}

test "typing 1 and then 0 sends the visitor to floor 10" {
  set_time_limit(120s)
  tab = open_tower(12)
  serve_until_form_for(tab, 10)
  before = directed(tab)
  tab.press("1")
  expect tallies(tab)[..2] == ["{before}", "12"]
  expect tab.texts(css(".typed > *")) == ["1", "Type another digit, or press Enter"]

  wait(2s)
  tab.press("0")
  expect tallies(tab)[..2] == ["{before + 1}", "12"]
  expect tab.texts(css("#floor-10 .answer")) == ["Received"] and tab.count(css(".typed")) == 0
}

// Every order here is a mistake, so the tower has each height in turn.
test "a typed floor is the one that answers, however tall the tower is" {
  set_time_limit(240s)
  tab = open_tab("/")
  for floors in 3..96 {
    // The top floor, and those on both sides of the last digit that needs an Enter.
    wanted = [floors, max(floors / 10, 1), floors / 10 + 1][floors % 3]
    belongs_on = right_floor(tab)
    floor = if wanted == belongs_on { wanted % floors + 1 } else { wanted }
    for digit in "{floor}".chars { tab.press("{digit}") }
    if floor * 10 <= floors { tab.press("enter") }

    answers_from = if floor > belongs_on { floor + 1 } else { floor }
    expect answering_floor(tab) == answers_from
    expect tallies(tab)[..2] == ["0", "{floors + 1}"]
    wait(400ms)
  }
}
