import test_tabs { css, open_tab, wait }
import ./player { tallies }

with test_tabs

test "the arrows pick a visitor and a floor, and wrap around" {
  tab = open_tab("/")
  tab.press("left")
  expect tab.texts(css(".paper dd")) == ["pink", "Secret", "cheese"]
  tab.press("down")
  expect tab.is_focused("Floor 3: Anything about geese")
  tab.press("up")
  tab.press("enter")
  expect tallies(tab) == ["1", "3", "2/10"]
}

test "a key that's held down sends only one visitor" {
  tab = open_tab("/")
  tab.focus("Floor 2: Blue forms")
  key = each("2", "enter")
  tab.key_down(key)
  wait(500ms)
  tab.key_repeat(key)
  expect tallies(tab) == ["1", "3", "2/10"]
}

test "P takes a break, during which nobody can be sent" {
  tab = open_tab("/")
  tab.press("p")
  tab.press("2")
  expect tab.is_visible("Back to work")
  tab.press("escape")
  expect tallies(tab) == ["0", "3", "3/10"] and not tab.is_visible("Back to work")
}

test "a visitor who is sent by a key in the middle of a drag isn't sent again" {
  tab = open_tab("/")
  tab.hover(css(".paper"))
  tab.pointer_down()
  tab.point_at(css("#floor-1"), 30, 30)
  (key, expected) = each(("2", "1 3 2/10"), ("3", "0 4 3/10"))
  tab.press(key)
  wait(500ms)
  tab.pointer_up()
  expect tallies(tab).join(" ") == expected
}
