import test_tabs { css, open_tab, wait }
import ./player { tallies }

with test_tabs

test "the arrows pick a visitor and a floor, and wrap around" {
  tab = open_tab("/")
  tab.press("left")
  expect tab.texts(css(".paper dd")) == ["pink", "Secret", "cheese"]
  tab.press("down")
  expect tab.is_focused("Floor 3: Anything about geese")
  tab.press("up")
  tab.press("enter")
  expect tallies(tab) == ["1", "3", "2/10"]
}

test "a key that's held down sends only one visitor" {
  tab = open_tab("/")
  tab.focus("Floor 2: Blue forms")
  key = each("2", "enter")
  tab.key_down(key)
  wait(500ms)
  tab.key_repeat(key)
  expect tallies(tab) == ["1", "3", "2/10"]
}
