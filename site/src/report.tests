import test_tabs { BrowserTab, becomes_true, css, wait }
import ./player { direct, figures, finish_day, leave_report, open_week, right_floor }

with test_tabs

fn open_before_last_visitor() -> BrowserTab {
  tab = open_week()
  direct(tab, 14)
  expect becomes_true(10s, () => tab.is_visible(css(".paper")))
  tab
}

test "the report outlasts the presses that ended the day, and then stays until it's left" {
  set_time_limit(120s)
  tab = open_before_last_visitor()
  tab.double_click(css("#floor-{right_floor(tab)}"))
  tab.press("enter")
  expect tab.count(css(".report li")) == 3
  wait(900ms)
  tab.click("Open on Tuesday")
  tab.press_in("Open on Tuesday", "enter")
  wait(1s)

  before = tab.screen()
  tab.press("2")
  tab.click(css("#floor-1"))
  tab.hide()
  wait(1m)
  tab.show()
  expect tab.screen() == before and figures(tab) == "Monday, 0 to go, 15, 6, 0/10"

  tab.double_click("Open on Tuesday")
  wait(1m)
  expect figures(tab) == "Tuesday, 20 to go, 15, 6, 3/10"
}

test "an Enter that's held from the last send doesn't leave the report" {
  set_time_limit(120s)
  tab = open_before_last_visitor()
  tab.focus(css("#floor-{right_floor(tab)}"))
  tab.key_down("enter")
  wait(2s)
  tab.key_repeat("enter")
  tab.key_up("enter")
  expect tab.is_visible("Open on Tuesday")
  tab.press("tab")
  tab.press("enter")
  expect figures(tab) == "Tuesday, 20 to go, 15, 6, 3/10"
}
