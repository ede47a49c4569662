// The days of a week, as they're played on the page.
import test_tabs { css, open_tab, wait }
import ./player {
  direct, figures, open_before_last_visitor, open_week, send_right, send_wrong, work_days,
}

with test_tabs

test "a single day is the default, and a week can be chosen until someone is sent" {
  tab = open_tab("/")
  expect figures(tab) == "0, 3, 3/10"
  tab.click("Work a week")
  expect figures(tab) == "Monday, 15 to go, 0, 3, 3/10"
  expect tab.texts(css(".paper dd")) == ["blue", "Approved", "hats"]
  tab.click("Work a week")
  send_right(tab)
  expect figures(tab) == "1, 3, 2/10" and tab.is_disabled("Work a week")
}

test "no sixteenth visitor comes on Monday, so ten can be left waiting but not eleven" {
  tab = open_week()
  (sent, expected, overflows) =
    each((5, "Monday, 10 to go, 5, 3, 10/10", false), (4, "Monday, 11 to go, 4, 3, 11/10", true))
  direct(tab, sent)
  wait(2m)
  expect figures(tab) == expected and tab.is_visible("The lobby has overflowed") == overflows
  if overflows { expect tab.count(css("#portrait .story")) == 3 }
}

test "without the clock, one comes for each that's sent until all have come" {
  tab = open_week(has_clock: false)
  for key in ["2", "1"] { tab.press(key) }
  wait(1m)
  expect figures(tab) == "Monday, 14 to go, 1, 4, 4/10"
  direct(tab, 10)
  expect figures(tab) == "Monday, 4 to go, 11, 4, 4/10"
  direct(tab, 1)
  send_wrong(tab)
  expect figures(tab) == "Monday, 3 to go, 12, 5, 3/10"
}

test "each morning the clock waits for the first visitor, and the streak and pace begin afresh" {
  set_time_limit(120s)
  tab = open_week()
  direct(tab, 5)
  wait(5m)
  work_days(tab, 1)
  tab.hide()
  wait(1m)
  tab.show()
  expect figures(tab) == "Tuesday, 20 to go, 15, 6, 3/10" and not tab.is_visible("Back to work")

  // As on a single day, one comes after 2 seconds, and with a streak of one the next takes 5.1.
  send_right(tab)
  for (time, waiting) in [(1.5s, 2), (200ms, 3), (4.8s, 3), (400ms, 4)] {
    wait(time)
    expect figures(tab) == "Tuesday, 19 to go, 16, 6, {waiting}/10"
  }
}

test "a day's memorandum and building work don't outlast the night, but the numbering does" {
  set_time_limit(120s)
  tab = open_before_last_visitor()
  send_wrong(tab)
  work_days(tab, 1)
  expect tab.texts(css(".memo h2")) == ["Good morning"] and tab.texts(css(".door")) == ["Max. 10"]
  send_wrong(tab)
  expect tab.texts(css(".memo h2")) == ["Memorandum No. 2"]
}
