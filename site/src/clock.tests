// When visitors come, with the clock and without it.
import test_tabs { BrowserTab, becomes_true, css, open_tab, wait }
import ./player { send_right, send_wrong, tallies }

with test_tabs

test "nobody comes in until the first visitor has been sent" {
  tab = open_tab("/")
  wait(1m)
  expect tallies(tab) == ["0", "3", "3/10"]
  send_right(tab)
  wait(1.5s)
  expect tallies(tab) == ["1", "3", "2/10"]
  wait(200ms)
  expect tallies(tab) == ["1", "3", "3/10"]
}

test "building work shuts the door for six seconds" {
  tab = open_tab("/")
  send_wrong(tab)
  wait(5.5s)
  expect tab.texts(css(".door")) == ["Works"] and tallies(tab)[2] == "3/10"
  wait(2.2s)
  expect tab.texts(css(".door")) == ["Max. 10"] and tallies(tab)[2] == "4/10"
}

test "a floor does nothing while the lobby is empty, which isn't for long" {
  tab = open_tab("/")
  for _ in 0..3 { send_right(tab) }
  expect tab.is_visible("Nobody is waiting. Enjoy it.")
  tab.click("Floor 2: Blue forms")
  expect tallies(tab) == ["3", "3", "0/10"]
  wait(200ms)
  expect tallies(tab) == ["3", "3", "1/10"]
}

test "a tea break stops the clock, and so does leaving the tab" {
  tab = open_tab("/")
  send_right(tab)
  is_leaving = each(false, true)
  if is_leaving { tab.hide() } else { tab.click("Tea break") }
  wait(5m)
  if is_leaving { tab.show() }
  tab.click("Back to work")
  expect tallies(tab) == ["1", "3", "2/10"]
  wait(2s)
  expect tallies(tab) == ["1", "3", "3/10"]
}

test "without the clock, one visitor comes for each that's sent, and eight mistakes end the day" {
  tab = open_tab("/")
  tab.click("Play without the clock")
  send_right(tab)
  wait(5m)
  expect tallies(tab) == ["1", "3", "3/10"] and tab.is_disabled("Play without the clock")
  for _ in 0..8 { send_wrong(tab) }
  expect tallies(tab) == ["1", "11", "11/10"] and tab.is_visible("The lobby has overflowed")
}

fn someone_arrives_within(tab: BrowserTab, time: Duration) -> Bool {
  waiting = tab.count(css(".visitor"))
  becomes_true(time, () => tab.count(css(".visitor")) > waiting)
}

test "a streak draws a crowd, and a mistake thins it out again" {
  set_time_limit(120s)
  tab = open_tab("/")
  for _ in 0..15 {
    send_right(tab)
    wait(200ms)
  }

  expect someone_arrives_within(tab, 6s)
  expect someone_arrives_within(tab, 2.8s)

  send_wrong(tab)
  expect someone_arrives_within(tab, 10s)
  expect not someone_arrives_within(tab, 4s)
}
