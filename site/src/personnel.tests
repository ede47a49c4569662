import test_tabs { BrowserTab, css, open_tab }
import ./player { give_up, send_right, send_wrong }

with test_tabs

fn play_day(tab: BrowserTab, directed: Int) {
  for _ in 0..directed { send_right(tab) }
  give_up()
}

test "the best day outlasts a reload and a worse day" {
  tab = open_tab("/")
  play_day(tab, 2)
  tab.reload()
  play_day(tab, 1)
  expect tab.texts(css(".best")) == ["Your best day against the clock: 2 directed"]
}

test "a day without the clock sets no record" {
  tab = open_tab("/")
  tab.click("Play without the clock")
  for _ in 0..3 { send_right(tab) }
  tab.reload()
  play_day(tab, 1)
  expect tab.texts(css(".best")) == ["Your best day against the clock: 1 directed"]
}

test "muting is remembered" {
  tab = open_tab("/")
  expect tab.attribute("Mute", "aria-pressed") == "false"
  tab.click("Mute")
  tab.reload()
  expect tab.attribute("Mute", "aria-pressed") == "true"
}
