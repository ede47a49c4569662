import test_tabs { BrowserTab, becomes_true, css, open_tab, wait }
import ./player { give_up, send_right, send_wrong, tallies }

with test_tabs

// Directs two visitors and makes one mistake.
fn play_short_day(tab: BrowserTab) {
  send_right(tab)
  send_wrong(tab)
  send_right(tab)
}

test "the eleventh visitor ends the day, and nobody can be sent after that" {
  tab = open_tab("/")
  send_right(tab)
  expect becomes_true(1m, () => tallies(tab)[2] == "10/10")
  expect not tab.is_visible("The lobby has overflowed")
  expect becomes_true(10s, () => tab.is_visible("The lobby has overflowed"))
  tab.press_in(css("#floor-1"), "enter")
  expect tallies(tab) == ["1", "3", "11/10"] and tab.is_disabled("Tea break")
}

test "the portrait has every office on its floor, the crowd, and the day's figures" {
  tab = open_tab("/")
  play_short_day(tab)
  newest = tab.texts(css("#floor-4 .name"))[0]
  give_up()
  expect tab.texts(css(".caption")) == [
    "1. General Inquiries",
    "2. Office of Glum Affairs",
    "3. Department of Geese",
    "4. {newest}",
  ]
  expect tab.count(css("#portrait .story")) == 4 and tab.count(css("#portrait .person")) == 11
  expect tab.texts(css(".inscription")) == ["4 floors · 2 visitors directed"]
  expect tab.texts(css(".review dd")) == ["2", "1", "Decorative Obstacle"]

  tab.click("Start a new day")
  expect tallies(tab) == ["0", "3", "3/10"] and tab.is_visible("Floor 2: Blue forms")
}

test "the portrait can be saved as a picture" {
  tab = open_tab("/")
  play_short_day(tab)
  give_up()
  tab.click("Save the portrait")
  [file] = tab.downloads() else panic("there should be one download")
  expect file.name == "ministry-of-directions.svg"
  expect file.body.contains(`xmlns="http://www.w3.org/2000/svg"`)
  expect file.body.contains("4 floors · 2 visitors directed")
}

test "a visitor who is being dragged when the day ends is put down" {
  tab = open_tab("/")
  send_right(tab)
  tab.hover(css(".paper"))
  tab.pointer_down()
  tab.point_at(css("#floor-3"), 30, 30)
  tab.set_frame_rate(1)
  expect tab.is_visible(css(".carried"))
  give_up()
  tab.press_in("Start a new day", "enter")
  expect not tab.is_visible(css(".carried"))
  tab.pointer_up()
  expect tallies(tab) == ["0", "3", "3/10"]
}
