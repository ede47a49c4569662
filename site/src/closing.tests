import test_tabs { BrowserTab, becomes_true, css, open_tab, wait }
import ./player {
  direct, figures, finish_day, give_up, open_week, send_right, send_wrong, tallies, work_days,
}

with test_tabs

// Directs two visitors and makes one mistake.
fn play_short_day(tab: BrowserTab) {
  send_right(tab)
  send_wrong(tab)
  send_right(tab)
}

test "the eleventh visitor ends the day, and nobody can be sent after that" {
  tab = open_tab("/")
  send_right(tab)
  expect becomes_true(1m, () => tallies(tab)[2] == "10/10")
  expect not tab.is_visible("The lobby has overflowed")
  expect becomes_true(10s, () => tab.is_visible("The lobby has overflowed"))
  tab.press_in(css("#floor-1"), "enter")
  expect tallies(tab) == ["1", "3", "11/10"] and tab.is_disabled("Tea break")
}

test "the portrait has every office on its floor, the crowd, and the day's figures" {
  tab = open_tab("/")
  play_short_day(tab)
  newest = tab.texts(css("#floor-4 .name"))[0]
  give_up()
  expect tab.texts(css(".caption")) == [
    "1. General Inquiries",
    "2. Office of Glum Affairs",
    "3. Department of Geese",
    "4. {newest}",
  ]
  expect tab.count(css("#portrait .story")) == 4 and tab.count(css("#portrait .person")) == 11
  expect tab.texts(css(".inscription")) == ["4 floors · 2 visitors directed"]
  expect tab.texts(css(".review dd")) == ["2", "1", "Decorative Obstacle"]

  tab.click("Start a new day")
  expect tallies(tab) == ["0", "3", "3/10"] and tab.is_visible("Floor 2: Blue forms")
}

test "the tenth visitor directed earns a new rank, and eight offices upset the architect" {
  set_time_limit(120s)
  (visitors, title) = each((9, "Decorative Obstacle"), (10, "Junior Pointer"))
  tab = open_tab("/")
  tab.click("Play without the clock")
  direct(tab, visitors)
  for _ in 0..8 { send_wrong(tab) }
  wait(2s)
  expect tab.texts(css(".review dd")) == ["{visitors}", "8", title]
  expect tab.texts(css(".critique")) == ["The architect has asked for her name to be taken off it."]
  expect tab.count(css(".best")) == 0
}

test "the portrait can be saved as a picture" {
  tab = open_tab("/")
  play_short_day(tab)
  give_up()
  tab.click("Save the portrait")
  [file] = tab.downloads() else panic("there should be one download")
  expect file.name == "ministry-of-directions.svg"
  expect file.body.contains(`xmlns="http://www.w3.org/2000/svg"`)
  expect file.body.contains("4 floors · 2 visitors directed")
}

// The captions of the floors that the portrait marks as the porter's.
fn porters_captions(tab: BrowserTab) -> List<Text> { tab.texts(css("g:has(> .porters) .caption")) }

test "no night follows Friday, and a week without the clock sets no record" {
  set_time_limit(240s)
  tab = open_week(has_clock: false)
  for key in ["2", "1"] { tab.press(key) }
  wait(1s)
  work_days(tab, 1)
  expect figures(tab) == "Tuesday, 20 to go, 15, 7, 3/10"
  work_days(tab, 3)
  expect figures(tab) == "Friday, 35 to go, 90, 16, 3/10"
  finish_day(tab)
  expect tab.count(css(".report")) == 0
  wait(2s)
  expect tab.texts(css(".review h2")) == ["You made it to the weekend!"]
  expect tab.texts(css(".review dd")) == ["125", "1", "12", "Undersecretary for Upstairs"]
  expect tab.texts(css(".inscription")) == ["Friday · 16 floors · 125 visitors directed"]
  expect porters_captions(tab).size == 12 and tab.count(css(".best")) == 0

  // The first office to be added is always a Bureau, and that one was the player's.
  expect not porters_captions(tab).any(caption => caption.contains("Bureau of"))

  tab.click("Start a new week")
  expect figures(tab) == "Monday, 15 to go, 0, 3, 3/10"
}

test "a week with no mistake leaves all of the building to the porter" {
  set_time_limit(240s)
  tab = open_week(has_clock: false)
  work_days(tab, 4)
  finish_day(tab)
  wait(2s)
  expect tab.texts(css(".critique"))
    == ["Not one mistake all week. The night porter has had to do everything himself."]
  expect tab.texts(css(".review dd"))[..3] == ["125", "0", "12"]
  expect tab.texts(css(".inscription")) == ["Friday · 15 floors · 125 visitors directed"]
}

test "an overflow on Wednesday ends the week, and the portrait marks the porter's six offices" {
  set_time_limit(120s)
  tab = open_week()
  work_days(tab, 2)
  direct(tab, 1)
  give_up()
  expect tab.texts(css(".review h2")) == ["The lobby has overflowed"]
  expect tab.texts(css(".inscription")) == ["Wednesday · 9 floors · 36 visitors directed"]
  expect tab.texts(css(".review dd")) == ["36", "0", "6", "Deputy Gesturer"]
  expect tab.texts(css(".best")) == ["Your best week against the clock: 36 directed, 0 mistakes"]

  marked = porters_captions(tab)
  unmarked = tab.texts(css(".caption")).filter(caption => not marked.has(caption))
  expect unmarked.map(caption => Text(caption[3..]))
    == ["General Inquiries", "Office of Glum Affairs", "Department of Geese"]
}

test "the porter stops at 96 floors, and leaves no report" {
  set_time_limit(240s)
  tab = open_week()
  for _ in 0..92 { send_wrong(tab) }
  finish_day(tab)
  expect tab.count(css(".report")) == 0
  wait(2s)
  expect tab.texts(css(".review h2")) == ["Every form has its own office"]
  expect tab.texts(css(".inscription")) == ["Monday · 96 floors · 15 visitors directed"]
  expect tab.texts(css(".review dd"))[..3] == ["15", "92", "1"] and porters_captions(tab).size == 1
  expect tab.texts(css(".best")) == ["Your best week against the clock: 15 directed, 92 mistakes"]

  // This is the largest save that there can be.
  portrait = tab.screen()
  tab.reload()
  expect tab.screen() == portrait
}
