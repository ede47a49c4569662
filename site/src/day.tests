import test_tabs { BrowserTab, becomes_true, css, open_tab, wait }
import ./player { Way, demolish_tower, right_floor, send_by, send_right, send_wrong, tallies }

with test_tabs

test "nobody comes in until the first visitor has been sent" {
  tab = open_tab("/")
  wait(1m)
  expect tallies(tab) == ["0", "3", "3/10"]
  send_right(tab)
  wait(1.5s)
  expect tallies(tab) == ["1", "3", "2/10"]
  wait(200ms)
  expect tallies(tab) == ["1", "3", "3/10"]
}

test "building work shuts the door for six seconds" {
  tab = open_tab("/")
  send_wrong(tab)
  wait(5.5s)
  expect tab.texts(css(".door")) == ["Works"] and tallies(tab)[2] == "3/10"
  wait(2.2s)
  expect tab.texts(css(".door")) == ["Max. 10"] and tallies(tab)[2] == "4/10"
}

test "a floor does nothing while the lobby is empty, which isn't for long" {
  tab = open_tab("/")
  for _ in 0..3 { send_right(tab) }
  expect tab.is_visible("Nobody is waiting. Enjoy it.")
  tab.click("Floor 2: Blue forms")
  expect tallies(tab) == ["3", "3", "0/10"]
  wait(200ms)
  expect tallies(tab) == ["3", "3", "1/10"]
}

test "a tea break stops the clock, and so does leaving the tab" {
  tab = open_tab("/")
  send_right(tab)
  is_leaving = each(false, true)
  if is_leaving { tab.hide() } else { tab.click("Tea break") }
  wait(5m)
  if is_leaving { tab.show() }
  tab.click("Back to work")
  expect tallies(tab) == ["1", "3", "2/10"]
  wait(2s)
  expect tallies(tab) == ["1", "3", "3/10"]
}

test "starting over leaves nothing of the old day" {
  tab = open_tab("/")
  send_right(tab)
  send_wrong(tab)
  tab.click("Tea break")
  demolish_tower(tab)
  wait(1m)
  expect tallies(tab) == ["0", "3", "3/10"]
  expect tab.is_visible("To the new clerk") and tab.texts(css(".door")) == ["Max. 10"]
}

test "the lobby glows once eight are waiting, and starting over leaves the clock off" {
  set_time_limit(120s)
  tab = open_tab("/")
  tab.click("Play without the clock")
  for _ in 0..4 { send_wrong(tab) }
  expect tallies(tab)[2] == "7/10" and tab.count(css(".lobby.crowded")) == 0
  send_wrong(tab)
  expect tallies(tab)[2] == "8/10" and tab.count(css(".lobby.crowded")) == 1

  demolish_tower(tab)
  send_right(tab)
  wait(1m)
  expect tallies(tab) == ["1", "3", "3/10"]
}

test "without the clock, one visitor comes for each that's sent, and eight mistakes end the day" {
  tab = open_tab("/")
  tab.click("Play without the clock")
  send_right(tab)
  wait(5m)
  expect tallies(tab) == ["1", "3", "3/10"] and tab.is_disabled("Play without the clock")
  for _ in 0..8 { send_wrong(tab) }
  expect tallies(tab) == ["1", "11", "11/10"] and tab.is_visible("The lobby has overflowed")
}

fn someone_arrives_within(tab: BrowserTab, time: Duration) -> Bool {
  waiting = tab.count(css(".visitor"))
  becomes_true(time, () => tab.count(css(".visitor")) > waiting)
}

test "a streak draws a crowd, and a mistake thins it out again" {
  set_time_limit(120s)
  tab = open_tab("/")
  for _ in 0..15 {
    send_right(tab)
    wait(200ms)
  }

  expect someone_arrives_within(tab, 6s)
  expect someone_arrives_within(tab, 2.8s)

  send_wrong(tab)
  expect someone_arrives_within(tab, 10s)
  expect not someone_arrives_within(tab, 4s)
}

// Each kind of press follows each kind, after each gap.
fn hurried_presses() -> List<(Way, Duration)> {
  ways = [Way.digit, Way.enter, Way.click, Way.double_click]
  [0ms, 100ms, 250ms].flat_map(gap => {
    ways.flat_map(first => ways.flat_map(second => [(first, gap), (second, gap)]))
  })
}

test "each right order sends exactly one visitor, however it's given and however soon" {
  set_time_limit(120s)
  tab = open_tab("/")
  tab.click("Play without the clock")
  var just_clicked = Set<Int>()
  for earlier, (way, gap) in hurried_presses() {
    floor = right_floor(tab)
    if way is :click | :double_click {
      // Two quick clicks on one floor would be a double click.
      if just_clicked.has(floor) {
        wait(300ms)
        just_clicked = Set()
      }

      just_clicked.add(floor)
    }

    send_by(tab, way, floor)
    wait(gap)
    expect tallies(tab) == ["{earlier + 1}", "3", "3/10"]
  }
}

test "a double press that makes a mistake makes only one" {
  tab = open_tab("/")
  is_typed = each(false, true)
  if is_typed {
    for key in ["1", "2"] { tab.press(key) }
  } else {
    tab.double_click(css("#floor-1"))
  }

  expect tallies(tab) == ["0", "4", "3/10"]
}

const single_presses = Way.all.filter(way => way != :double_click)

test "however a mistake is made, nobody is sent in any way for 0.3 seconds, and no longer" {
  set_time_limit(120s)
  tab = open_tab("/")
  mistake = each(single_presses)
  for hasty in single_presses {
    tab.reload()
    wait(1s)
    send_by(tab, mistake, 1)
    for (gap, floor) in [(0ms, 2), (280ms, 4)] {
      wait(gap)
      send_by(tab, hasty, floor)
      expect [Text(hasty.name)] + tallies(tab) == [hasty.name, "0", "4", "3/10"]
    }

    wait(30ms)
    tab.press("4")
    expect tallies(tab) == ["1", "4", "2/10"]
  }
}
