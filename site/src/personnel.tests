import test_tabs { BrowserTab, css, open_tab }
import ./player { demolish_tower, direct, give_up, send_right, send_wrong, work_days }

with test_tabs

fn play_day(tab: BrowserTab, directed: Int) {
  for _ in 0..directed { send_right(tab) }
  give_up()
}

test "the best day outlasts a reload and a worse day" {
  tab = open_tab("/")
  play_day(tab, 2)
  tab.reload()
  play_day(tab, 1)
  expect tab.texts(css(".best")) == ["Your best day against the clock: 2 directed"]
}

test "a day without the clock sets no record" {
  tab = open_tab("/")
  tab.click("Play without the clock")
  for _ in 0..3 { send_right(tab) }
  tab.reload()
  play_day(tab, 1)
  expect tab.texts(css(".best")) == ["Your best day against the clock: 1 directed"]
}

test "muting is remembered" {
  tab = open_tab("/")
  expect tab.attribute("Mute", "aria-pressed") == "false"
  tab.click("Mute")
  tab.reload()
  expect tab.attribute("Mute", "aria-pressed") == "true"
}

// Plays until Wednesday, and leaves the desk.
fn play_week(tab: BrowserTab, directed: Int, mistakes: Int) {
  for _ in 0..mistakes { send_wrong(tab) }
  work_days(tab, 2)
  direct(tab, directed - 35)
  give_up()
}

test "the best week has the most directed and then the fewest mistakes, and isn't a best day" {
  set_time_limit(240s)
  tab = open_tab("/")

  // This is how the file was written before there were weeks.
  tab.store(:local, "personnel", `{"most_directed":2,"is_muted":true}`)
  tab.reload()
  tab.click("Work a week")
  for (directed, mistakes, best) in [
    (36, 1, "36 directed, 1 mistake"),
    (36, 0, "36 directed, 0 mistakes"),
    (36, 1, "36 directed, 0 mistakes"),
    (37, 5, "37 directed, 5 mistakes"),
    (36, 0, "37 directed, 5 mistakes"),
  ] {
    play_week(tab, directed, mistakes)
    expect tab.texts(css(".best"))
      == ["Your best week against the clock: {best}", "Your best day against the clock: 2 directed"]
    tab.click("Start a new week")
    tab.reload()
    tab.click("Work a week")
  }
}

test "a week that's given up isn't noted" {
  tab = open_tab("/")
  tab.click("Work a week")
  direct(tab, 3)
  demolish_tower(tab)
  direct(tab, 1)
  give_up()
  expect tab.texts(css(".best")) == ["Your best week against the clock: 1 directed, 0 mistakes"]
}
