import test_tabs { BrowserTab, css, open_tab, wait }
import ./player { demolish_tower, figures, open_week, tallies, work_days }

with test_tabs

// Directs one visitor and makes one mistake.
fn open_begun_day() -> BrowserTab {
  tab = open_tab("/")
  for key in ["2", "1"] { tab.press(key) }
  wait(2s)
  tab
}

fn question(tab: BrowserTab) -> List<Text> { tab.texts(css("dialog.confirm p")) }

test "P takes a break, during which nobody can be sent" {
  tab = open_tab("/")
  tab.press("p")
  tab.press("2")
  expect tab.is_visible("Back to work")
  tab.press("escape")
  expect tallies(tab) == ["0", "3", "3/10"] and not tab.is_visible("Back to work")
}

test "the break's last rule says how a day ends, or how a week does" {
  is_week = each(false, true)
  tab = if is_week { open_week() } else { open_tab("/") }
  tab.press("p")
  expect tab.texts(css(".tea-break > ul > li")).last()
    == (if is_week {
      "A day is finished once all of its visitors have been sent right. The week ends on Friday, or when more than 10 people are waiting."
    } else {
      "The day ends when more than 10 people are waiting."
    })
}

test "the question says what would be lost, and declining it leaves the day as it was" {
  set_time_limit(120s)
  tab = open_begun_day()
  before = tab.screen()
  tab.click("Tea break")
  tab.double_click("Start over")
  expect question(tab) == ["You would lose 4 floors and 1 visitor directed."]
  expect tab.is_focused("Keep my tower")

  wait(1m)
  match each("enter", "escape", "click") {
    "click" => tab.click("Keep my tower")
    key => tab.press(key)
  }

  wait(1m)
  expect question(tab) == []
  tab.click("Back to work")
  expect tab.screen() == before
}

test "demolishing starts a new day, which can be started over without a question" {
  tab = open_begun_day()
  tab.click("Tea break")
  demolish_tower(tab)
  expect tallies(tab) == ["0", "3", "3/10"] and not tab.is_visible("Back to work")

  tab.click("Tea break")
  tab.click("Start over")
  expect question(tab) == [] and not tab.is_visible("Back to work")
}

test "one visitor, sent right or wrong, is enough to be asked about, even without the clock" {
  tab = open_tab("/")
  if each(false, true) { tab.click("Play without the clock") }
  (key, lost) = each(("2", "3 floors and 1 visitor"), ("1", "4 floors and 0 visitors"))
  tab.press(key)
  tab.press("p")
  tab.click("Start over")
  expect question(tab) == ["You would lose {lost} directed."]
}

test "Start over asks on a morning when nobody has yet been sent" {
  set_time_limit(120s)
  tab = open_week()
  work_days(tab, 1)
  before = tab.screen()
  tab.click("Tea break")
  tab.click("Start over")
  expect tab.texts(css("dialog.confirm p")) == ["You would lose 6 floors and 15 visitors directed."]
  wait(1s)
  tab.click("Keep my tower")
  wait(1s)
  tab.click("Back to work")
  expect tab.screen() == before

  tab.click("Tea break")
  demolish_tower(tab, hesitation: 1s)
  expect figures(tab) == "Monday, 15 to go, 0, 3, 3/10" and tab.is_enabled("Work a week")
}

test "Enter on Start over never demolishes, whether it's held or pressed again and again" {
  tab = open_begun_day()
  tab.press("p")
  tab.focus("Start over")
  tab.key_down("enter")
  for _ in 0..3 { tab.key_repeat("enter") }
  tab.key_up("enter")
  expect tab.is_focused("Keep my tower")
  for _ in 0..4 { tab.press("enter") }
  expect tallies(tab) == ["1", "4", "2/10"] and tab.is_focused("Keep my tower")
}

test "a double click on Start over only asks, and even a slow one would miss Demolish it" {
  set_time_limit(120s)
  tab = open_begun_day()
  tab.press("p")
  for (width, height) in [(320, 200), (320, 480), (390, 760), (667, 331), (1280, 800)] {
    tab.resize(width, height)
    tab.double_click("Start over")
    wait(1s)
    start_over = tab.bounding_box(css(".tea-break button", text: "Start over"))
    expect start_over.x + start_over.width < tab.bounding_box("Demolish it").x
    expect tallies(tab) == ["1", "4", "2/10"]
    tab.press("escape")
  }
}
