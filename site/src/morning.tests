// The porter's callers come back in the morning.
import test_tabs { BrowserTab, css, wait }
import ./player {
  demolish_tower, direct, figures, finish_day, leave_report, open_saved, open_week, parts_of,
  reload_and_resume, right_floor, seems_to_fit, send_right, send_wrong,
}
import ./saves { monday_night, morning_of_strangers, night_of_mail, night_of_twins, tuesday_night }

with test_tabs

const pink = "a pink form stamped Void about hats"
const blue = "a blue form stamped Urgent about cheese"
const green = "a green form stamped Secret about geese"

// The forms of those who are waiting, from the front of the line.
fn line(tab: BrowserTab) -> List<Text> {
  List.filled_by(tab.count(css(".visitor")), place => {
    label = tab.name_of(css(".visitor[aria-label^='Visitor {place + 1},']"))
    Text(label.cut_text(", with ").1 else panic("a visitor has a form"))
  })
}

fn reported_forms(tab: BrowserTab) -> List<Text> {
  tab.texts(css(".report li")).map(entry => entry.cut('.').0.replace("I misdirected ", ""))
}

fn open_morning_after(night: Str) -> BrowserTab {
  tab = open_saved(night)
  leave_report(tab)
  tab
}

test "the callers wait in the report's order, and are three of Tuesday's twenty" {
  set_time_limit(120s)
  tab = open_saved(monday_night)
  expect tab.texts(css(".apology"))
    == ["Three came late. I did my best, and told them to come back in the morning."]
  expect reported_forms(tab) == [pink, blue, green] and line(tab) == []
  leave_report(tab)
  for _ in 0..2 {
    expect figures(tab) == "Tuesday, 20 to go, 15, 6, 3/10" and line(tab) == [pink, blue, green]
    wait(1m)
  }

  for key in ["2", "4", "6"] { tab.press(key) }
  expect figures(tab) == "Tuesday, 17 to go, 18, 6, 0/10"
  direct(tab, 17)
  expect figures(tab) == "Tuesday, 0 to go, 35, 9, 0/10"
}

test "sending a caller wrong is the player's mistake, and they rejoin the line" {
  tab = open_morning_after(monday_night.replace(`"has_clock":true`, `"has_clock":false`))
  tab.press("1")
  expect tab.texts(css(".memo > *"))[..2]
    == ["Memorandum No. 1", "That was {pink}. It belonged on 2."]
  expect figures(tab) == "Tuesday, 20 to go, 15, 7, 4/10" and line(tab)[..3] == [blue, green, pink]
}

test "a reload neither changes the callers nor brings one back again" {
  tab = open_saved(monday_night)
  for _ in 0..2 { tab.reload() }
  leave_report(tab)
  reload_and_resume(tab)
  expect line(tab) == [pink, blue, green]
  tab.press("2")
  reload_and_resume(tab)
  expect line(tab) == [blue, green] and figures(tab) == "Tuesday, 19 to go, 16, 6, 2/10"
}

// Sends the first three in line to these floors, which have to be the right ones.
fn expect_to_belong_on(tab: BrowserTab, floors: [Int]) {
  for floor in floors {
    expect right_floor(tab) == floor
    send_right(tab)
  }
}

test "Wednesday opens with Tuesday's callers, and not Monday's" {
  tab = open_morning_after(tuesday_night)
  expect figures(tab) == "Wednesday, 25 to go, 35, 9, 3/10"
  expect line(tab) == [
    "a yellow form stamped Approved about umbrellas",
    "a blue form stamped Void about the moon",
    "a pink form stamped Urgent about geese",
  ]
  expect_to_belong_on(tab, [2, 5, 8])
  expect figures(tab).starts_with("Wednesday, 22 to go, 38, 9,")
}

const twin = "a blue form stamped Secret about hats"
const yellow = "a yellow form stamped Void about ghosts"

test "two callers with the same form both come" {
  tab = open_morning_after(night_of_twins)
  expect line(tab) == [twin, twin, yellow] and tab.count(css(".memo .aside")) == 0
  expect_to_belong_on(tab, [5, 5, 2])
  expect figures(tab).starts_with("Tuesday, 17 to go, 18, 6,")
}

test "callers whose form goes by mail come with another, so a mistake still builds an office" {
  tab = open_morning_after(night_of_mail)
  expect line(tab).map(form => form == twin) == [false, false, false] and line(tab)[2] == yellow
  expect tab.texts(css(".memo .aside"))
    == ["A form with its own office goes by mail, so 2 callers have a new one."]
  send_wrong(tab)
  expect figures(tab) == "Tuesday, 20 to go, 15, 7, 3/10"
}

test "a report always leads to the same morning, even with new forms and no save between" {
  set_time_limit(120s)
  tab = open_morning_after(night_of_mail)
  forms = line(tab)
  morning = tab.stored(:local, "week")

  tab.store(:local, "week", night_of_mail)
  tab.set_storage_full(true)
  for _ in 0..2 {
    tab.reload()
    leave_report(tab)
    expect line(tab) == forms
  }

  // The save has the callers' looks too.
  tab.set_storage_full(false)
  tab.reload()
  leave_report(tab)
  expect tab.stored(:local, "week") == morning
  reload_and_resume(tab)
  expect line(tab) == forms
}

test "a morning that was saved with three strangers comes back with them" {
  tab = open_saved(morning_of_strangers)
  tab.click("Back to work")
  expect line(tab) == ["a yellow form stamped Urgent about the moon", twin, yellow]
  expect figures(tab) == "Tuesday, 20 to go, 15, 6, 3/10" and tab.count(css(".notice")) == 0
}

test "after a Tuesday is demolished, Monday opens with its usual three" {
  tab = open_morning_after(monday_night)
  demolish_tower(tab)
  expect figures(tab) == "Monday, 15 to go, 0, 3, 3/10"
  expect line(tab) == [
    "a blue form stamped Approved about hats",
    "a yellow form stamped Urgent about geese",
    "a pink form stamped Secret about cheese",
  ]
}

// Whether the first sign that fits a form is marked as by mail.
fn goes_by_mail(tab: BrowserTab, form: Str) -> Bool {
  row = tab.texts(css(".sign")).find_where(sign => seems_to_fit(sign, parts_of(form)))
    else panic("no sign fits")
  tab.texts(css(".plate"))[row].lower_ascii().contains("by mail only")
}

test "each morning of a week opens with the forms of the report before it, unless they go by mail" {
  set_time_limit(240s)
  tab = open_week(has_clock: each(false, true))
  for to_go in [20, 25, 30, 35] {
    finish_day(tab)
    reported = reported_forms(tab)
    leave_report(tab)
    expect figures(tab).contains("{to_go} to go") and line(tab).size == 3
    for place, form in line(tab) {
      expect (form == reported[place]) == not goes_by_mail(tab, reported[place])
    }
  }
}
