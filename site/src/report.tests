import test_tabs { BrowserTab, css, wait }
import ./player {
  figures, finish_day, leave_report, open_before_last_visitor, open_week, parts_of, right_floor,
  seems_to_fit, send_wrong,
}

with test_tabs

test "an Enter that's held from the last send doesn't leave the report" {
  set_time_limit(120s)
  tab = open_before_last_visitor()
  tab.focus(css("#floor-{right_floor(tab)}"))
  tab.key_down("enter")
  wait(2s)
  tab.key_repeat("enter")
  tab.key_up("enter")
  expect tab.is_visible("Open on Tuesday")
  tab.press("tab")
  tab.press("enter")
  expect figures(tab) == "Tuesday, 20 to go, 15, 6, 3/10"
}

test "at the report, P does nothing, but the header's button opens a tea break" {
  set_time_limit(120s)
  tab = open_week()
  finish_day(tab)
  entries = tab.texts(css(".report li"))
  tab.press("p")
  expect not tab.is_visible("Back to work")
  tab.click("Tea break")
  tab.click("Back to work")
  expect tab.texts(css(".report li")) == entries and entries.size == 3

  wait(1s)
  tab.click("Open on Tuesday")
  expect figures(tab) == "Tuesday, 20 to go, 15, 6, 3/10"
}

// What the report should say of each floor that's marked, going by the directory.
fn marked_offices(tab: BrowserTab) -> List<Text> {
  tab.texts(css(".floor:has(.new) .floor-number")).map(floor => {
    name = tab.texts(css("#floor-{floor} .name"))[0].replace(" (by mail only)", "")
    "the {name} is on {floor}, for: {tab.texts(css("#floor-{floor} .sign"))[0]}."
  })
}

// The office that an entry reports, whose sign has to fit the entry's form.
fn office_in(entry: Str) -> Text {
  (form, some(office)) = entry.cut_text(". So ") else panic("an entry has two sentences")
  (_, some(sign)) = office.cut_text("for: ") else panic("an entry ends with a sign")
  expect parts_of(form).size == 3 and seems_to_fit(sign, parts_of(form))
  office
}

test "each night's three offices, and no others, are marked New where the report puts them" {
  set_time_limit(240s)
  tab = open_week(has_clock: false)
  expect marked_offices(tab) == []
  for floors in [6, 9, 12, 15] {
    finish_day(tab)
    reported = tab.texts(css(".report li")).map(entry => office_in(entry))
    leave_report(tab)
    expect reported.size == 3 and tab.count(css(".floor")) == floors
    expect marked_offices(tab).sorted() == reported.sorted()
  }

  // A mistake moves the marks with their offices, and its own office gets none.
  signs = tab.texts(css(".floor:has(.new) .sign"))
  send_wrong(tab)
  expect tab.texts(css(".floor:has(.new) .sign")) == signs
  expect tab.count(css(".floor[aria-description^='New']")) == 3
}
