// Every screen fits its window, or can be scrolled. test/any_print.py tries other default fonts.
import test_tabs { BoundingBox, css, open_tab, wait }
import ./player { figures, give_up, open_saved, open_tower, send_right, send_wrong }
import ./saved_week { write_week }
import ./saves { monday_morning, monday_night, night_of_mail, night_with_new_mail_office, play }
import ./windows {
  all_windows, are_in_view, can_be_reached, is_inside, tight_windows, windows_that_fail,
}

with test_tabs

test "any window has room for the opening directory, the form and the lobby" {
  set_time_limit(120s)
  tab = open_tab("/")
  wait(1s)
  expect windows_that_fail(tab, all_windows, () => {
    are_in_view(tab, "hgroup, .floor", "#tower")
      and are_in_view(tab, "header, #tower, .paper, .lobby", "main")
      and not tab.overflows_horizontally(css("html, header, .paper"))
  }) == []
}

test "any window has room for the whole portrait, with the headline" {
  set_time_limit(120s)
  tab = open_tab("/")
  send_right(tab)
  give_up()
  expect windows_that_fail(
    tab,
    all_windows,
    () => are_in_view(tab, "#portrait, .review h2", ".gallery"),
  ) == []
}

test "a tower of nine floors fits a phone, and so does its portrait" {
  set_time_limit(120s)
  tab = open_tab("/")
  tab.resize(390, 760)
  for _ in 0..6 { send_wrong(tab) }
  wait(2s)
  expect not tab.overflows_horizontally(css("html, header, .plate, .paper"))
  expect tab.bounding_box(css("#floor-9")).y > tab.bounding_box(css("#tower")).y
  expect tab.bounding_box(css("#floor-1")).y + 29.0 < tab.bounding_box(css(".desk")).y

  give_up()
  expect tab.bounding_box(css("#portrait")).width > 300.0
}

test "a phone that's held sideways shows the opening directory, and then the portrait" {
  set_time_limit(120s)
  tab = open_tab("/")
  tab.resize(667, 331)
  window = BoundingBox { x: 0.0, y: 0.0, width: 667.0, height: 331.0 }
  tower = tab.bounding_box(css("#tower"))
  expect tab.bounding_boxes(css(".floor")).count(floor => is_inside(floor, tower)) == 3
  expect is_inside(tab.bounding_box(css("main")), window)

  send_right(tab)
  give_up()
  expect is_inside(tab.bounding_box(css("#portrait")), tab.bounding_box(css(".gallery")))
}

test "in any window, a waiting digit can be read, and covers and moves nothing" {
  set_time_limit(240s)
  tab = open_tower(12)
  wait(1s)
  expect windows_that_fail(tab, all_windows, () => {
    floors = tab.bounding_boxes(css(".floor"))
    tab.press("1")
    is_fine = tab.bounding_boxes(css(".floor")) == floors
      and are_in_view(tab, ".typed, .tallies, .controls", "header")
      and are_in_view(tab, ".typed > *", ".typed")
    tab.press("escape")
    is_fine
  }) == []
}

test "the tightest windows have room for a week's opening, and for the news of a damaged save" {
  set_time_limit(240s)
  tab = open_tab("/")
  tab.store(:local, "week", "damaged")
  tab.reload()
  tab.click("Work a week")
  wait(1s)
  expect windows_that_fail(tab, tight_windows, () => {
    tab.scroll_by(css(".tray"), 0, 500)
    wait(500ms)
    are_in_view(tab, ".notice, .choices label", ".tray")
      and are_in_view(tab, "hgroup, .floor", "#tower")
      and are_in_view(tab, "header, #tower, .tray, .paper, .lobby", "main")
      and not tab.overflows_horizontally(css("html, header, .tray"))
  }) == []
}

test "in the tightest windows, the report can be read to its end and left, and covers no sign" {
  set_time_limit(240s)
  tab = open_saved(night_with_new_mail_office(3))
  expect windows_that_fail(tab, tight_windows, () => {
    can_be_reached(tab, [css(".report h2"), "Open on Thursday"], ".report")
      and are_in_view(tab, ".report li:last-child, .report button", ".report")
      and are_in_view(tab, "header, #tower, .report", "main")
      and are_in_view(tab, "h1, .today, .tallies, .controls", "header")
  }) == []
}

test "on a phone, upright or sideways, Monday's report is whole in view and can be left" {
  tab = open_saved(monday_night)
  (width, height) = each((320, 568), (844, 390))
  tab.resize(width, height)
  expect are_in_view(tab, ".report h2, .apology, .report li, .report button", ".report")
  expect are_in_view(tab, "header, #tower, .report", "main")
  tab.click("Open on Tuesday")
  expect figures(tab) == "Tuesday, 20 to go, 15, 6, 3/10"
}

// The taller the report is, the more windows it has to be scrolled in, so these limits leave it no
// room to grow.
test "at the narrowest of each layout, Monday's report is no taller than its limit" {
  tab = open_saved(monday_night)
  for (width, height, limit) in [
    (320, 568, 223.0), (560, 400, 283.0), (700, 340, 238.0), (700, 620, 422.0), (1050, 620, 403.0),
  ] {
    tab.resize(width, height)
    button = tab.bounding_box("Open on Tuesday")
    expect button.y + button.height - tab.bounding_box(css(".report")).y <= limit + 0.5
  }
}

test "in the tightest windows, the morning's word about new forms can be read" {
  set_time_limit(240s)
  tab = open_saved(night_of_mail)
  tab.click("Open on Tuesday")
  wait(1s)
  expect windows_that_fail(tab, tight_windows, () => {
    tab.scroll_by(css(".tray"), 0, 500)
    wait(500ms)
    tab.count(css(".memo .aside")) == 1
      and are_in_view(tab, ".memo .aside", ".tray")
      and are_in_view(tab, "header, #tower, .tray, .paper, .lobby", "main")
  }) == []
}

test "in the tightest windows, a week's longest review can be read to its end" {
  set_time_limit(240s)
  var week = monday_morning()
  for luck in 0..8 { play(edit week, :finish_day, luck) }
  for luck in 0..34 { play(edit week, :send_right, luck) }
  play(edit week, :admit, 0)
  tab = open_saved(write_week(week))
  tab.store(:local, "personnel", `{"most_directed":100,"best_week":{"directed":125,"mistakes":0}}`)
  tab.set_storage_full(true)
  tab.click("Back to work")
  send_right(tab)
  wait(3s)
  expect tab.count(css(".best")) == 2 and tab.count(css(".notice")) == 1
  expect windows_that_fail(tab, tight_windows, () => {
    can_be_reached(tab, [css(".review h2"), "Start a new week", "Save the portrait"], ".gallery")
      and not tab.overflows_horizontally(css(".review, .review button"))
  }) == []
}
