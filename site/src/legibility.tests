// A sign only says enough if all of it can be seen.
import random
import test_tabs { BoundingBox, BrowserTab, css, open_tab, wait }
import ./dice { Dice }
import ./directory { Directory }
import ./forms { all_forms }
import ./game { Game }
import ./planning { propose_sign }
import ./player { figures, give_up, open_saved, open_tower, send_right, send_wrong }
import ./saved_week { write_week }
import ./saves { monday_morning, monday_night, night_of_mail, night_with_new_mail_office, play }
import ./signs { all_signs }
import ./windows {
  all_windows, are_in_view, can_be_reached, is_inside, tight_windows, windows_of, windows_that_fail,
}

const longest_sign = "Yellow forms stamped Approved about umbrellas or the moon"

// A sign that has at most one "or", and doesn't repeat itself.
fn is_concise(words: Str) -> Bool {
  list = words.words().list()
  Set.of(list).size == list.size
}

test "the planners write only concise signs, up to a complete ministry" (luck: Int) {
  set_time_limit(120s)
  var directory = Directory(), dice = random.new(luck), in_person = all_forms()
  while not in_person.is_empty() {
    at = dice.below(in_person.size)
    form = in_person[at]
    if directory.can_divide(form) {
      _ = directory.open_office(form, propose_sign(directory, form, dice.below(1_000_000)))
    } else {
      _ = in_person.swap_remove(at)
    }
  }

  expect directory.floors() == 96
  for office in directory.offices { expect is_concise(office.sign.words()) }
}

test "no concise sign is longer than the one that's tried below" {
  expect all_signs()
      .map(sign => sign.words())
      .filter(words => is_concise(words))
      .map(words => words.size)
      .max()
    == longest_sign.size
}

type LoadedDice { luck: Int }

LoadedDice is Dice {
  fn roll(self) -> Int { @luck }
}

// Whether misdirecting the fifth visitor three times builds the longest sign.
fn builds_longest_sign(luck: Int) -> Bool {
  var game = Game()
  for _ in 0..5 { game.admit(luck) }
  if game.lobby[4].form.words() != "a yellow form stamped Approved about umbrellas" { return false }

  for _ in 0..3 { _ = game.send(4, game.directory.floors(), luck) }
  game.directory.offices.any(office => office.sign.words() == longest_sign)
}

fn dice_for_longest_sign() -> LoadedDice {
  for luck in 0..100_000 {
    if builds_longest_sign(luck) { return LoadedDice { luck } }
  }

  panic("the planners no longer write that sign")
}

// The widths include both sides of each change of layout, the tower's own among them.
const sign_windows = windows_of(
  [320, 390, 559, 560, 699, 700, 1029, 1030, 1049, 1050, 1079, 1080, 1239, 1240, 1920],
  [1080, 760, 560, 340],
)

fn do_signs_fit(tab: BrowserTab) -> Bool {
  floors = tab.bounding_boxes(css(".floor"))
  plates = tab.bounding_boxes(css(".plate"))
  for row, lettering in tab.bounding_boxes(css(".lettering")) {
    if not (is_inside(lettering, plates[row]) and is_inside(lettering, floors[row])) {
      return false
    }
  }

  not tab.overflows_horizontally(css(".plate, .lettering, .paper dl"))
}

test "the longest sign stays on its plate from the tallest row to the shortest"
    with test_tabs, Dice = dice_for_longest_sign() {
  set_time_limit(120s)
  tab = open_tab("/")
  tab.click("Play without the clock")
  for _ in 0..4 { send_right(tab) }
  for _ in 0..3 { send_wrong(tab) }
  wait(3s)
  expect tab.texts(css("#floor-4 .sign")) == [longest_sign]

  // The form on the desk is measured too, and this one has the longest words.
  expect tab.texts(css(".paper dd")) == ["yellow", "Approved", "umbrellas"]
  expect windows_that_fail(tab, sign_windows, () => do_signs_fit(tab)) == []

  // The last and lowest of those windows did squeeze the rows to their shortest.
  expect tab.bounding_box(css("#floor-1")).height == 30.0
}

test "a phone that's held sideways shows the opening directory, and then the portrait"
    with test_tabs {
  set_time_limit(120s)
  tab = open_tab("/")
  tab.resize(667, 331)
  window = BoundingBox { x: 0.0, y: 0.0, width: 667.0, height: 331.0 }
  tower = tab.bounding_box(css("#tower"))
  expect tab.bounding_boxes(css(".floor")).count(floor => is_inside(floor, tower)) == 3
  expect is_inside(tab.bounding_box(css("main")), window)

  send_right(tab)
  give_up()
  expect is_inside(tab.bounding_box(css("#portrait")), tab.bounding_box(css(".gallery")))
}

test "any window has room for the opening directory, the form and the lobby" with test_tabs {
  set_time_limit(120s)
  tab = open_tab("/")
  wait(1s)
  expect windows_that_fail(tab, all_windows, () => {
    are_in_view(tab, "hgroup, .floor", "#tower")
      and are_in_view(tab, "header, #tower, .paper, .lobby", "main")
      and not tab.overflows_horizontally(css("html, header, .paper"))
  }) == []
}

test "any window has room for the whole portrait, with the headline" with test_tabs {
  set_time_limit(120s)
  tab = open_tab("/")
  send_right(tab)
  give_up()
  expect windows_that_fail(
    tab,
    all_windows,
    () => are_in_view(tab, "#portrait, .review h2", ".gallery"),
  ) == []
}

test "in any window, a waiting digit can be read, and covers and moves nothing" with test_tabs {
  set_time_limit(240s)
  tab = open_tower(12)
  wait(1s)
  expect windows_that_fail(tab, all_windows, () => {
    floors = tab.bounding_boxes(css(".floor"))
    tab.press("1")
    is_fine = tab.bounding_boxes(css(".floor")) == floors
      and are_in_view(tab, ".typed, .tallies, .controls", "header")
      and are_in_view(tab, ".typed > *", ".typed")
    tab.press("escape")
    is_fine
  }) == []
}

test "in any window, an office with one case says once that it works by mail" with test_tabs {
  set_time_limit(240s)
  tab = open_tab("/")
  for _ in 0..3 {
    tab.click(css("#visitor-1"))
    send_wrong(tab)
  }

  wait(3s)
  expect windows_that_fail(tab, all_windows, () => {
    plates = tab.texts(css(".plate")).map(words => words.lower_ascii())
    plates.map(words => words.split_text("by mail only").size - 1) == [1, 1, 0, 0, 0, 0]
      and not tab.overflows_horizontally(css(".plate, .lettering"))
  }) == []
}

test "the tightest windows have room for a week's opening, and for the news of a damaged save"
    with test_tabs {
  set_time_limit(240s)
  tab = open_tab("/")
  tab.store(:local, "week", "damaged")
  tab.reload()
  tab.click("Work a week")
  wait(1s)
  expect windows_that_fail(tab, tight_windows, () => {
    tab.scroll_by(css(".tray"), 0, 500)
    wait(500ms)
    are_in_view(tab, ".notice, .choices label", ".tray")
      and are_in_view(tab, "hgroup, .floor", "#tower")
      and are_in_view(tab, "header, #tower, .tray, .paper, .lobby", "main")
      and not tab.overflows_horizontally(css("html, header, .tray"))
  }) == []
}

test "in the tightest windows, the report can be read to its end and left, and covers no sign"
    with test_tabs {
  set_time_limit(240s)
  tab = open_saved(night_with_new_mail_office(3))
  expect windows_that_fail(tab, tight_windows, () => {
    can_be_reached(tab, [css(".report h2"), "Open on Thursday"], ".report")
      and are_in_view(tab, ".report li:last-child, .report button", ".report")
      and are_in_view(tab, "header, #tower, .report", "main")
      and are_in_view(tab, "h1, .today, .tallies, .controls", "header")
  }) == []
}

test "on a phone, upright or sideways, Monday's report is whole in view and can be left"
    with test_tabs {
  tab = open_saved(monday_night)
  (width, height) = each((320, 568), (844, 390))
  tab.resize(width, height)
  expect are_in_view(tab, ".report h2, .apology, .report li, .report button", ".report")
  expect are_in_view(tab, "header, #tower, .report", "main")
  tab.click("Open on Tuesday")
  expect figures(tab) == "Tuesday, 20 to go, 15, 6, 3/10"
}

// Each limit is what the report needed when its opening took one line, at a layout's narrowest.
test "the report's opening wraps, but makes it scroll in no window where it didn't" with test_tabs {
  tab = open_saved(monday_night)
  for (width, height, limit) in [
    (320, 568, 223.0), (560, 400, 283.0), (700, 340, 238.0), (700, 620, 422.0), (1050, 620, 403.0),
  ] {
    tab.resize(width, height)
    button = tab.bounding_box("Open on Tuesday")
    expect button.y + button.height - tab.bounding_box(css(".report")).y <= limit + 0.5
  }
}

test "in the tightest windows, the morning's word about new forms can be read" with test_tabs {
  set_time_limit(240s)
  tab = open_saved(night_of_mail)
  tab.click("Open on Tuesday")
  wait(1s)
  expect windows_that_fail(tab, tight_windows, () => {
    tab.scroll_by(css(".tray"), 0, 500)
    wait(500ms)
    tab.count(css(".memo .aside")) == 1
      and are_in_view(tab, ".memo .aside", ".tray")
      and are_in_view(tab, "header, #tower, .tray, .paper, .lobby", "main")
  }) == []
}

test "in the tightest windows, Friday's figures and marks can be read, and no sign is cut off"
    with test_tabs {
  set_time_limit(240s)
  tab = open_saved(night_with_new_mail_office(4))
  tab.click("Open on Friday")
  tab.press("1")
  wait(1s)
  expect figures(tab) == "Friday, 35 to go, 90, 21, 3/10"
  expect windows_that_fail(tab, tight_windows, () => {
    marked = tab.texts(css(".plate:has(.new)"))
    plates = tab.bounding_boxes(css(".plate"))
    lettering = tab.bounding_boxes(css(".lettering"))
    tab.texts(css(".new")) == ["New", "New", "New"]
      and marked.any(words => words.lower_ascii().contains("by mail only"))
      and List.filled_by(21, row => is_inside(lettering[row], plates[row])).all(fits => fits)
      and are_in_view(tab, ".typed, .today, .tallies, .controls", "header")
      and are_in_view(tab, ".typed > *", ".typed")
      and not tab.overflows_horizontally(css("html, header, .plate, .lettering"))
  }) == []
}

test "in the tightest windows, a week's longest review can be read to its end" with test_tabs {
  set_time_limit(240s)
  var week = monday_morning()
  for luck in 0..8 { play(edit week, :finish_day, luck) }
  for luck in 0..34 { play(edit week, :send_right, luck) }
  play(edit week, :admit, 0)
  tab = open_saved(write_week(week))
  tab.store(:local, "personnel", `{"most_directed":100,"best_week":{"directed":125,"mistakes":0}}`)
  tab.set_storage_full(true)
  tab.click("Back to work")
  send_right(tab)
  wait(3s)
  expect tab.count(css(".best")) == 2 and tab.count(css(".notice")) == 1
  expect windows_that_fail(tab, tight_windows, () => {
    can_be_reached(tab, [css(".review h2"), "Start a new week", "Save the portrait"], ".gallery")
      and not tab.overflows_horizontally(css(".review, .review button"))
  }) == []
}
