// A sign only says enough if all of it can be seen.
import random
import test_tabs { BrowserTab, css, open_tab, wait }
import ./dice { Dice }
import ./directory { Directory }
import ./forms { all_forms }
import ./game { Game }
import ./planning { propose_sign }
import ./player { figures, open_saved, send_right, send_wrong }
import ./saves { night_with_new_mail_office }
import ./signs { all_signs }
import ./windows {
  all_windows, are_in_view, is_inside, tight_windows, windows_of, windows_that_fail,
}

const longest_sign = "Yellow forms stamped Approved about umbrellas or the moon"

// A sign that has at most one "or", and doesn't repeat itself.
fn is_concise(words: Str) -> Bool {
  list = words.words().list()
  Set.of(list).size == list.size
}

test "the planners write only concise signs, up to a complete ministry" (luck: Int) {
  set_time_limit(120s)
  var directory = Directory(), dice = random.new(luck), in_person = all_forms()
  while not in_person.is_empty() {
    at = dice.below(in_person.size)
    form = in_person[at]
    if directory.can_divide(form) {
      _ = directory.open_office(form, propose_sign(directory, form, dice.below(1_000_000)))
    } else {
      _ = in_person.swap_remove(at)
    }
  }

  expect directory.floors() == 96
  for office in directory.offices { expect is_concise(office.sign.words()) }
}

test "no concise sign is longer than the one that's tried below" {
  expect all_signs()
      .map(sign => sign.words())
      .filter(words => is_concise(words))
      .map(words => words.size)
      .max()
    == longest_sign.size
}

type LoadedDice { luck: Int }

LoadedDice is Dice {
  fn roll(self) -> Int { @luck }
}

// Whether misdirecting the fifth visitor three times builds the longest sign.
fn builds_longest_sign(luck: Int) -> Bool {
  var game = Game()
  for _ in 0..5 { game.admit(luck) }
  if game.lobby[4].form.words() != "a yellow form stamped Approved about umbrellas" { return false }

  for _ in 0..3 { _ = game.send(4, game.directory.floors(), luck) }
  game.directory.offices.any(office => office.sign.words() == longest_sign)
}

fn dice_for_longest_sign() -> LoadedDice {
  for luck in 0..100_000 {
    if builds_longest_sign(luck) { return LoadedDice { luck } }
  }

  panic("the planners no longer write that sign")
}

// The widths include both sides of each change of layout, the tower's own among them.
const sign_windows = windows_of(
  [320, 390, 559, 560, 699, 700, 1029, 1030, 1049, 1050, 1079, 1080, 1239, 1240, 1920],
  [1080, 760, 560, 340],
)

fn do_signs_fit(tab: BrowserTab) -> Bool {
  floors = tab.bounding_boxes(css(".floor"))
  plates = tab.bounding_boxes(css(".plate"))
  for row, lettering in tab.bounding_boxes(css(".lettering")) {
    if not (is_inside(lettering, plates[row]) and is_inside(lettering, floors[row])) {
      return false
    }
  }

  not tab.overflows_horizontally(css(".plate, .lettering, .paper dl"))
}

test "the longest sign stays on its plate from the tallest row to the shortest"
    with test_tabs, Dice = dice_for_longest_sign() {
  set_time_limit(120s)
  tab = open_tab("/")
  tab.click("Play without the clock")
  for _ in 0..4 { send_right(tab) }
  for _ in 0..3 { send_wrong(tab) }
  wait(3s)
  expect tab.texts(css("#floor-4 .sign")) == [longest_sign]

  // The form on the desk is measured too, and this one has the longest words.
  expect tab.texts(css(".paper dd")) == ["yellow", "Approved", "umbrellas"]
  expect windows_that_fail(tab, sign_windows, () => do_signs_fit(tab)) == []

  // The last and lowest of those windows did squeeze the rows to their shortest.
  expect tab.bounding_box(css("#floor-1")).height == 30.0
}

test "in any window, an office with one case says once that it works by mail" with test_tabs {
  set_time_limit(240s)
  tab = open_tab("/")
  for _ in 0..3 {
    tab.click(css("#visitor-1"))
    send_wrong(tab)
  }

  wait(3s)
  expect windows_that_fail(tab, all_windows, () => {
    plates = tab.texts(css(".plate")).map(words => words.lower_ascii())
    plates.map(words => words.split_text("by mail only").size - 1) == [1, 1, 0, 0, 0, 0]
      and not tab.overflows_horizontally(css(".plate, .lettering"))
  }) == []
}

test "in the tightest windows, Friday's figures and marks can be read, and no sign is cut off"
    with test_tabs {
  set_time_limit(240s)
  tab = open_saved(night_with_new_mail_office(4))
  tab.click("Open on Friday")
  tab.press("1")
  wait(1s)
  expect figures(tab) == "Friday, 35 to go, 90, 21, 3/10"
  expect windows_that_fail(tab, tight_windows, () => {
    marked = tab.texts(css(".plate:has(.new)"))
    plates = tab.bounding_boxes(css(".plate"))
    lettering = tab.bounding_boxes(css(".lettering"))
    tab.texts(css(".new")) == ["New", "New", "New"]
      and marked.any(words => words.lower_ascii().contains("by mail only"))
      and List.filled_by(21, row => is_inside(lettering[row], plates[row])).all(fits => fits)
      and are_in_view(tab, ".typed, .today, .tallies, .controls", "header")
      and are_in_view(tab, ".typed > *", ".typed")
      and not tab.overflows_horizontally(css("html, header, .plate, .lettering"))
  }) == []
}
