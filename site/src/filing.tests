import random
import test_tabs { BrowserTab, becomes_true, css, open_tab, role, wait }
import ./player {
  demolish_tower, direct, directed, figures, finish_day, give_up, leave_report, open_week,
  reload_and_resume, right_floor, send_right, send_wrong, work_days,
}
import ./saves { tuesday }

with test_tabs

// The page's words, and the look of its top floor.
fn appearance(tab: BrowserTab) -> Text {
  "{tab.screen()} {tab.attribute(css(".top .drawing > g"), "transform") else ""}"
}

test "a week comes back in a tea break, with its tower, line and memorandum" {
  set_time_limit(120s)
  tab = open_week()
  for key in ["2", "1"] { tab.press(key) }
  memorandum = tab.texts(css(".memo > *"))
  signs = tab.texts(css(".sign"))
  look = tab.attribute(css("#floor-4 .story"), "transform")
  reload_and_resume(tab)
  expect figures(tab) == "Monday, 14 to go, 1, 4, 2/10"
  expect tab.texts(css(".memo > *")) == memorandum and memorandum[0] == "Memorandum No. 1"
  expect tab.texts(css(".sign")) == signs
  expect tab.attribute(css("#floor-4 .story"), "transform") == look and look is not none
  expect tab.is_visible("Visitor 1, with a pink form stamped Secret about cheese")
  expect tab.is_visible("Visitor 2, with a yellow form stamped Urgent about geese")

  // Six seconds of building work are left, and then two until the next visitor.
  wait(7.8s)
  expect figures(tab) == "Monday, 14 to go, 1, 4, 2/10"
  wait(400ms)
  expect figures(tab) == "Monday, 14 to go, 1, 4, 3/10"

  finish_day(tab)
  wait(2s)
  report = appearance(tab)
  for _ in 0..3 {
    tab.reload()
    expect appearance(tab) == report
  }

  leave_report(tab)
  morning = appearance(tab)
  reload_and_resume(tab)
  wait(1m)
  expect appearance(tab) == morning and figures(tab) == "Tuesday, 20 to go, 15, 7, 3/10"
}

test "an arrival is saved, with the streak and the pace" {
  set_time_limit(120s)
  tab = open_week()
  direct(tab, 3)
  expect becomes_true(1m, () => figures(tab).ends_with("8/10"))
  line = tab.screen()
  reload_and_resume(tab)
  expect tab.screen() == line

  // With no streak, or with the day's pace begun again, the second gap would be over 4.3 seconds.
  expect becomes_true(5s, () => figures(tab).ends_with("9/10"))
  expect becomes_true(4s, () => figures(tab).ends_with("10/10"))
}

test "a reload puts the clock back to the last save, even if that wins time" {
  set_time_limit(120s)
  tab = open_week()
  tab.press("1")
  wait(7s)
  reload_and_resume(tab)
  wait(7.8s)
  expect figures(tab) == "Monday, 15 to go, 0, 4, 3/10"
  wait(400ms)
  expect figures(tab) == "Monday, 15 to go, 0, 4, 4/10"
}

test "a week without the clock comes back without it, and forgets a waiting digit" {
  set_time_limit(120s)
  tab = open_week(has_clock: false)
  for _ in 0..7 { send_wrong(tab) }
  tab.press("1")
  expect tab.count(css(".typed")) == 1
  reload_and_resume(tab)
  wait(1m)
  expect figures(tab) == "Monday, 15 to go, 0, 10, 10/10" and tab.count(css(".typed")) == 0
}

test "a reload forgets which visitor was picked" {
  tab = open_week(has_clock: false)
  send_right(tab)
  tab.click("Visitor 2, with a pink form stamped Secret about cheese")
  expect tab.texts(css(".paper dd")) == ["pink", "Secret", "cheese"]
  reload_and_resume(tab)
  expect tab.texts(css(".paper dd")) == ["yellow", "Urgent", "geese"]
  expect figures(tab) == "Monday, 14 to go, 1, 3, 3/10"
}

test "a week that has ended comes back at its portrait, until a new one is started" {
  set_time_limit(120s)
  tab = open_week()
  send_wrong(tab)
  give_up()
  portrait = tab.screen()
  tab.reload()
  expect tab.screen() == portrait
  tab.click("Start a new week")
  tab.reload()
  expect figures(tab) == "0, 3, 3/10" and not tab.is_visible("Back to work")
}

test "a single day, a week that hasn't begun and one that was demolished all begin afresh" {
  set_time_limit(120s)
  tab = open_tab("/")
  match each("day", "unbegun", "demolished") {
    "day" => send_wrong(tab)
    "unbegun" => tab.click("Work a week")
    else => {
      tab.click("Work a week")
      work_days(tab, 1)
      demolish_tower(tab)
    }
  }

  tab.reload()
  expect figures(tab) == "0, 3, 3/10" and not tab.is_visible("Back to work")
}

test "two tabs each play their own week, and the one that saves first keeps the save" {
  set_time_limit(120s)
  first = open_week(has_clock: false)
  send_right(first)
  second = open_tab("/")
  second.click("Back to work")
  for _ in 0..2 {
    send_wrong(first)
    send_right(second)
  }

  expect figures(first) == "Monday, 14 to go, 1, 5, 5/10"
  expect figures(second) == "Monday, 12 to go, 3, 3, 3/10"
  (last, expected) =
    each((first, "Monday, 13 to go, 2, 5, 5/10"), (second, "Monday, 14 to go, 1, 5, 5/10"))
  send_right(last)
  for tab in [first, second] {
    reload_and_resume(tab)
    expect figures(tab) == expected
  }
}

const other_tab =
  "Another tab has saved a week, so this one isn't being saved. Reload to go on with that one."

fn notices(tab: BrowserTab) -> List<Text> { tab.texts(css(".notice")) }

fn figures_in_new_tab() -> Text {
  tab = open_tab("/")
  shown = figures(tab)
  tab.close()
  shown
}

// Returns a tab that was left on Monday, at a tea break or a portrait, while another went on.
fn tab_left_behind(is_at_portrait: Bool = false) -> BrowserTab {
  older = open_week()
  send_right(older)
  if is_at_portrait { give_up() } else { older.press("p") }

  newer = open_tab("/")
  newer.click(if is_at_portrait { "Start a new week" } else { "Back to work" })
  work_days(newer, 2)
  newer.close()
  older
}

test "an old tab plays on without saving and says so, and a reload brings the newer week" {
  set_time_limit(240s)
  tab = tab_left_behind()
  tab.click("Back to work")
  wait(5s)
  expect figures(tab) == "Monday, 14 to go, 1, 3, 3/10" and notices(tab) == [other_tab]

  reload_and_resume(tab)
  expect figures(tab) == "Wednesday, 25 to go, 35, 9, 3/10" and notices(tab) == []
  send_right(tab)
  tab.reload()
  expect figures(tab) == "Wednesday, 24 to go, 36, 9, 2/10"
}

test "starting over in an old tab begins afresh in that tab only" {
  set_time_limit(240s)
  is_at_portrait = each(false, true)
  tab = tab_left_behind(is_at_portrait: is_at_portrait)
  if is_at_portrait { tab.click("Start a new week") } else { demolish_tower(tab) }
  wait(1s)
  expect figures(tab) == "Monday, 15 to go, 0, 3, 3/10" and notices(tab) == []
  send_right(tab)
  expect notices(tab) == [other_tab]
  expect figures_in_new_tab() == "Wednesday, 25 to go, 35, 9, 3/10"
}

test "a week that's begun in an old tab isn't saved until the other tab's is demolished" {
  set_time_limit(240s)
  older = open_tab("/")
  newer = open_week()
  work_days(newer, 1)
  older.click("Work a week")
  send_right(older)
  expect notices(older) == [other_tab]
  expect figures_in_new_tab() == "Tuesday, 20 to go, 15, 6, 3/10"

  demolish_tower(newer)
  send_right(older)
  expect notices(older) == [] and figures_in_new_tab() == "Monday, 13 to go, 2, 3, 1/10"
}

test "a week that an old tab can't save is still noted as the best" {
  set_time_limit(120s)
  older = open_tab("/")
  newer = open_week(has_clock: false)
  send_right(newer)
  newer.close()
  older.click("Work a week")
  direct(older, 2)
  give_up()
  expect older.texts(css(".review .notice")) == [other_tab]
  expect older.texts(css(".best")) == ["Your best week against the clock: 2 directed, 0 mistakes"]

  older.reload()
  expect figures(older) == "Monday, 14 to go, 1, 3, 3/10" and older.is_visible("Back to work")
}

test "a save that's damaged during play is left alone, until a reload discards it" {
  tab = open_week(has_clock: false)
  send_right(tab)
  tab.store(:local, "week", "damaged")
  send_right(tab)
  expect figures(tab) == "Monday, 13 to go, 2, 3, 3/10" and notices(tab) == [other_tab]
  expect tab.stored(:local, "week") == "damaged"

  tab.reload()
  expect notices(tab) == ["Your saved week couldn't be brought back."]
  expect figures(tab) == "0, 3, 3/10" and tab.stored(:local, "week") is none
}

test "a tab whose save has failed can still replace and discard its last good one" {
  set_time_limit(120s)
  tab = open_week(has_clock: false)
  send_right(tab)
  tab.set_storage_full(true)
  send_right(tab)
  expect notices(tab) == ["Your week couldn't be saved, so don't reload."]
  tab.set_storage_full(false)
  send_right(tab)
  expect notices(tab) == []
  tab.reload()
  expect figures(tab) == "Monday, 12 to go, 3, 3, 3/10"
  demolish_tower(tab)
  expect tab.stored(:local, "week") is none
}

// The rule for tabs as README.md gives it. Saves are told apart by the step that made them.
data Save { step: Int, directed: Int }
data Clerk { directed: Int = 0, seen: Save? = none, notice: List<Text> = [] }

test "whatever three tabs do, each replaces or discards only the save that it has seen" {
  set_time_limit(240s)
  tabs = List.filled_by(3, _ => open_week(has_clock: false))
  var clerks = List.filled(3, Clerk {}), saved: Save? = none, dice = random.new(each(1, 2))
  var outcomes = Set<Text>(), at = 0
  for tab in tabs { tab.set_reduced_motion(true) }
  for step in 0..60 {
    if dice.chance(0.5) { at = dice.below(3) }
    tab = tabs[at]
    edit clerk = clerks[at]
    may_write = saved is none or saved == clerk.seen
    (was_saved, text) = (copy saved, tab.stored(:local, "week"))

    // The model knows only Monday, so a clerk starts over sooner than finish it.
    match if clerk.directed == 14 { 1 } else { dice.below(6) } {
      0 => {
        tab.reload()
        clerk = Clerk { directed: saved?.directed else 0, seen: saved }
        if saved is none { tab.click("Work a week") } else { tab.click("Back to work") }
        if saved is none { tab.click("Play without the clock") }
      }
      1 => if clerk.directed > 0 {
        demolish_tower(tab)
        outcomes.add("demolished {may_write}")
        if may_write { saved = none }
        clerk = Clerk { seen: clerk.seen }
      }
      roll => {
        is_full = roll == 2
        tab.set_storage_full(is_full)
        tab.press("{right_floor(tab)}")
        tab.set_storage_full(false)
        outcomes.add("sent {may_write} {is_full}")
        clerk.directed += 1
        clerk.notice = if not may_write {
          [other_tab]
        } else if is_full {
          [Trouble.unsaved.words]
        } else {
          []
        }

        if may_write and not is_full {
          saved = Save { step, directed: clerk.directed }
          clerk.seen = saved
        }
      }
    }

    wait(600ms)
    expect (tab.stored(:local, "week") == text) == (saved == was_saved)
    expect (tab.stored(:local, "week") is none) == (saved is none)
    expect directed(tab) == clerk.directed and notices(tab) == clerk.notice
  }

  // Each kind of write was tried both by a tab that may make it and by one that may not.
  expect outcomes.size == 6
}

test "starting over in a tab that has saved nothing leaves another tab's week alone" {
  other = open_tab("/")
  is_week = each(false, true)
  if is_week { other.click("Work a week") } else { send_right(other) }
  tab = open_week(has_clock: false)
  send_wrong(tab)
  if not other.is_visible("Back to work") { other.press("p") }
  if is_week { other.click("Start over") } else { demolish_tower(other) }
  reload_and_resume(tab)
  expect figures(tab) == "Monday, 15 to go, 0, 4, 4/10"
}

test "a save that's cut short, or leaves an office no cases, is reported and discarded" {
  set_time_limit(120s)
  tab = open_tab("/")
  tab.click("Mute")
  direct(tab, 2)
  give_up()
  tab.click("Start a new day")
  tab.click("Work a week")
  send_wrong(tab)
  saved = tab.stored(:local, "week") else panic("the week wasn't saved")

  // This widens the new office's sign to all blue forms, which leaves the old one none.
  widened =
    saved.replace(`{"only":"approved"}`, `"whatever"`).replace(`{"only":"hats"}`, `"whatever"`)
  tab.store(:local, "week", each(Text(""), Text(saved[..saved.size / 2]), widened))
  tab.reload()
  expect tab.texts(role(:alert)) == [Trouble.damaged.words]
  expect figures(tab) == "0, 3, 3/10" and not tab.is_visible("Back to work")
  expect tab.attribute("Mute", "aria-pressed") == "true" and tab.stored(:local, "week") is none

  send_right(tab)
  expect tab.count(css(".notice")) == 0
  give_up()
  expect tab.texts(css(".best")) == ["Your best day against the clock: 2 directed"]
}

test "while saving fails, each screen says so and play goes on" {
  set_time_limit(120s)
  tab = open_week(has_clock: false)
  send_right(tab)
  tab.set_storage_full(true)
  send_wrong(tab)
  expect tab.texts(css(".tray .notice")) == [Trouble.unsaved.words]
  finish_day(tab)
  expect tab.texts(css(".report .notice")) == [Trouble.unsaved.words]

  tab.set_storage_full(false)
  leave_report(tab)
  expect tab.count(css(".notice")) == 0
  tab.set_storage_full(true)
  for _ in 0..8 { send_wrong(tab) }
  wait(2s)
  expect tab.texts(css(".review .notice")) == [Trouble.unsaved.words]

  reload_and_resume(tab)
  expect figures(tab) == "Tuesday, 20 to go, 15, 7, 3/10" and tab.count(css(".notice")) == 0
}

test "a save with an absurd number in it is refused, or else can be played on" {
  set_time_limit(120s)
  tab = open_tab("/")
  for field in [`"time_open":900`, `"looks":1`, `"architect":7`, `"arrived":18`, `"office_id":5`] {
    for number in ["9007199254740991", "-9007199254740991", "9223372036854775807"] {
      tab.store(:local, "week", tuesday.replace(field, "{field.cut(':').0}:{number}"))
      tab.reload()
      if tab.is_visible(Trouble.damaged.words) { continue }
      tab.click("Back to work")
      wait(8s)
      send_right(tab)
      expect figures(tab) == "Tuesday, 18 to go, 17, 7, 2/10"
    }
  }
}

test "random use of a saved week breaks nothing" {
  set_time_limit(120s)
  tab = open_tab("/")
  tab.store(:local, "week", tuesday)
  tab.reload()
  tab.run_random_steps(40)
}
