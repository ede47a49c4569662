// The rules about quick presses. test/late_presses.py tries them with presses that arrive late.
import test_tabs { BrowserTab, css, open_tab, wait }
import ./player {
  Way, answering_floor, figures, open_before_last_visitor, open_tower, press_keys, right_floor,
  send_by, tallies, times_sent,
}

with test_tabs

test "a quick typist's numbers each send their own visitor" {
  tab = open_tab("/")
  for key in ["2", "3", "1"] {
    tab.press(key)
    wait(200ms)
  }

  expect tallies(tab) == ["3", "3", "0/10"]
}

test "a double click sends only one visitor" {
  tab = open_tab("/")
  tab.double_click("Floor 2: Blue forms")
  expect tallies(tab) == ["1", "3", "2/10"]
}

// Each kind of press follows each kind, after each gap.
fn hurried_presses() -> List<(Way, Duration)> {
  ways = [Way.digit, Way.enter, Way.click, Way.double_click]
  [0ms, 100ms, 250ms].flat_map(gap => {
    ways.flat_map(first => ways.flat_map(second => [(first, gap), (second, gap)]))
  })
}

test "each right order sends exactly one visitor, however it's given and however soon" {
  set_time_limit(120s)
  tab = open_tab("/")
  tab.click("Play without the clock")
  var just_clicked = Set<Int>()
  for earlier, (way, gap) in hurried_presses() {
    floor = right_floor(tab)
    if way is :click | :double_click {
      // Two quick clicks on one floor would be a double click.
      if just_clicked.has(floor) {
        wait(300ms)
        just_clicked = Set()
      }

      just_clicked.add(floor)
    }

    send_by(tab, way, floor)
    wait(gap)
    expect tallies(tab) == ["{earlier + 1}", "3", "3/10"]
  }
}

test "a double press that makes a mistake makes only one" {
  tab = open_tab("/")
  is_typed = each(false, true)
  if is_typed {
    for key in ["1", "2"] { tab.press(key) }
  } else {
    tab.double_click(css("#floor-1"))
  }

  expect tallies(tab) == ["0", "4", "3/10"]
}

const single_presses = Way.all.filter(way => way != :double_click)

test "however a mistake is made, nobody is sent in any way for 0.3 seconds, and no longer" {
  set_time_limit(120s)
  tab = open_tab("/")
  mistake = each(single_presses)
  for hasty in single_presses {
    tab.reload()
    wait(1s)
    send_by(tab, mistake, 1)
    for (gap, floor) in [(0ms, 2), (280ms, 4)] {
      wait(gap)
      send_by(tab, hasty, floor)
      expect [Text(hasty.name)] + tallies(tab) == [hasty.name, "0", "4", "3/10"]
    }

    wait(30ms)
    tab.press("4")
    expect tallies(tab) == ["1", "4", "2/10"]
  }
}

test "a press just after a dragged mistake is dropped, and a later one counts" {
  tab = open_tab("/")
  wait(1s)
  tab.drag(css("#visitor-0"), css("#floor-1"))
  wait(100ms)
  send_by(tab, each(Way.click, Way.digit), 3)
  expect tallies(tab) == ["0", "4", "3/10"]

  wait(400ms)
  tab.press("4")
  expect tallies(tab) == ["1", "4", "2/10"]
}

test "after a mistake, a number is timed by the key that would send it, and dropped whole" {
  set_time_limit(120s)
  tab = open_tower(12)
  (last_key, floor) = each(("0", 10), ("enter", 1))
  tab.press(if right_floor(tab) == 2 { "3" } else { "2" })
  wait(100ms)
  press_keys(tab, "1 {last_key}")
  wait(300ms)
  tab.press("0")
  expect times_sent(tab) == 10

  tab.press(if right_floor(tab) == 2 { "3" } else { "2" })
  wait(100ms)
  belongs_on = right_floor(tab)
  tab.press("1")
  wait(300ms)
  tab.press(last_key)
  expect times_sent(tab) == 12
  expect answering_floor(tab) == (if floor > belongs_on { floor + 1 } else { floor })
}

test "a second Enter or space bar on Back to work sends nobody, but a later one or a digit does" {
  set_time_limit(120s)
  (first, gap, second, expected) = each(
    ("enter", 150ms, "enter", "1 3"),
    ("space", 150ms, "space", "1 3"),
    ("enter", 400ms, "enter", "1 4"),
    ("enter", 150ms, "3", "2 3"),
  )
  tab = open_tab("/")
  tab.click(css("#floor-2"))
  tab.press("p")
  tab.press(first)
  wait(gap)
  tab.press(second)
  expect tallies(tab)[..2].join(" ") == expected and not tab.is_visible("Back to work")
}

type Exit = enter | space | click | escape | outside | demolish_by_key | demolish_by_click | unbegun

// Ends a tea break, and leaves the focus on a floor.
fn take_break(tab: BrowserTab, exit: Exit) {
  if exit == :unbegun { tab.focus(css("#floor-1")) } else { tab.click(css("#floor-2")) }
  tab.press("p")
  wait(1s)
  if exit is :demolish_by_key | :demolish_by_click | :unbegun {
    tab.press_in("Start over", "enter")
  }

  match exit {
    :enter | :space | :escape => tab.press(exit.name)
    :click => tab.click("Back to work")
    :outside => {
      tab.point_at(css(".tea-break"), -20, -20)
      tab.pointer_down()
      tab.pointer_up()
    }
    :demolish_by_key => tab.press_in("Demolish it", "enter")
    :demolish_by_click => tab.click("Demolish it")
    :unbegun => {}
  }

  expect tab.count(css("dialog")) == 0 and tab.count(css(".floor:focus")) == 1
}

test "however a break ends, Enter and the space bar send nobody for 0.3 seconds, and no longer" {
  set_time_limit(240s)
  tab = open_tab("/")
  take_break(tab, each(Exit.all))
  before = tallies(tab)[..2]
  for gap in [0ms, 280ms] {
    wait(gap)
    for key in ["enter", "space"] { tab.press(key) }
    expect tallies(tab)[..2] == before
  }

  wait(30ms)
  tab.press(each("enter", "space"))
  expect tallies(tab)[..2] != before
}

test "a digit, a click, a tap or a drop counts as soon as a break ends" {
  set_time_limit(120s)
  tab = open_tab("/")
  take_break(tab, :enter)
  send_by(tab, each(Way.digit, Way.click, Way.tap, Way.drag), 3)
  expect tallies(tab)[..2] == ["2", "3"]
}

test "just after a tea break, Enter forgets a waiting digit, and a second digit sends" {
  set_time_limit(120s)
  tab = open_tower(12)
  press_keys(tab, "p escape 1 enter")
  expect times_sent(tab) == 9 and tab.count(css(".typed")) == 0
  press_keys(tab, "1 0")
  expect times_sent(tab) == 10
}

test "the report outlasts the presses that ended the day, and then stays until it's left" {
  set_time_limit(120s)
  tab = open_before_last_visitor()
  tab.double_click(css("#floor-{right_floor(tab)}"))
  tab.press("enter")
  expect tab.count(css(".report li")) == 3
  wait(900ms)
  tab.click("Open on Tuesday")
  tab.press_in("Open on Tuesday", "enter")
  wait(1s)

  before = tab.screen()
  tab.press("2")
  tab.click(css("#floor-1"))
  tab.hide()
  wait(1m)
  tab.show()
  expect tab.screen() == before and figures(tab) == "Monday, 0 to go, 15, 6, 0/10"

  tab.double_click("Open on Tuesday")
  wait(1m)
  expect figures(tab) == "Tuesday, 20 to go, 15, 6, 3/10"
}
