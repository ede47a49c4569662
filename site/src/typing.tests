// Typed floors, from the key to the floor that answers. Those typed in haste are in haste.tests.
import random
import test_tabs { BrowserTab, becomes_true, css, open_tab, wait }
import ./player {
  Way, answering_floor, directed, open_tower, press_keys, right_floor, send_by, send_right,
  serve_until_form_for, tallies, times_sent, wait_for_form,
}

with test_tabs

test "a digit sends the visitor to that floor, if there is one" {
  tab = open_tab("/")
  for key in ["0", "4", "ctrl+1"] { tab.press(key) }
  expect tallies(tab) == ["0", "3", "3/10"]
  tab.press("2")
  expect tallies(tab) == ["1", "3", "2/10"]
}

test "typing 1 and then 0 sends the visitor to floor 10" {
  set_time_limit(120s)
  tab = open_tower(12)
  serve_until_form_for(tab, 10)
  before = directed(tab)
  tab.press("1")
  expect tallies(tab)[..2] == ["{before}", "12"]
  expect tab.texts(css(".typed > *")) == ["1", "Type another digit, or press Enter"]

  wait(2s)
  tab.press("0")
  expect tallies(tab)[..2] == ["{before + 1}", "12"]
  expect tab.texts(css("#floor-10 .answer")) == ["Received"] and tab.count(css(".typed")) == 0
}

// Every order here is a mistake, so the tower has each height in turn.
test "a typed floor is the one that answers, however tall the tower is" {
  set_time_limit(240s)
  tab = open_tab("/")
  for floors in 3..96 {
    // The top floor, and those on both sides of the last digit that needs an Enter.
    wanted = [floors, max(floors / 10, 1), floors / 10 + 1][floors % 3]
    belongs_on = right_floor(tab)
    floor = if wanted == belongs_on { wanted % floors + 1 } else { wanted }
    for digit in "{floor}".chars { tab.press("{digit}") }
    if floor * 10 <= floors { tab.press("enter") }

    answers_from = if floor > belongs_on { floor + 1 } else { floor }
    expect answering_floor(tab) == answers_from
    expect tallies(tab)[..2] == ["0", "{floors + 1}"]
    wait(400ms)
  }
}

test "Enter sends the visitor to the waiting digit's floor, and doesn't press what has the focus" {
  set_time_limit(120s)
  tab = open_tower(12)
  for focused in [
    "#floor-5",
    ".visitor[aria-pressed='true']",
    "[aria-label='Mute']",
    "[aria-label='Tea break']",
  ] {
    serve_until_form_for(tab, 1)
    before = directed(tab)
    tab.focus(css(focused))
    tab.press("1")
    tab.key_down("enter")
    wait(500ms)
    tab.key_repeat("enter")
    tab.key_up("enter")
    expect tallies(tab)[..2] == ["{before + 1}", "12"] and answering_floor(tab) == 1
    expect tab.attribute("Mute", "aria-pressed") == "false" and not tab.is_visible("Back to work")
  }
}

test "a digit waits only if it begins a floor's number, and two that make none are forgotten" {
  set_time_limit(120s)
  (floors, idle_keys, sending_key) = each((9, "", 1), (12, "1 5", 2), (20, "2 escape", 3))
  tab = open_tower(floors)
  serve_until_form_for(tab, sending_key)
  before = times_sent(tab)
  press_keys(tab, idle_keys)
  expect times_sent(tab) == before
  tab.press("{sending_key}")
  expect times_sent(tab) == before + 1 and answering_floor(tab) == sending_key
}

test "a digit is forgotten for another visitor, Backspace, Escape or a tea break" {
  set_time_limit(120s)
  tab = open_tower(12)
  (keys, place) =
    each(("right", 2), ("right left", 1), ("backspace", 1), ("escape", 1), ("p escape", 1))
  id = tab.attribute(css(".visitor[aria-label^='Visitor {place},']"), "id") else panic("no id")
  press_keys(tab, "1 {keys}")
  expect right_floor(tab) > 2

  // They're refused by floor 2, and go to the back of the line.
  tab.press("2")
  expect times_sent(tab) == 10 and answering_floor(tab) == 2
  expect tab.name_of(css("#{id}")).starts_with("Visitor 3,")
}

test "a digit outlasts a newcomer, its own key's repeats, and a press on the same visitor" {
  set_time_limit(120s)
  tab = open_tower(12)
  serve_until_form_for(tab, 10)
  before = directed(tab)
  waiting = tab.count(css(".visitor"))
  tab.key_down("1")
  expect becomes_true(10s, () => tab.count(css(".visitor")) > waiting)
  tab.key_repeat("1")
  tab.key_up("1")
  tab.click(css(".paper"))
  press_keys(tab, "ctrl+2 up 0")
  expect tallies(tab)[..2] == ["{before + 1}", "12"] and answering_floor(tab) == 10
}

test "a digit isn't kept for the next visitor, when its own is sent in another way" {
  set_time_limit(120s)
  tab = open_tower(12)
  for earlier, way in [Way.click, Way.space, Way.drag] {
    floor = right_floor(tab)
    expect tab.count(css(".visitor")) > 0
    tab.press("1")
    send_by(tab, way, floor)
    wait_for_form(tab)
    tab.press("0")
    expect tallies(tab)[..2] == ["{earlier + 1}", "12"]
  }
}

test "no digit waits at an empty desk" {
  set_time_limit(120s)
  tab = open_tower(12)
  for _ in 0..3 { send_right(tab) }
  expect tab.is_visible("Nobody is waiting. Enjoy it.")
  tab.press("1")
  wait_for_form(tab)
  tab.press("0")
  expect tallies(tab)[..2] == ["3", "12"]
}

test "a digit waits while the clock runs on, until the day ends" {
  set_time_limit(120s)
  tab = open_tower(12)
  tab.press("1")
  expect becomes_true(2m, () => tallies(tab)[2] == "10/10")
  expect tab.texts(css(".typed b")) == ["1"]
  expect becomes_true(10s, () => tab.is_visible("The lobby has overflowed"))
  press_keys(tab, "0 1")
  expect tab.count(css(".typed")) == 0 and tallies(tab) == ["0", "12", "11/10"]
}

type Step = digit(Int) | enter | forget | pick_next | aim | tea_break | press_floor | wait(Duration)

fn draw_step(edit dice: random.Rng) -> Step {
  match dice.below(16) {
    0..=3 => :digit(1 + dice.below(2))
    4..=6 => :digit(dice.below(10))
    7 | 8 => :enter
    9 => :forget
    10 => :pick_next
    11 => :aim
    12 => if dice.below(2) == 0 { :tea_break } else { :press_floor }
    13 => :wait(70ms)
    else => :wait(400ms)
  }
}

// The typing rules as README.md gives them, worked out on the floors' numbers as text.
type Typist { waiting: Text = "", since_mistake: Duration = 1m, since_break: Duration = 1m }

// Returns the floor that the visitor at the desk should be sent to, if any.
fn Typist.follow(edit self, step: Step, floors: [Text], aimed: Text, in_line: Int) -> Text? {
  var order = ""
  match step {
    :digit(digit) => {
      typed = "{@waiting}{digit}"
      goes_on = floors.any(floor => floor != typed and floor.starts_with(typed))
      @waiting = if goes_on and in_line > 0 { typed } else { "" }
      if not goes_on { order = typed }
    }
    :enter => order = if @waiting == "" { aimed } else { replace(edit @waiting, "") }
    :press_floor => order = aimed
    :forget => @waiting = ""
    :tea_break => {
      @waiting = ""
      @since_break = 0s
    }
    :pick_next => if in_line > 1 { @waiting = "" }
    :aim => {}
    :wait(time) => {
      @since_mistake += time
      @since_break += time
    }
  }

  if in_line == 0 or not floors.has(order) or @since_mistake < 300ms { return none }
  if step is :enter | :press_floor and @since_break < 300ms { return none }
  @waiting = ""
  order
}

fn take_step(tab: BrowserTab, step: Step) {
  match step {
    :digit(digit) => tab.press("{digit}")
    :enter => tab.press("enter")
    :forget => tab.press("backspace")
    :pick_next => tab.press("right")
    :aim => tab.press("up")
    :tea_break => press_keys(tab, "p escape")
    :press_floor => tab.press("space")
    :wait(time) => wait(time)
  }
}

test "in any mix of keys, the page sends the visitor and shows the digit that a model does" {
  set_time_limit(240s)
  tab = open_tower(8)
  var dice = random.new(each(1, 2)), typist = Typist {}
  for _ in 0..200 {
    step = draw_step(edit dice)
    floors = tab.texts(css(".floor-number"))
    aimed = tab.texts(css(".floor:focus .floor-number")).join("")
    in_line = tab.count(css(".visitor"))
    order = typist.follow(step, floors, aimed, in_line)
    before = times_sent(tab)
    if order?.to_int() is some(floor) {
      belongs_on = right_floor(tab)
      id = tab.attribute(css(".visitor[aria-pressed='true']"), "id") else panic("no id")
      take_step(tab, step)
      expect answering_floor(tab) == (if floor > belongs_on { floor + 1 } else { floor })
      if floor == belongs_on {
        expect tab.count(css("#{id}")) == 0
      } else {
        expect tab.name_of(css("#{id}")).starts_with("Visitor {in_line},")
        typist.since_mistake = 0s
      }
    } else {
      take_step(tab, step)
    }

    expect times_sent(tab) == before + (if order is none { 0 } else { 1 })
    expect tab.texts(css(".typed b")).join("") == typist.waiting
  }

  // The day got as far as a second digit that waits.
  expect tab.count(css(".floor")) > 20
}
