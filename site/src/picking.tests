// Whose form is on the desk. test/visitors.py tries a press at every point of the lobby.
import test_tabs { BrowserTab, css, open_tab, wait }
import ./player { parts_of, pick_up, press_floor, send_wrong, tallies }

with test_tabs

test "the desk has the form of the first in line, until someone else is picked" {
  tab = open_tab("/")
  expect tab.count(css(".visitor")) == 3
  expect tab.texts(css(".paper dd")) == ["blue", "Approved", "hats"]
  tab.click("Visitor 2, with a yellow form stamped Urgent about geese")
  expect tab.texts(css(".paper dd")) == ["yellow", "Urgent", "geese"]
}

test "someone who was picked and sent wrong leaves the desk to the first in line" {
  tab = open_tab("/")
  tab.click(css("#visitor-1"))
  press_floor(tab, 1)
  expect tab.texts(css(".paper dd")) == ["blue", "Approved", "hats"]
}

test "a tap picks a visitor" {
  tab = open_tab("/")
  wait(1s)
  tab.tap(css("#visitor-1"))
  expect tab.texts(css(".paper dd")) == ["yellow", "Urgent", "geese"]
}

test "the last in line, dragged to the wrong floor, leaves the desk to the first" {
  tab = open_tab("/")
  wait(1s)
  tab.drag(css("#visitor-2"), css("#floor-3"))
  expect tab.texts(css(".paper dd")) == ["blue", "Approved", "hats"]
}

// How someone who may not be at the desk is singled out and sent.
type Handling = by_mouse | by_finger | by_form | by_key_while_held

test "whoever is sent wrong, in whatever way, the first in line is next at the desk" {
  set_time_limit(120s)
  tab = open_tab("/")
  wait(1s)
  (visitor, wrong_floor) = each(("#visitor-0", 3), ("#visitor-1", 2), ("#visitor-2", 3))
  floor = css("#floor-{wrong_floor}")
  match each(Handling.all) {
    :by_mouse => tab.drag(css(visitor), floor)
    :by_finger => {
      tab.finger_down(css(visitor), 40, 60)
      tab.finger_move(floor, 30, 30)
      tab.finger_up()
    }
    :by_form => {
      tab.press_in(css(visitor), "enter")
      tab.drag(css(".paper"), floor)
    }
    :by_key_while_held => {
      pick_up(tab, visitor)
      tab.point_at(floor, 30, 30)
      tab.press("{wrong_floor}")
      tab.pointer_up()
    }
  }

  expect tallies(tab) == ["0", "4", "3/10"]
  expect tab.name_of(css(visitor)).starts_with("Visitor 3,")
  expect tab.name_of(css(".visitor[aria-pressed='true']")).starts_with("Visitor 1,")
}

// Presses at a point of the window, on whatever is there.
fn press_at(tab: BrowserTab, x: F64, y: F64, is_finger: Bool) {
  lobby = tab.bounding_box(css(".lobby"))
  if is_finger {
    return tab.finger_down(css(".lobby"), x - lobby.x, y - lobby.y)
  }

  tab.point_at(css(".lobby"), x - lobby.x, y - lobby.y)
  tab.pointer_down()
}

fn let_go(tab: BrowserTab, is_finger: Bool) {
  if is_finger { tab.finger_up() } else { tab.pointer_up() }
}

const coats = ".person > path:nth-of-type(2)"

test "on a phone, a drag from the right edge of a coat sends its wearer" {
  tab = open_tab("/")
  tab.resize(390, 844)
  wait(1s)
  is_finger = each(false, true)
  coat = tab.bounding_box(css("#visitor-0 {coats}"))
  press_at(tab, each(36.0, coat.x + coat.width - 0.5), 805.0, is_finger)
  floor = css("#floor-2")
  if is_finger { tab.finger_move(floor, 30, 30) } else { tab.point_at(floor, 30, 30) }
  let_go(tab, is_finger)
  expect tallies(tab) == ["1", "3", "2/10"]
}

test "in a full lobby on the narrowest phone, a tap on either edge of a coat picks its wearer" {
  set_time_limit(240s)
  tab = open_tab("/")
  tab.click("Play without the clock")
  for _ in 0..7 { send_wrong(tab) }
  tab.resize(320, 568)
  wait(1s)
  boxes = tab.bounding_boxes(css(".visitor {coats}"))
  expect boxes.size == 10
  for is_right in [false, true] {
    for place, coat in boxes {
      // The next in line stands in front, and may hide the edge.
      right = min(coat.x + coat.width, (boxes.get(place + 1)?.x else 320.0) - 1.0)
      x = if is_right { right - 1.0 } else { coat.x + 1.0 }
      press_at(tab, x, coat.y + coat.height - 2.0, true)
      tab.finger_up()
      form = parts_of(tab.texts(css(".paper dd")).join(" "))
      picked = tab.name_of(css(".visitor[aria-pressed='true']"))
      expect picked.starts_with("Visitor {place + 1},") and parts_of(picked) == form
    }
  }
}
