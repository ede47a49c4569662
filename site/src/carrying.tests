import test_tabs { css, open_tab, wait }
import ./player { give_up, pick_up, send_right, send_wrong, tallies }

with test_tabs

test "anyone in line can be dragged to a floor, which lights up under them" {
  tab = open_tab("/")
  pick_up(tab, "#visitor-1")
  tab.point_at(css("#floor-3"), 700, 30)
  wait(50ms)
  expect tab.is_visible(css(".carried"))
  expect tab.texts(css(".target .sign")) == ["Anything about geese"]
  expect tab.texts(css(".paper dd")) == ["yellow", "Urgent", "geese"]

  tab.pointer_up()
  expect tallies(tab) == ["1", "3", "2/10"]
  expect not tab.is_visible(css(".carried")) and not tab.is_visible(css("#visitor-1"))
}

test "dragging the form on the desk brings its owner along" {
  tab = open_tab("/")
  tab.drag(css(".paper"), css("#floor-3"))
  expect tallies(tab) == ["0", "4", "3/10"]
}

test "a visitor who is dropped anywhere else goes back to their place" {
  tab = open_tab("/")
  pick_up(tab, "#visitor-0")
  tab.point_at(css("#floor-3"), 30, 30)
  tab.point_at(css("h1"), 5, 5)
  tab.pointer_up()
  expect tallies(tab) == ["0", "3", "3/10"] and not tab.is_visible(css(".carried"))
}

test "a finger sends a visitor, unless the touch is interrupted" {
  tab = open_tab("/")
  wait(1s)
  tab.finger_down(css("#visitor-0"), 40, 60)
  tab.finger_move(css("#floor-2"), 30, 30)
  is_interrupted = each(false, true)
  if is_interrupted { tab.cancel_touch() } else { tab.finger_up() }
  expect tallies(tab)[0] == (if is_interrupted { "0" } else { "1" })
  expect not tab.is_visible(css(".carried"))
}

test "a second finger neither takes over the drag nor drops it" {
  tab = open_tab("/")
  wait(1s)
  tab.finger_down(css("#visitor-0"), 40, 60)
  tab.finger_move(css("#floor-2"), 30, 30)
  tab.finger_down(css("#visitor-1"), 40, 60, finger: 2)
  tab.finger_move(css("#floor-1"), 30, 30, finger: 2)
  tab.finger_up(finger: 2)
  expect tallies(tab) == ["0", "3", "3/10"]
  tab.finger_up()
  expect tallies(tab) == ["1", "3", "2/10"]
}

test "a tall tower scrolls under a visitor, and its hidden floors can't be dropped on" {
  set_time_limit(120s)
  tab = open_tab("/")
  tab.resize(1280, 560)
  for _ in 0..13 { send_wrong(tab) }
  tab.scroll_by(css("#tower"), 0, 1000)
  tower = tab.bounding_box(css("#tower"))
  expect tab.bounding_box(css("#floor-16")).y < tower.y and tab.is_visible("▲ More above")

  pick_up(tab, ".paper")
  tab.point_at(css("#tower"), 100, 10)
  wait(1s)
  expect tab.bounding_box(css("#floor-16")).y > tower.y and not tab.is_visible("▲ More above")

  tab.point_at(css("#tower"), 100, tower.height + 20.0)
  tab.pointer_up()
  expect tallies(tab)[..2] == ["0", "16"]
}

test "a visitor who is held while the line moves up is still the one who is sent" {
  tab = open_tab("/")
  pick_up(tab, "#visitor-1")
  tab.point_at(css("#floor-3"), 30, 30)
  for key in ["left", "2"] { tab.press(key) }
  tab.pointer_up()
  expect tallies(tab) == ["2", "3", "1/10"]
  expect tab.is_visible("Visitor 1, with a pink form stamped Secret about cheese")
}

test "a tea break ends a drag, and so does leaving the window" {
  tab = open_tab("/")
  pick_up(tab, "#visitor-0")
  tab.point_at(css("#floor-3"), 30, 30)
  expect tab.is_visible(css(".carried"))
  is_leaving = each(false, true)
  if is_leaving { tab.hide() } else { tab.press("p") }
  wait(1s)
  if is_leaving { tab.show() } else { tab.press("escape") }
  expect not tab.is_visible(css(".carried"))
  tab.pointer_up()
  expect tallies(tab) == ["0", "3", "3/10"]
}

test "the form can still be dragged after an arrow key has put another on the desk" {
  tab = open_tab("/")
  pick_up(tab, ".paper")
  tab.point_at(css("#floor-2"), 30, 30)
  tab.press("right")
  tab.point_at(css("#floor-3"), 30, 30)
  wait(50ms)
  expect tab.texts(css(".target .floor-number")) == ["3"]
}

type Distraction = pick_another | send_another | newcomer | resize

test "whatever happens during a drag, the visitor follows the pointer to the floor that's lit" {
  set_time_limit(120s)
  tab = open_tab("/")
  tab.press("2")
  tab.click(css("#visitor-2"))
  pick_up(tab, each(".paper", "#visitor-2"))
  tab.point_at(css("#floor-3"), 30, 30)

  distraction = each(Distraction.all)
  match distraction {
    :pick_another => tab.press("left")
    :send_another => for key in ["left", "3"] { tab.press(key) }
    :newcomer => wait(2s)
    :resize => tab.resize(390, 760)
  }

  tab.point_at(css("#floor-1"), 30, 10)
  wait(50ms)
  expect tab.texts(css(".target .floor-number")) == ["1"]
  expect tab.bounding_box(css(".carried")).overlaps(tab.bounding_box(css("#floor-1")))

  tab.pointer_up()
  expect tab.texts(css("#floor-1 .answer")) == ["Received"] and tab.count(css("#visitor-2")) == 0
}

test "a press with Ctrl held picks up nobody, though the same drag without it does" {
  set_time_limit(120s)
  tab = open_tab("/")
  handle = each("#visitor-0", "#visitor-1", ".paper")
  tab.key_down("ctrl")
  pick_up(tab, handle)
  tab.point_at(css("#floor-1"), 30, 30)
  expect not tab.is_visible(css(".carried"))
  tab.pointer_up()
  tab.key_up("ctrl")
  expect tallies(tab) == ["0", "3", "3/10"]
  expect tab.texts(css(".paper dd")) == ["blue", "Approved", "hats"]

  tab.drag(css(handle), css("#floor-1"))
  expect tallies(tab) == ["0", "4", "3/10"]
}

test "a visitor who is sent by a key in the middle of a drag isn't sent again" {
  tab = open_tab("/")
  tab.hover(css(".paper"))
  tab.pointer_down()
  tab.point_at(css("#floor-1"), 30, 30)
  (key, expected) = each(("2", "1 3 2/10"), ("3", "0 4 3/10"))
  tab.press(key)
  wait(500ms)
  tab.pointer_up()
  expect tallies(tab).join(" ") == expected
}

test "a visitor who is being dragged when the day ends is put down" {
  tab = open_tab("/")
  send_right(tab)
  tab.hover(css(".paper"))
  tab.pointer_down()
  tab.point_at(css("#floor-3"), 30, 30)
  tab.set_frame_rate(1)
  expect tab.is_visible(css(".carried"))
  give_up()
  tab.press_in("Start a new day", "enter")
  expect not tab.is_visible(css(".carried"))
  tab.pointer_up()
  expect tallies(tab) == ["0", "3", "3/10"]
}
