// Plays as a person would, knowing only the words that are on the page.
import test_tabs { BrowserTab, becomes_true, css, open_tab, wait }

const kinds: List<List<Text>> = [
  ["blue", "pink", "yellow", "green"],
  ["urgent", "approved", "void", "secret"],
  ["geese", "hats", "cheese", "ghosts", "umbrellas", "the moon"],
]

pub fn seems_to_fit(sign: Str, form: [Text]) -> Bool {
  kinds.all(kind => {
    named = kind.filter(word => sign.lower_ascii().contains(word))
    named.is_empty() or named.any(word => form.has(word))
  })
}

// The color, stamp and subject in words such as "a blue form stamped Void about the moon".
pub fn parts_of(form: Str) -> List<Text> {
  kinds.flat_map(kind => kind.filter(word => form.lower_ascii().contains(word)))
}

// Reads down the directory for the first sign that fits the form on the desk.
pub fn right_floor(tab: BrowserTab) -> Int {
  form = tab.texts(css(".paper dd")).map(word => word.lower_ascii())
  row = tab.texts(css(".sign")).find_where(sign => seems_to_fit(sign, form))
    else panic("no sign fits")
  tab.texts(css(".floor-number"))[row].to_int() else panic("that isn't a floor")
}

pub fn press_floor(tab: BrowserTab, floor: Int) {
  tab.click(css("#floor-{floor}"))
  wait(400ms)
}

pub fn send_right(tab: BrowserTab) { press_floor(tab, right_floor(tab)) }

pub fn send_wrong(tab: BrowserTab) {
  press_floor(tab, if right_floor(tab) == 1 { 2 } else { 1 })
}

pub type Way = digit | enter | space | click | double_click | tap | drag

// Gives the order for the visitor at the desk. Unlike press_floor, this doesn't wait afterward.
pub fn send_by(tab: BrowserTab, way: Way, floor: Int) {
  target = css("#floor-{floor}")
  match way {
    :digit => tab.press("{floor}")
    :enter => tab.press_in(target, "enter")
    :space => tab.press_in(target, "space")
    :click => tab.click(target)
    :double_click => tab.double_click(target)
    :tap => tab.tap(target)
    :drag => tab.drag(css(".paper"), target)
  }
}

// The numbers of visitors directed, of floors, and of visitors waiting.
pub fn tallies(tab: BrowserTab) -> List<Text> { tab.texts(css(".tallies dd")) }

pub fn directed(tab: BrowserTab) -> Int {
  tallies(tab)[0].to_int() else panic("that isn't a number")
}

// The floor that has just received or refused someone, if there is one.
pub fn answering_floor(tab: BrowserTab) -> Int? {
  (try tab.texts(css(".floor:has(.answer) .floor-number")).first()).to_int()
}

// Leaves the desk for long enough that the lobby overflows.
pub fn give_up() { wait(70s) }

pub fn wait_for_form(tab: BrowserTab) {
  expect becomes_true(10s, () => tab.is_visible(css(".paper")))
}

// Starts over from a tea break, taking one if need be, and says yes to the question.
pub fn demolish_tower(tab: BrowserTab, hesitation: Duration = 0s) {
  if not tab.is_visible("Back to work") { tab.press("p") }
  tab.click("Start over")
  wait(hesitation)
  tab.click("Demolish it")
}

// Sends visitors right until the form on the desk belongs on this floor.
pub fn serve_until_form_for(tab: BrowserTab, floor: Int) {
  for _ in 0..100 {
    wait_for_form(tab)
    if right_floor(tab) == floor { return }
    send_right(tab)
  }

  panic("nobody comes for floor {floor}")
}

// Opens the page, and makes mistakes until the tower has this many floors.
pub fn open_tower(floors: Int) -> BrowserTab {
  tab = open_tab("/")
  for _ in 3..floors { send_wrong(tab) }
  tab
}

pub fn open_week(has_clock: Bool = true) -> BrowserTab {
  tab = open_tab("/")
  tab.click("Work a week")
  if not has_clock { tab.click("Play without the clock") }
  tab
}

pub fn open_saved(save: Str) -> BrowserTab {
  tab = open_tab("/")
  tab.store(:local, "week", save)
  tab.reload()
  wait(1s)
  tab
}

pub fn reload_and_resume(tab: BrowserTab) {
  tab.reload()
  wait(1m)
  tab.click("Back to work")
}

// The day and the number to go, and then the tallies.
pub fn figures(tab: BrowserTab) -> Text { (tab.texts(css(".today > *")) + tallies(tab)).join(", ") }

// Sends this many visitors right, waiting for them if need be.
pub fn direct(tab: BrowserTab, visitors: Int) {
  for _ in 0..visitors {
    wait_for_form(tab)
    send_right(tab)
  }
}

pub fn finish_day(tab: BrowserTab) {
  direct(tab, tab.texts(css(".today b"))[0].cut(' ').0.to_int() else panic("that isn't a number"))
}

pub fn leave_report(tab: BrowserTab) {
  wait(1s)
  tab.click(css(".report button"))
  wait(1s)
}

// Finishes this many days, and opens the next.
pub fn work_days(tab: BrowserTab, days: Int) {
  for _ in 0..days {
    finish_day(tab)
    leave_report(tab)
  }
}

// Opens a week, and works until Monday's last visitor is at the desk.
pub fn open_before_last_visitor() -> BrowserTab {
  tab = open_week()
  direct(tab, 14)
  wait_for_form(tab)
  tab
}

pub fn press_keys(tab: BrowserTab, keys: Str) {
  for key in keys.words() { tab.press(key) }
}

// Everyone who is sent is either directed, or gets a floor built.
pub fn times_sent(tab: BrowserTab) -> Int { directed(tab) + tab.count(css(".floor")) - 3 }

// Presses on a visitor or their form, once everyone has walked in, and doesn't let go.
pub fn pick_up(tab: BrowserTab, visitor: Str) {
  wait(1s)
  tab.hover(css(visitor))
  tab.pointer_down()
}
